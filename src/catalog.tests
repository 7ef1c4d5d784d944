import test_tabs { css, open_tab }
import server/scenarios { anonymous }
import ./account { joined }
import ./main { play }

test "the catalog starts empty, and a visitor can't read it" with scenarios, test_tabs {
  play(() => {
    expect joined("ann").open_tab("/").is_visible("There are no parts yet.")
    expect anonymous().send(Server.catalog.list()) fails e and e.kind is :signed_out
  })
}
