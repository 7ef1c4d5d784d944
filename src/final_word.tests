// A check or a waiver can't be taken back, so a scan mustn't confirm one.
import test_tabs { BrowserTab, css }
import server/scenarios { TestClient }
import ./account { joined }
import ./floor { checking, grade_with, lead_with_stock, listed, put_on_rack, scan, status_of }
import ./history
import ./main { play }
import ./recalls

with scenarios, test_tabs

// Returns Lee. K-1 is on the rack and waits on CH-01, and R-6 is waiting for a retest.
fn with_decisions() -> TestClient {
  (lee, ann) = (lead_with_stock(), joined("Ann"))
  put_on_rack(ann, "K-1", ["CH-01"])
  grade_with(ann, "CH-02", "R-6", :failed)
  lee.send(checking(lee, "CH-02", :faulty))
  lee
}

test "a scan doesn't record an open check, but its button does" {
  play(() => {
    lee = with_decisions()
    tab = lee.open_tab(each("/scrap", "/parts", "/parts/CH-01"))
    (choice, button) = each(("Works", "Record the check"), ("Faulty", "Condemn"))
    for target in ["Check CH-01", choice] { tab.click(target) }
    for target in [button, choice, "Note (optional)"] {
      tab.focus(target)
      scan(tab, "K-1")
      expect status_of(lee, "K-1") == "quarantined CH-01" and tab.is_checked(choice)
    }

    tab.press("tab")
    expect tab.is_focused(button)
    tab.press("enter")
    expect status_of(lee, "K-1") == if choice == "Works" { "cleared" } else { "retest" }
  })
}

test "a scan doesn't waive a retest, but the dialog's button does" {
  play(() => {
    lee = with_decisions()
    tab = lee.open_tab("/retests")
    tab.click("Waive R-6")
    scan(tab, "R-6")
    expect status_of(lee, "R-6") == "retest"
    tab.type("Reason", "Crushed")
    tab.click("Waive the retest")
    expect tab.screen().contains("Waived by Lee: Crushed") and status_of(lee, "R-6") == "on_bench"
  })
}

test "no scan, at any stop of the Tab key in either dialog, saves anything or loses her choice" {
  set_time_limit(3m)
  play(() => {
    lee = with_decisions()
    before = (lee.send(Server.history.of_part("CH-01")), lee.send(Server.recalls.list()))
    (address, opener, choice): (Text, Text, Text?) = each(
      ("/scrap", "Check CH-01", "Works"),
      ("/parts", "Check CH-01", "Faulty"),
      ("/parts/CH-01", "Check CH-01", "Lost or not needed"),
      ("/retests", "Waive R-6", none),
    )

    (tab, scanned) = (lee.open_tab(address), each("K-1", "7", "gb-1"))
    for stop in 0..6 {
      tab.click(opener)
      if choice is some(label) { tab.click(label) } else { tab.type("Reason", "Crushed") }
      for _ in 0..stop { tab.press("tab") }
      for _ in 0..2 { scan(tab, scanned) }
      expect (lee.send(Server.history.of_part("CH-01")), lee.send(Server.recalls.list())) == before
      if choice is some(label) { expect tab.is_checked(label) }
      tab.click("Cancel")
    }
  })
}
