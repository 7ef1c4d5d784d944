// A grader types or scans without looking at the screen, so the focus may be anywhere.
import test_tabs { BrowserTab, css }
import server/scenarios { TestClient }
import ./account { joined }
import ./bench
import ./floor { borrowing, grade_with, lead_with_stock }
import ./main { play }

with scenarios, test_tabs

// She has CH-01 on loan for R-10, and R-11 has failed.
fn ann_at_work() -> TestClient {
  (_, ann) = (lead_with_stock(), joined("Ann"))
  _ = ann.send(borrowing("CH-01", "R-10"))
  grade_with(ann, "CH-02", "R-11", :failed)
  ann
}

fn scan(tab: BrowserTab, text: Str) {
  for c in text.chars { tab.press("{c}") }
  tab.press("enter")
}

test "a word that's typed in the table of parts records and releases nothing" {
  play(() => {
    ann = ann_at_work()
    (before, tab) = (ann.send(Server.bench.mine()), ann.open_tab("/"))
    tab.focus("Borrow BA-01")
    scan(tab, each("fire", "pixel", "roomba", "r-1001"))
    expect ann.send(Server.bench.mine()) == before
  })
}
