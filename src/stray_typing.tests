// A grader types or scans without looking at the screen, so the focus may be anywhere.
import test_tabs { css }
import server/scenarios { TestClient }
import ./account { joined }
import ./bench
import ./floor { borrowing, grade_with, handing_back, lead_with_stock, listed, scan, status_of }
import ./main { play }

with scenarios, test_tabs

// She has CH-01 on loan for R-10, and R-11 has failed.
fn ann_at_work() -> TestClient {
  (_, ann) = (lead_with_stock(), joined("Ann"))
  _ = ann.send(borrowing("CH-01", "R-10"))
  grade_with(ann, "CH-02", "R-11", :failed)
  ann
}

test "a word that's typed in the table of parts records and releases nothing" {
  play(() => {
    ann = ann_at_work()
    (before, tab) = (ann.send(Server.bench.mine()), ann.open_tab("/"))
    tab.focus("Borrow BA-01")
    scan(tab, each("fire", "pixel", "roomba", "r-1001"))
    expect ann.send(Server.bench.mine()) == before
  })
}

const typable = "abcdefghijklmnopqrstuvwxyzABCDEFGHIJKLMNOPQRSTUVWXYZ0123456789-"
const deciding: List<Text> = ["Pass with CH-01", "Fail with CH-01", "Release R-11"]

test "no letter, digit or dash starts a verdict, or leaves Enter to start one or a release" {
  set_time_limit(2m)
  play(() => {
    tab = ann_at_work().open_tab("/?model=v11")
    start = each(deciding + ["Borrow BA-01", "R-11", "Shortcuts"])
    for c in typable.chars {
      tab.press_in(start, "{c}")
      expect tab.count(css("dialog")) == 0 and not deciding.any(button => tab.is_focused(button))
    }
  })
}

test "a scan doesn't press a Release button that was left with the focus" {
  play(() => {
    ann = ann_at_work()
    (before, tab) = (ann.send(Server.bench.mine()), ann.open_tab(each("/", "/returns/R-11")))
    tab.focus("Release R-11")
    scan(tab, each("R-1001", "7", "-", "é"))
    expect ann.send(Server.bench.mine()) == before
  })
}

test "a scan doesn't confirm that a part is taken back, or that a return is discarded" {
  play(() => {
    (lee, ann) = (lead_with_stock(), joined("Ann"))
    _ = ann.send(borrowing("CH-01", "R-1"))
    office = lee.open_tab("/parts/CH-01")
    office.click("Take back")
    expect office.is_visible("Take CH-01 back from Ann?") and office.is_focused("Cancel")
    scan(office, "K-1")
    expect listed(lee, "CH-01").loan?.return_number == "R-1"

    ann.send(handing_back(ann, "CH-01", none))
    tab = ann.open_tab("/returns/R-1")
    tab.click("Discard…")
    expect tab.is_visible("Discard R-1?") and tab.is_focused("Cancel")
    scan(tab, "K-1")
    expect status_of(lee, "R-1") == "on_bench"
  })
}
