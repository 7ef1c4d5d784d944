// Which return the Borrow dialog asks for. Ann is at bench 4.
import test_tabs { css }
import server/scenarios { TestClient, becomes_true }
import ./account { joined }
import ./floor {
  borrowing, grade_with, handing_back, lead_with_stock, listed, scan, waiting_for, words_in,
}
import ./main { play }
import ./returns

with scenarios, test_tabs

fn lent_to(viewer: TestClient, tag: Str) -> Text? { listed(viewer, tag).loan?.return_number }

fn all_returns(viewer: TestClient) -> List<Text> {
  viewer.send(Server.returns.list("")).map(it => it.job.number).sorted()
}

test "a scan replaces the number that was filled in, and Enter alone keeps it" {
  play(() => {
    (lee, ann) = (lead_with_stock(), joined("Ann"))
    _ = ann.send(borrowing("CH-01", "R-1", bench: 4))
    tab = ann.open_tab("/")
    for target in ["Find another part for R-1", "Borrow BA-01"] { tab.click(target) }
    scanned = each("R-1", "", "R-2")
    scan(tab, scanned)
    if scanned == "R-2" {
      expect lent_to(lee, "BA-01") == "R-2" and all_returns(lee) == ["R-1", "R-2"]
      return
    }

    expect lent_to(lee, "BA-01") == "R-1" and all_returns(lee) == ["R-1"]
    for target in ["Pass with CH-01", "Record and hand back"] { tab.click(target) }
    expect tab.is_disabled("Release R-1")
    for target in ["Hand back BA-01 with no verdict", "Hand back"] { tab.click(target) }
    expect tab.is_enabled("Release R-1")
  })
}

test "a scan replaces a refused number, or that of the return which a part is held for" {
  play(() => {
    (lee, ann, bo) = (lead_with_stock(), joined("Ann"), joined("Bo"))
    _ = bo.send(borrowing("CH-02", "R-8"))
    _ = ann.send(borrowing("CH-02", "W-1", bench: 4))
    tab = ann.open_tab("/?model=Dyson V11")
    tab.click("Borrow CH-01")
    scan(tab, "R-8")
    expect tab.is_visible("Bo is grading R-8. If it's yours now, ask a lead to move it.")
    scan(tab, "R-12")
    expect lent_to(lee, "CH-01") == "R-12"

    bo.send(handing_back(bo, "CH-02", none))
    expect becomes_true(15s, () => tab.is_visible("Pick up CH-02"))
    tab.click("Pick up CH-02")
    scan(tab, "W-1")
    expect lent_to(lee, "CH-02") == "W-1" and all_returns(lee) == ["R-12", "R-8", "W-1"]
  })
}

test "an open dialog keeps its return when the part is handed back, and held for another" {
  play(() => {
    (lee, ann, bo) = (lead_with_stock(), joined("Ann"), joined("Bo"))
    _ = bo.send(borrowing("CH-01", "R-8"))
    _ = ann.send(borrowing("CH-01", "W-1", bench: 4))
    _ = ann.send(borrowing("BA-01", "R-2", bench: 4))
    tab = ann.open_tab("/")
    for target in ["Find another part for R-2", "Queue CH-01"] { tab.click(target) }
    bo.send(handing_back(bo, "CH-01", none))
    expect becomes_true(15s, () => tab.screen().contains("Held for Ann"))
    expect tab.value("Return number") == "R-2" and tab.value("Its model") == "Dyson V11"
    expect words_in(tab, "dialog .alert") == ["It's taken, so you'll be 2nd in line."]
    tab.press("enter")
    expect lent_to(lee, "CH-01") is none and waiting_for(lee, "CH-01") == ["W-1", "R-2"]
  })
}
