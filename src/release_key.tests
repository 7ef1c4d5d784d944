// Releasing from the keyboard.
import test_tabs { BrowserTab }
import server/scenarios { TestClient, wait }
import ./account { joined }
import ./bench
import ./floor { borrowing, grade_with, lead_with_stock, scan, status_of, waiting_for }
import ./main { play }

with scenarios, test_tabs

const release_key = "f8"

fn release_by_key(tab: BrowserTab) {
  for key in [release_key, "enter"] { tab.press(key) }
}

fn on_bench(grader: TestClient) -> List<Text> {
  grader.send(Server.bench.mine()).jobs.map(job => job.number)
}

test "a pallet is released from the keyboard without a pause, and stays released" {
  play(() => {
    (lee, ann) = (lead_with_stock(), joined("Ann"))
    grade_with(ann, "CH-01", "R-1", :passed)
    grade_with(ann, "CH-01", "R-2", :failed)
    grade_with(ann, "CH-01", "R-3", :passed)
    tab = ann.open_tab("/")
    if each(false, true) { tab.set_network(:late_request(1s)) }
    for _ in 0..4 { release_by_key(tab) }
    wait(5s)
    expect on_bench(ann) == [] and status_of(lee, "R-2") == "quarantined CH-01"

    tab.press(release_key)
    wait(20s)
    scan(tab, "R-7")
    wait(5s)
    expect on_bench(ann) == []
  })
}

test "the key passes over a next return that had to queue, whose own button still works" {
  play(() => {
    (lee, ann, bo) = (lead_with_stock(), joined("Ann"), joined("Bo"))
    _ = ann.send(borrowing("CH-01", "R-1"))
    _ = bo.send(borrowing("CH-01", "R-9"))
    tab = ann.open_tab("/")
    for key in ["f2", "tab"] { tab.press(key) }
    scan(tab, "R-3")
    for _ in 0..2 {
      release_by_key(tab)
      expect on_bench(ann) == ["R-3"] and waiting_for(lee, "CH-01") == ["R-9", "R-3"]
    }

    tab.click("Release R-3")
    expect on_bench(ann) == [] and waiting_for(lee, "CH-01") == ["R-9"]
  })
}

test "a scan doesn't press an Undo that was left with the focus, but a click does" {
  play(() => {
    (_, ann) = (lead_with_stock(), joined("Ann"))
    grade_with(ann, "CH-01", "R-1", :failed)
    tab = ann.open_tab("/")
    tab.click("Release R-1")
    tab.focus("Undo")
    scan(tab, "R-7")
    expect on_bench(ann) == []
    tab.click("Undo")
    expect on_bench(ann) == ["R-1"]
  })
}
