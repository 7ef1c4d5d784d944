// Releasing from the keyboard.
import test_tabs { BrowserTab, css }
import server/scenarios { TestClient, wait }
import ../share/labels { Model }
import ./account { joined }
import ./floor {
  borrowing, checking, grade_with, handing_back, lead_with_stock, on_bench, scan, status_of,
  verdicts_of, waiting_for, words_in,
}
import ./lending
import ./main { play }

with scenarios, test_tabs

const release_key = "f9"

fn release_by_key(tab: BrowserTab) {
  for key in [release_key, "enter"] { tab.press(key) }
}

test "a pallet is released from the keyboard without a pause, and stays released" {
  play(() => {
    (lee, ann) = (lead_with_stock(), joined("Ann"))
    grade_with(ann, "CH-01", "R-1", :passed)
    grade_with(ann, "CH-01", "R-2", :failed)
    grade_with(ann, "CH-01", "R-3", :passed)
    tab = ann.open_tab("/")
    if each(false, true) { tab.set_network(:late_request(1s)) }
    for _ in 0..4 { release_by_key(tab) }
    wait(5s)
    expect on_bench(ann) == [] and status_of(lee, "R-2") == "quarantined CH-01"

    tab.press(release_key)
    wait(20s)
    scan(tab, "R-7")
    wait(5s)
    expect on_bench(ann) == []
  })
}

test "the key passes over a next return that had to queue, whose own button still works" {
  play(() => {
    (lee, ann, bo) = (lead_with_stock(), joined("Ann"), joined("Bo"))
    _ = ann.send(borrowing("CH-01", "R-1"))
    _ = bo.send(borrowing("CH-01", "R-9"))
    tab = ann.open_tab("/")
    for key in ["f2", "tab"] { tab.press(key) }
    scan(tab, "R-3")
    for _ in 0..2 {
      release_by_key(tab)
      expect on_bench(ann) == ["R-3"] and waiting_for(lee, "CH-01") == ["R-9", "R-3"]
    }

    tab.click("Release R-3")
    expect on_bench(ann) == [] and waiting_for(lee, "CH-01") == ["R-9"]
  })
}

test "the key does nothing while a verdict's dialog is open" {
  play(() => {
    (lee, ann) = (lead_with_stock(), joined("Ann"))
    grade_with(ann, "CH-01", "R-1", :failed)
    _ = ann.send(borrowing("CH-01", "R-2"))
    tab = ann.open_tab("/")
    for key in ["f2", release_key] { tab.press(key) }
    expect tab.is_focused("What you saw (optional)")
    tab.press("enter")
    expect verdicts_of(lee, "R-2") == ["passed CH-01"] and on_bench(ann) == ["R-2", "R-1"]
  })
}

test "the list of shortcuts names the key" {
  play(() => {
    tab = lead_with_stock().open_tab("/")
    tab.click("Shortcuts")
    expect words_in(tab, "dialog")[0].contains("Go to the first return that's ready to release F9")
  })
}

// How far a return has got, and whether the key should release it.
table Progress | is_due: Bool {
  passed       | true
  failed       | true
  untested     | false
  on_loan      | false
  queued       | false
  held_for     | false
  sent_back    | false
}

// Gives the grader a return that has got so far, and is named for that.
fn bring_to(progress: Progress, grader: TestClient, lead: TestClient) -> Text {
  number = progress.name.replace("_", "-").upper_ascii()
  match progress {
    :passed => grade_with(grader, "CH-01", number, :passed)
    :failed => grade_with(grader, "CH-01", number, :failed)
    :untested => {
      _ = grader.send(borrowing("CH-01", number))
      grader.send(handing_back(grader, "CH-01", none))
    }
    :on_loan => {
      grade_with(grader, "CH-05", number, :passed, model: "Switch")
      _ = grader.send(Server.lending.borrow("CH-05", number, none, 1))
    }
    :queued | :held_for => {
      (tag, model) = if progress is :queued {
        ("CH-03", "Dyson V8")
      } else {
        ("BA-01", "Dyson V11")
      }

      grade_with(grader, tag, number, :passed, model: Model(model))
      _ = lead.send(Server.lending.borrow(tag, "L-{tag}", Model(model), 2))
      _ = grader.send(Server.lending.borrow(tag, number, none, 1))
      if progress is :held_for { lead.send(handing_back(lead, tag, none)) }
    }
    :sent_back => {
      grade_with(grader, "CH-02", number, :failed)
      lead.send(checking(lead, "CH-02", :faulty))
    }
  }

  number
}

test "whatever is on the bench and has the focus, the key releases just the first that's due" {
  set_time_limit(3m)
  play(() => {
    (lee, ann) = (lead_with_stock(), joined("Ann"))
    order = each(Progress.all.map(it => it), Progress.all.reversed())
    var due = List<Text>()
    for progress in order {
      number = bring_to(progress, ann, lee)
      if progress.is_due { due.insert(0, number) }
    }

    grade_with(ann, "CH-01", "R-1", :failed)
    tab = ann.open_tab("/")
    tab.click("Release R-1")
    var left = on_bench(ann)
    expect left.size == order.size
    first_undo = css(".toast:first-child button", text: "Undo")
    start = each("", "Model", "Release UNTESTED", "Release QUEUED", "Bench", first_undo)
    for round in 0..=due.size {
      if start != "" { tab.focus(start) }
      release_by_key(tab)
      left.retain(number => number != due.get(round))
      expect on_bench(ann) == left
    }
  })
}
