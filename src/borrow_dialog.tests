// The Borrow dialog.
import test_tabs { BrowserTab, css }
import server/scenarios { TestClient, becomes_true, wait }
import ./account { joined }
import ./floor {
  all_returns, borrowing, column_of, handing_back, holder_of, lead_with_stock, listed, moving,
  refit, scan, waiting_for, words_in,
}
import ./lending
import ./main { play }
import ./people { id_of }
import ./returns

with scenarios, test_tabs

fn fill_in_loan(tab: BrowserTab, tag: Str, number: Str, bench: Str) {
  tab.click("Borrow {tag}")
  tab.type("Return number", number)
  tab.type("Your bench", bench)
}

// ## Which return it asks for

test "a scan replaces the number that was filled in, and Enter alone keeps it" {
  play(() => {
    (lee, ann) = (lead_with_stock(), joined("Ann"))
    _ = ann.send(borrowing("CH-01", "R-1", bench: 4))
    tab = ann.open_tab("/")
    for target in ["Find another part for R-1", "Borrow BA-01"] { tab.click(target) }
    scanned = each("R-1", "", "R-2")
    scan(tab, scanned)
    if scanned == "R-2" {
      expect holder_of(lee, "BA-01") == "R-2 Ann 4" and all_returns(lee) == ["R-1", "R-2"]
      return
    }

    expect holder_of(lee, "BA-01") == "R-1 Ann 4" and all_returns(lee) == ["R-1"]
    for target in ["Pass with CH-01", "Record and hand back"] { tab.click(target) }
    expect tab.is_disabled("Release R-1")
    for target in ["Hand back BA-01 with no verdict", "Hand back"] { tab.click(target) }
    expect tab.is_enabled("Release R-1")
  })
}

test "a scan replaces a refused number, or that of the return which a part is held for" {
  play(() => {
    (lee, ann, bo) = (lead_with_stock(), joined("Ann"), joined("Bo"))
    _ = bo.send(borrowing("CH-02", "R-8"))
    _ = ann.send(borrowing("CH-02", "W-1", bench: 4))
    tab = ann.open_tab("/?model=Dyson V11")
    tab.click("Borrow CH-01")
    scan(tab, "R-8")
    expect tab.is_visible("Bo is grading R-8. If it's yours now, ask a lead to move it.")
    scan(tab, "R-12")
    expect holder_of(lee, "CH-01") == "R-12 Ann 4"

    bo.send(handing_back(bo, "CH-02", none))
    expect becomes_true(15s, () => tab.is_visible("Pick up CH-02"))
    tab.click("Pick up CH-02")
    scan(tab, "W-1")
    expect holder_of(lee, "CH-02") == "W-1 Ann 4" and all_returns(lee) == ["R-12", "R-8", "W-1"]
  })
}

test "an open dialog keeps its return when the part is handed back, and held for another" {
  play(() => {
    (lee, ann, bo) = (lead_with_stock(), joined("Ann"), joined("Bo"))
    _ = bo.send(borrowing("CH-01", "R-8"))
    _ = ann.send(borrowing("CH-01", "W-1", bench: 4))
    _ = ann.send(borrowing("BA-01", "R-2", bench: 4))
    tab = ann.open_tab("/")
    for target in ["Find another part for R-2", "Queue CH-01"] { tab.click(target) }
    bo.send(handing_back(bo, "CH-01", none))
    expect becomes_true(15s, () => tab.screen().contains("Held for Ann"))
    expect tab.value("Return number") == "R-2" and tab.value("Its model") == "Dyson V11"
    expect words_in(tab, "dialog .alert") == ["It's taken, so you'll be 2nd in line."]
    tab.press("enter")
    expect holder_of(lee, "CH-01") is none and waiting_for(lee, "CH-01") == ["W-1", "R-2"]
  })
}

// Bo has CH-01 for R-8, Ann's W-1 is first in its queue, and her R-2 has BA-01. Returns all three.
fn with_queue() -> (TestClient, TestClient, TestClient) {
  (lee, ann, bo) = (lead_with_stock(), joined("Ann"), joined("Bo"))
  _ = bo.send(borrowing("CH-01", "R-8"))
  for (tag, number) in [("CH-01", "W-1"), ("BA-01", "R-2")] {
    _ = ann.send(borrowing(tag, number, bench: 4))
  }

  (lee, ann, bo)
}

// How a number came to be in the box before she scans.
type Leftover =
  | filled_in
  | refused
  | refused_slowly
  | malformed
  | refused_by_mouse
  | refused_from_bench
  | lacking_model

test "whatever was in the box and wherever the focus is, a part goes to the number that's scanned" {
  set_time_limit(3m)
  play(() => {
    (lee, ann, _) = with_queue()
    tab = ann.open_tab("/")
    leftover = each(Leftover.all)
    var expected = all_returns(lee)
    for index, place in ["", "Return number", "Its model", "Borrow", "Cancel"] {
      for target in ["Find another part for R-2", "Borrow CH-02"] { tab.click(target) }
      leave_number(tab, leftover)
      if place == "Return number" { tab.click(place) } else if place != "" { tab.focus(place) }

      // A list of Dysons would take this D as a choice.
      number = "D-{index}"
      scan(tab, number)
      if leftover is :lacking_model {
        expect tab.value("Return number") == number and tab.value("Its model") == ""
        tab.type("Its model", "Dyson V11")
        tab.click("Borrow")
      }

      expected.push(number)
      expect holder_of(lee, "CH-02") == "{number} Ann 4" and all_returns(lee) == expected.sorted()
      expect lee.send(Server.returns.story(number)).summary.job.model == "Dyson V11"
      for target in ["Hand back CH-02 with no verdict", "Hand back"] { tab.click(target) }
    }
  })
}

fn leave_number(tab: BrowserTab, how: Leftover) {
  match how {
    :filled_in => return
    :refused => scan(tab, "R-8")
    :refused_slowly => {
      tab.set_network(:late_request(2s))
      scan(tab, "R-8")
      tab.set_network(:ok)
      wait(5s)
    }
    :malformed => scan(tab, "R/8")
    :refused_by_mouse => {
      tab.type("Return number", "R-8")
      tab.click("Borrow")
    }
    :refused_from_bench => {
      tab.type("Return number", "R-8")
      tab.press_in("Your bench", "enter")
    }
    :lacking_model => {
      tab.type("Its model", "Choose…")
      scan(tab, "R-9")
    }
  }

  expect tab.count(css("dialog :is(.field-error, .form-error)")) == 1
}

test "a scan that's made while a refusal is on its way isn't added to the refused number" {
  play(() => {
    (lee, ann, _) = with_queue()
    tab = ann.open_tab("/?model=Dyson V11")
    tab.click("Borrow CH-02")
    tab.set_network(:late_request(2s))
    for number in ["R-8", "R-12"] { scan(tab, number) }
    tab.set_network(:ok)
    wait(5s)
    expect tab.screen().contains("didn't take what you typed: “R-12”")
    scan(tab, "R-12")
    expect holder_of(lee, "CH-02") == "R-12 Ann 4"
      and all_returns(lee) == ["R-12", "R-2", "R-8", "W-1"]
  })
}

fn entries(tab: BrowserTab) -> List<Text> {
  ["Return number", "Its model", "Your bench"].map(label => tab.value(label))
}

test "nothing that happens elsewhere changes an open dialog's number, model or bench" {
  set_time_limit(3m)
  play(() => {
    (lee, ann, bo) = with_queue()
    is_held = each(false, true)
    if is_held { bo.send(handing_back(bo, "CH-01", none)) }
    tab = ann.open_tab(each("/?model=Dyson V11&number=R-2", "/?model=Dyson V15", "/"))
    tab.click(if is_held { "Pick up CH-01" } else { "Queue CH-01" })
    if each(false, true) {
      tab.type("Return number", "R-3")
      tab.type("Its model", "Dyson V10")
    }

    shown = entries(tab)
    for change in 0..7 {
      match change {
        0 => if not is_held { bo.send(handing_back(bo, "CH-01", none)) }
        1 => _ = ann.send(borrowing("CH-02", "R-4", bench: 9))
        2 => lee.send(moving(lee, "W-1", id_of(lee, "Bo")))
        3 => {
          lee.send(handing_back(lee, "BA-01", none))
          lee.send(moving(lee, "R-2", id_of(lee, "Bo")))
        }
        4 => refit(lee, "CH-01", ["DYSON V15", "DYSON V11", "DYSON V10"])
        5 => refit(lee, "CH-01", ["Dyson V8"])
        else => refit(lee, "CH-01", ["Dyson V8", "Dyson V10", "Dyson V11", "Dyson V15"])
      }

      wait(15s)
      expect entries(tab) == shown
    }
  })
}

test "a grader's first scan leads on to her bench's number, which is from 1 to 999" {
  play(() => {
    (lee, ann) = (lead_with_stock(), joined("Ann"))
    tab = ann.open_tab("/")
    tab.type("Model", "Dyson V11")
    tab.click("Borrow CH-01")
    scan(tab, "R-1")
    expect tab.is_focused("Your bench")
    scan(tab, "1000")
    expect tab.is_visible("Enter your bench's number, from 1 to 999.")
    expect holder_of(lee, "CH-01") is none

    tab.type("Your bench", "999")
    tab.press("enter")
    expect holder_of(lee, "CH-01") == "R-1 Ann 999"
  })
}

test "a held part is offered to the return that it's held for, and any other would queue" {
  play(() => {
    (_, ann, bo) = with_queue()
    bo.send(handing_back(bo, "CH-01", none))
    tab = ann.open_tab("/")
    tab.click("Pick up CH-01")
    offer = "dialog :is(.alert, button.primary)"
    expect tab.value("Return number") == "W-1" and words_in(tab, offer) == ["Borrow"]
    tab.type("Return number", "R-5")
    expect words_in(tab, offer) == ["It's taken, so you'll be 2nd in line.", "Join the queue"]
    tab.type("Return number", "w-1")
    expect words_in(tab, offer) == ["Borrow"]
  })
}

// ## Which model it asks for

test "what the dialog fills in for a known return is accepted, however the part was found" {
  play(() => {
    (lee, ann) = (lead_with_stock(), joined("Ann"))
    _ = lee.send(borrowing("CH-01", "R-0"))
    _ = ann.send(Server.lending.borrow("BA-01", "R-1", "Dyson V15", 1))
    _ = ann.send(Server.lending.borrow("CH-01", "R-2", each("Dyson V10", "Dyson V15"), 1))
    lee.send(handing_back(lee, "CH-01", none))
    tab = ann.open_tab("/")
    match each("", "dyson", "v10", "dysonv11", "v15", "ch-01", "link") {
      "link" => {
        tab.click("Find another part for R-1")
        tab.click("Borrow CH-02")
        tab.click("Borrow")
        expect listed(lee, "CH-02").loan?.return_number == "R-1"
        tab.click("Find another part for R-1")
      }
      search => tab.visit("/?model={search}")
    }

    tab.click("Pick up CH-01")
    tab.click("Borrow")
    expect listed(lee, "CH-01").loan?.return_number == "R-2"
  })
}

test "a model isn't guessed when the search leaves a choice" {
  play(() => {
    tab = lead_with_stock().open_tab("/?model=dyson")
    fill_in_loan(tab, "CH-01", "R-1", "1")
    tab.click("Borrow")
    expect tab.is_visible("Say which model this return is.")
    tab.type("Its model", "Dyson V15")
    tab.click("Borrow")
    expect words_in(tab, ".job h3") == ["R-1 Dyson V15"]
  })
}

test "part of a name finds a longer model's part, but doesn't fill that model in" {
  play(() => {
    lee = lead_with_stock()
    if each(false, true) { refit(lee, "BA-04", ["Canon EOS R50"]) }
    tab = lee.open_tab("/")
    tab.type("Model", "Canon EOS R5")
    expect column_of(tab, 1) == ["BA-04"]
    fill_in_loan(tab, "BA-04", "R-1", "1")
    expect tab.value("Its model") == ""
    tab.click("Borrow")
    expect tab.is_visible("Say which model this return is.") and listed(lee, "BA-04").loan is none
    tab.click("Cancel")
    expect tab.is_visible("No model has exactly the name “Canon EOS R5”.")

    tab.type("Model", "canon eos r50")
    fill_in_loan(tab, "BA-04", "R-1", "1")
    tab.click("Borrow")
    expect words_in(tab, ".job h3") == ["R-1 Canon EOS R50"]
  })
}

test "as a model is typed, it's filled in exactly when the search is a whole name" {
  set_time_limit(2m)
  play(() => {
    lee = lead_with_stock()
    has_both = each(false, true)
    refit(lee, "BA-04", if has_both { ["Z5", "Z50ii"] } else { ["Z50ii"] })
    tab = lee.open_tab("/")
    whole = "z50ii"
    for from in 0..whole.size {
      for to in from..=whole.size {
        search = whole[from..to]
        expected = if search == whole {
          "Z50ii"
        } else if search == "z5" and has_both {
          "Z5"
        } else {
          ""
        }

        tab.visit("/?model={search}")
        is_warned = tab.screen().contains("No model has exactly the name")
        tab.click("Borrow BA-04")
        expect tab.value("Its model") == expected
        expect is_warned == (expected == "" and search != "")
        tab.click("Cancel")
      }
    }

    tab.visit("/?model=ba-04")
    tab.click("Borrow BA-04")
    expect tab.value("Its model") == ""
  })
}

// ## What comes of asking

test "a grader borrows a part, and everyone sees which bench has it and who is waiting" {
  play(() => {
    (lee, ann, bo, cy) = (lead_with_stock(), joined("Ann"), joined("Bo"), joined("Cy"))
    (watching, tab) = (lee.open_tab("/?model=v11"), ann.open_tab("/?model=dysonv11"))
    fill_in_loan(tab, "CH-01", "r-1", "4")
    tab.click("Borrow")
    expect tab.is_visible("CH-01 is yours for R-1.")
    expect words_in(tab, ".job h3") == ["R-1 Dyson V11"]

    _ = cy.send(borrowing("CH-01", "R-3"))
    _ = bo.send(borrowing("CH-01", "R-2"))
    expect becomes_true(15s, () => column_of(watching, 5) == ["", "Cy, Bo", ""])
    expect words_in(watching, ".where") == ["Shelf B1", "Bench 4 Ann · R-1", "Shelf A1"]

    tab.click("Borrow BA-01")
    expect tab.value("Your bench") == "4"
  })
}

test "of two graders who both see a part as free, the slower is told their place" {
  play(() => {
    lee = lead_with_stock()
    (ann, bo) =
      (joined("Ann").open_tab("/?model=dysonv11"), joined("Bo").open_tab("/?model=dysonv11"))
    fill_in_loan(ann, "CH-01", "R-1", "1")
    fill_in_loan(bo, "CH-01", "R-2", "2")
    ann.set_network(:late_request(2s))
    ann.click("Borrow")
    bo.click("Borrow")
    expect becomes_true(10s, () => ann.is_visible("CH-01 is taken. R-1 is 1st in line for it."))
    expect listed(lee, "CH-01").loan?.grader == "Bo"

    ann.set_network(:ok)
    wait(5s)
    expect words_in(ann, ".line p") == ["CH-01 charger 1st in line"]
    ann.click("Stop waiting for CH-01 for R-1")
    expect waiting_for(lee, "CH-01").is_empty()
  })
}

test "a held part is offered only to the first in line, who can pick it up from the table" {
  play(() => {
    (lee, ann, bo) = (lead_with_stock(), joined("Ann"), joined("Bo"))
    _ = lee.send(borrowing("CH-01", "R-1"))
    _ = ann.send(borrowing("CH-01", "R-2"))
    lee.send(handing_back(lee, "CH-01", :passed))

    second = bo.open_tab("/?model=dysonv11")
    second.click("Queue CH-01")
    expect second.is_visible("It's taken, so you'll be 2nd in line.")
    second.type("Return number", "R-3")
    second.type("Your bench", "2")
    second.click("Join the queue")
    expect words_in(second, ".line") == ["CH-01 charger 2nd in line Leave"]

    first = ann.open_tab("/")
    first.click("Pick up CH-01")
    first.click("Borrow")
    expect listed(lee, "CH-01").loan?.return_number == "R-2"
      and waiting_for(lee, "CH-01") == ["R-3"]
  })
}

test "a held part is picked up from a search for another model that it fits" {
  play(() => {
    (lee, ann) = (lead_with_stock(), joined("Ann"))
    for number in ["R-1", "R-2"] { _ = ann.send(borrowing("CH-01", number)) }
    ann.send(handing_back(ann, "CH-01", :passed))
    tab = ann.open_tab("/?model=v10")
    tab.click("Pick up CH-01")
    tab.click("Borrow")
    expect listed(lee, "CH-01").loan?.return_number == "R-2"
  })
}

test "a part is borrowed once, whatever the network does" {
  play(() => {
    lee = lead_with_stock()
    tab = lee.open_tab("/?model=dysonv11")
    fill_in_loan(tab, "CH-01", "R-1", "1")
    tab.set_network(each(:lost_request(1), :lost_reply(1), :repeat(5s)))
    tab.click("Borrow")
    wait(45s)
    expect tab.count(css("dialog")) == 0 and tab.count(css(".line")) == 1
    expect listed(lee, "CH-01").loan?.return_number == "R-1"
      and waiting_for(lee, "CH-01").is_empty()
  })
}
