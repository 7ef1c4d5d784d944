// Going on to the next return from the verdict's dialog. Ann is at bench 4.
import test_tabs { BrowserTab, css }
import server/scenarios { TestClient, kill, start, wait }
import ./account { joined }
import ./floor {
  all_returns, borrowing, checking, grade_with, handing_back, holder_of, lead_with_stock, refit,
  releasing, scan, verdicts_of, waiting_for, words_in,
}
import ./lending
import ./main { play }
import ./rack

with scenarios, test_tabs

// Returns Lee, and Ann, who has CH-01 for this return.
fn testing(number: Str) -> (TestClient, TestClient) {
  (lee, ann) = (lead_with_stock(), joined("Ann"))
  _ = ann.send(borrowing("CH-01", number, bench: 4))
  (lee, ann)
}

// Starts a verdict with `key`, types the note, and scans the next return.
fn go_on(tab: BrowserTab, key: Str, next: Str, note: Str = "") {
  tab.press(key)
  expect tab.is_focused("What you saw (optional)")
  for c in note.chars { tab.press("{c}") }
  tab.press("tab")
  expect tab.is_focused("Next return")
  scan(tab, next)
}

test "a pallet is graded from the keyboard, and the part is shelved only at the end" {
  play(() => {
    (lee, ann) = testing("R-1")
    tab = ann.open_tab("/")
    go_on(tab, "f2", "r-2")
    expect words_in(tab, ".job header") == ["R-2 Dyson V11 No verdict", "R-1 Dyson V11 Passed"]
    expect verdicts_of(lee, "R-1") == ["passed CH-01"] and holder_of(lee, "CH-01") == "R-2 Ann 4"
    expect tab.is_visible("R-1 passed with CH-01.") and tab.is_visible("CH-01 is yours for R-2.")
    expect not tab.screen().contains("Leave CH-01")

    go_on(tab, "f4", "R-3", note: "No light")
    expect verdicts_of(lee, "R-2") == ["failed CH-01 No light"]
    expect not tab.screen().contains("Leave CH-01")

    for key in ["f2", "enter"] { tab.press(key) }
    expect verdicts_of(lee, "R-3") == ["passed CH-01"] and holder_of(lee, "CH-01") is none
    expect tab.is_visible("Leave CH-01 on shelf A1.")

    for n in 1..=3 { tab.click("Release R-{n}") }
    expect tab.count(css(".job")) == 0
    expect lee.send(Server.rack.list()).map(it => it.number) == ["R-2"]
  })
}

test "the next return is taken to be the same model, and only spaces name none" {
  play(() => {
    (lee, ann) = (lead_with_stock(), joined("Ann"))
    _ = ann.send(Server.lending.borrow("CH-05", "R-4", "Switch Lite", 4))
    tab = ann.open_tab("/?model=switch")
    tab.click("Pass with CH-05")
    expect tab.is_visible("The next return is taken to be the same model, Switch Lite.")
    tab.type("Next return", "R-5")
    tab.click("Record and go on")
    expect words_in(tab, ".job h3") == ["R-5 Switch Lite", "R-4 Switch Lite"]

    tab.click("Pass with CH-05")
    tab.type("Next return", "   ")
    tab.click("Record and hand back")
    expect tab.is_visible("Leave CH-05 on shelf A2.") and holder_of(lee, "CH-05") is none
    expect verdicts_of(lee, "R-5") == ["passed CH-05"] and all_returns(lee) == ["R-4", "R-5"]
  })
}

test "a next return that needs a retest still does, until it has a verdict of its own" {
  play(() => {
    (lee, ann) = testing("R-7")
    grade_with(ann, "CH-02", "R-6", :failed)
    lee.send(checking(lee, "CH-02", :faulty))
    tab = ann.open_tab("/")
    go_on(tab, "f2", "R-6")
    expect holder_of(lee, "CH-01") == "R-6 Ann 4"
    expect words_in(tab, ".job header") == ["R-6 Dyson V11 Retest", "R-7 Dyson V11 Passed"]
    for key in ["f2", "enter"] { tab.press(key) }
    expect words_in(tab, ".job header") == ["R-6 Dyson V11 Passed", "R-7 Dyson V11 Passed"]
  })
}

test "a refused number is explained beside its box, and what was typed stays" {
  play(() => {
    ((lee, ann), bo) = (testing("R-11"), joined("Bo"))
    grade_with(bo, "CH-02", "R-8", :passed)
    grade_with(ann, "CH-02", "R-9", :passed)
    ann.send(releasing(ann, "R-9", :passed))
    grade_with(ann, "CH-02", "R-10", :passed, model: "Dyson V10")
    tab = ann.open_tab("/")
    tab.press("f4")
    tab.type("What you saw (optional)", "No light")
    for (next, reason) in [
      ("R 12", "Use up to 32 letters, digits and dashes."),
      ("r-11", "R-11 is the return that you've just tested."),
      ("R-8", "Bo is grading R-8. If it's yours now, ask a lead to move it."),
      ("R-9", "R-9 has been released. To test it again, reopen it under Returns."),
      ("R-10", "R-10 is recorded as Dyson V10, not Dyson V11. Check its number."),
    ] {
      tab.type("Next return", next)
      tab.press("enter")
      expect words_in(tab, "label:has([name=next]) + .field-error") == [Text(reason)]
      expect tab.value("Next return") == next and tab.value("What you saw (optional)") == "No light"
      expect holder_of(lee, "CH-01") == "R-11 Ann 4" and verdicts_of(lee, "R-11") == []
      expect all_returns(lee) == ["R-10", "R-11", "R-8", "R-9"]
    }

    (corrected, holder): (Text, Text?) = each(("R-12", "R-12 Ann 4"), ("", none))
    tab.type("Next return", corrected)
    tab.press("enter")
    expect verdicts_of(lee, "R-11") == ["failed CH-01 No light"]
    expect holder_of(lee, "CH-01") == holder and tab.count(css("dialog")) == 0
  })
}

test "a scan replaces a refused number, and isn't added to it" {
  play(() => {
    (lee, ann) = testing("R-1")
    tab = ann.open_tab("/")
    for key in ["f2", "tab"] { tab.press(key) }
    for c in each("R-1", "R/1").chars { tab.press("{c}") }
    if each(false, true) { tab.press("enter") } else { tab.click("Record and go on") }
    expect tab.count(css(".field-error")) == 1
    if each(false, true) { tab.click("Next return") }
    scan(tab, "R-2")
    expect holder_of(lee, "CH-01") == "R-2 Ann 4"
  })
}

test "F2 goes to the next return, though the one just tested still has another part" {
  play(() => {
    (lee, ann) = testing("R-13")
    _ = ann.send(borrowing("BA-01", "R-13", bench: 4))
    tab = ann.open_tab("/")
    tab.click("Pass with CH-01")
    tab.press("tab")
    scan(tab, "R-14")
    expect words_in(tab, ".job h3") == ["R-14 Dyson V11", "R-13 Dyson V11"]
    expect holder_of(lee, "BA-01") == "R-13 Ann 4" and tab.is_disabled("Release R-13")
    tab.press("f2")
    expect words_in(tab, "dialog h2") == ["R-14 passed with CH-01"]
  })
}

test "F4 uses the part that she went on with, unless it has been condemned" {
  play(() => {
    (lee, ann) = (lead_with_stock(), joined("Ann"))
    _ = ann.send(borrowing("BA-01", "N-2", bench: 4))
    _ = ann.send(borrowing("CH-01", "N-1", bench: 4))
    tab = ann.open_tab("/")
    go_on(tab, "f2", "N-2")
    is_condemned = each(false, true)
    if is_condemned {
      lee.send(checking(lee, "CH-01", :faulty))
      wait(15s)
    }

    tab.press("f4")
    expect words_in(tab, "dialog h2")
      == ["N-2 failed with {if is_condemned { "BA-01" } else { "CH-01" }}"]
  })
}

test "in any order of loans, F2 and F4 use the last lent of the parts that can give a verdict" {
  set_time_limit(2m)
  play(() => {
    (lee, ann, bo) = (lead_with_stock(), joined("Ann"), joined("Bo"))
    var lent: List<Text> = ["BA-01", "CH-01", "CH-02"]
    lent.swap(2, each(0..3))
    lent.swap(1, each(0..2))

    // The last may be one that she asked for first, and had to wait for.
    if each(false, true) {
      _ = bo.send(borrowing(lent[2], "R-9"))
      _ = ann.send(borrowing(lent[2], "R-1"))
      bo.send(handing_back(bo, lent[2], none))
    }

    for tag in lent { expect ann.send(borrowing(tag, "R-1")) is :lent }
    tab = ann.open_tab("/")
    for index, tag in reverse lent {
      for (key, grade) in [("f2", "passed"), ("f4", "failed")] {
        tab.press(key)
        expect words_in(tab, "dialog h2") == ["R-1 {grade} with {tag}"]
        tab.click("Cancel")
      }

      if index == 1 {
        refit(lee, tag, ["Dyson V15"])
      } else {
        lee.send(checking(lee, tag, :faulty))
      }

      wait(15s)
    }

    tab.press("f4")
    expect tab.count(css("dialog")) == 0
  })
}

test "the verdict is recorded once, whatever the network does, and outlives a restart" {
  play(() => {
    (lee, ann) = testing("R-15")
    tab = ann.open_tab("/")
    tab.set_network(each(:lost_request(1), :lost_reply(1), :repeat(5s)))
    go_on(tab, "f4", "R-16")
    wait(45s)
    expect tab.count(css("dialog")) == 0
    if each(false, true) {
      kill()
      start([])
    }

    expect verdicts_of(lee, "R-15") == ["failed CH-01"] and verdicts_of(lee, "R-16") == []
    expect holder_of(lee, "CH-01") == "R-16 Ann 4" and waiting_for(lee, "CH-01").is_empty()
  })
}

test "if someone has begun to wait, she's told the next return's place, and to shelve the part" {
  play(() => {
    ((lee, ann), bo) = (testing("R-1"), joined("Bo"))
    tab = ann.open_tab("/")
    tab.press("f2")
    _ = bo.send(borrowing("CH-01", "R-9"))
    tab.press("tab")
    scan(tab, "R-2")
    expect tab.is_visible("R-1 passed with CH-01.") and tab.is_visible("Leave CH-01 on shelf A1.")
    expect tab.is_visible("CH-01 is taken. R-2 is 2nd in line for it.")
    expect holder_of(lee, "CH-01") is none and waiting_for(lee, "CH-01") == ["R-9", "R-2"]
  })
}

test "handing back with no verdict has no box, and a number is forgotten after Cancel" {
  play(() => {
    (lee, ann) = testing("R-1")
    tab = ann.open_tab("/")
    tab.click("Hand back CH-01 with no verdict")
    expect tab.count(css("dialog input")) == 0
    tab.click("Cancel")

    tab.press("f2")
    tab.type("Next return", "R-2")
    if each(false, true) { tab.click("Cancel") } else { tab.press("escape") }
    for key in ["f2", "enter"] { tab.press(key) }
    expect holder_of(lee, "CH-01") is none and all_returns(lee) == ["R-1"]
  })
}
