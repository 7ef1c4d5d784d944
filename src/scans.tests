// People type and scan without looking at the screen, so the focus may be anywhere. These tests try
// the guards in site/src/scans.stet. Those of the Borrow dialog are in borrow_dialog.tests.
import test_tabs { css }
import server/scenarios { TestClient }
import ./account { joined }
import ./bench
import ./floor {
  answer_to, borrowing, checking, grade_with, handing_back, lead_with_stock, listed, on_bench,
  put_on_rack, scan, status_of, words_in,
}
import ./history
import ./main { play }
import ./recalls
import ./release
import ./scrapping { statuses, two_cleared }

with scenarios, test_tabs

// ## Verdicts, releases and Undo

// She has CH-01 on loan for R-10, and R-11 has failed.
fn ann_at_work() -> TestClient {
  (_, ann) = (lead_with_stock(), joined("Ann"))
  _ = ann.send(borrowing("CH-01", "R-10"))
  grade_with(ann, "CH-02", "R-11", :failed)
  ann
}

test "a word that's typed in the table of parts records and releases nothing" {
  play(() => {
    ann = ann_at_work()
    (before, tab) = (ann.send(Server.bench.mine()), ann.open_tab("/"))
    tab.focus("Borrow BA-01")
    scan(tab, each("fire", "pixel", "roomba", "r-1001"))
    expect ann.send(Server.bench.mine()) == before
  })
}

const typable = "abcdefghijklmnopqrstuvwxyzABCDEFGHIJKLMNOPQRSTUVWXYZ0123456789-"
const deciding: List<Text> = ["Pass with CH-01", "Fail with CH-01", "Release R-11"]

test "no letter, digit or dash starts a verdict, or leaves Enter to start one or a release" {
  set_time_limit(2m)
  play(() => {
    tab = ann_at_work().open_tab("/?model=v11")
    start = each(deciding + ["Borrow BA-01", "R-11", "Shortcuts"])
    for c in typable.chars {
      tab.press_in(start, "{c}")
      expect tab.count(css("dialog")) == 0 and not deciding.any(button => tab.is_focused(button))
    }
  })
}

test "a scan doesn't press a Release button that was left with the focus" {
  play(() => {
    ann = ann_at_work()
    (before, tab) = (ann.send(Server.bench.mine()), ann.open_tab(each("/", "/returns/R-11")))
    tab.focus("Release R-11")
    scan(tab, each("R-1001", "7", "-", "é"))
    expect ann.send(Server.bench.mine()) == before
  })
}

test "a scan doesn't press an Undo that was left with the focus, but a click does" {
  play(() => {
    (_, ann) = (lead_with_stock(), joined("Ann"))
    grade_with(ann, "CH-01", "R-1", :failed)
    tab = ann.open_tab("/")
    tab.click("Release R-1")
    tab.focus("Undo")
    scan(tab, "R-7")
    expect on_bench(ann) == []
    tab.click("Undo")
    expect on_bench(ann) == ["R-1"]
  })
}

test "the keys and the scanner still work after she has been at a toast" {
  play(() => {
    (_, ann) = (lead_with_stock(), joined("Ann"))
    for number in ["R-1", "R-2"] { grade_with(ann, "CH-01", number, :failed) }
    _ = ann.send(borrowing("CH-01", "R-3"))
    tab = ann.open_tab("/")
    tab.click("Release R-1")
    is_at_rack = each(false, true)
    if is_at_rack { tab.click("Scrap") } else { tab.press("f9") }
    reached = each("Undo", "Dismiss", "its text")
    match reached {
      "Undo" => tab.press("f8")
      "Dismiss" => tab.click("Dismiss")
      else => tab.click(css(".toast > *", showing: "R-1 is released."))
    }

    if is_at_rack {
      scan(tab, "GR-1")
      expect tab.is_visible("Don't scrap GR-1. There's no such return.")
    } else {
      if reached == "Undo" { scan(tab, "7") }
      tab.press("f2")
      expect words_in(tab, "dialog h2") == ["R-3 passed with CH-01"]
    }

    expect on_bench(ann) == ["R-3", "R-2"]
  })
}

test "no scan releases or reopens a return, whichever control it meets" {
  set_time_limit(3m)
  play(() => {
    (_, ann) = (lead_with_stock(), joined("Ann"))
    for number in ["R-1", "R-2"] { grade_with(ann, "CH-01", number, :failed) }
    dismiss = css(".toast [aria-label=Dismiss]")
    (address, then, controls): (Text, Text, List<Text>) = each(
      ("/", "", ["Undo", dismiss, "Release R-2", "R-2", "Model", "Borrow CH-01"]),
      ("/", "Shortcuts", ["Undo", "Close"]),
      ("/", "Scrap", ["Undo", "Return number"]),
      ("/returns/R-1", "", ["Undo", dismiss, "Reopen"]),
    )

    tab = ann.open_tab(address)
    for control in controls {
      tab.visit(address)
      tab.click("Release R-1")
      if then != "" { tab.click(then) }
      tab.focus(control)
      for number in ["7", "R-7", "gb-1"] { scan(tab, number) }
      expect not on_bench(ann).has("R-1") and on_bench(ann).has("R-2")
      ann.send(Server.release.reopen("R-1"))
    }
  })
}

// ## What can't be taken back

// Returns Lee. K-1 is on the rack and waits on CH-01, and R-6 is waiting for a retest.
fn with_decisions() -> TestClient {
  (lee, ann) = (lead_with_stock(), joined("Ann"))
  put_on_rack(ann, "K-1", ["CH-01"])
  grade_with(ann, "CH-02", "R-6", :failed)
  lee.send(checking(lee, "CH-02", :faulty))
  lee
}

test "a scan doesn't record an open check, but its button does" {
  play(() => {
    lee = with_decisions()
    tab = lee.open_tab(each("/scrap", "/parts", "/parts/CH-01"))
    (choice, button) = each(("Works", "Record the check"), ("Faulty", "Condemn"))
    for target in ["Check CH-01", choice] { tab.click(target) }
    for target in [button, choice, "Note (optional)"] {
      tab.focus(target)
      scan(tab, "K-1")
      expect status_of(lee, "K-1") == "quarantined CH-01" and tab.is_checked(choice)
    }

    tab.press("tab")
    expect tab.is_focused(button)
    tab.press("enter")
    expect status_of(lee, "K-1") == if choice == "Works" { "cleared" } else { "retest" }
  })
}

test "a scan doesn't waive a retest, but the dialog's button does" {
  play(() => {
    lee = with_decisions()
    tab = lee.open_tab("/retests")
    tab.click("Waive R-6")
    scan(tab, "R-6")
    expect status_of(lee, "R-6") == "retest"
    tab.type("Reason", "Crushed")
    tab.click("Waive the retest")
    expect tab.screen().contains("Waived by Lee: Crushed") and status_of(lee, "R-6") == "on_bench"
  })
}

test "no scan, at any stop of the Tab key in either dialog, saves anything or loses her choice" {
  set_time_limit(3m)
  play(() => {
    lee = with_decisions()
    before = (lee.send(Server.history.of_part("CH-01")), lee.send(Server.recalls.list()))
    (address, opener, choice): (Text, Text, Text?) = each(
      ("/scrap", "Check CH-01", "Works"),
      ("/parts", "Check CH-01", "Faulty"),
      ("/parts/CH-01", "Check CH-01", "Lost or not needed"),
      ("/retests", "Waive R-6", none),
    )

    (tab, scanned) = (lee.open_tab(address), each("K-1", "7", "gb-1"))
    for stop in 0..6 {
      tab.click(opener)
      if choice is some(label) { tab.click(label) } else { tab.type("Reason", "Crushed") }
      for _ in 0..stop { tab.press("tab") }
      for _ in 0..2 { scan(tab, scanned) }
      expect (lee.send(Server.history.of_part("CH-01")), lee.send(Server.recalls.list())) == before
      if choice is some(label) { expect tab.is_checked(label) }
      tab.click("Cancel")
    }
  })
}

test "a scan doesn't confirm that a part is taken back, or that a return is discarded" {
  play(() => {
    (lee, ann) = (lead_with_stock(), joined("Ann"))
    _ = ann.send(borrowing("CH-01", "R-1"))
    office = lee.open_tab("/parts/CH-01")
    office.click("Take back")
    expect office.is_visible("Take CH-01 back from Ann?") and office.is_focused("Cancel")
    scan(office, "K-1")
    expect listed(lee, "CH-01").loan?.return_number == "R-1"

    ann.send(handing_back(ann, "CH-01", none))
    tab = ann.open_tab("/returns/R-1")
    tab.click("Discard…")
    expect tab.is_visible("Discard R-1?") and tab.is_focused("Cancel")
    scan(tab, "K-1")
    expect status_of(lee, "R-1") == "on_bench"
  })
}

// ## The Scrap screen

test "no shortcut takes the first character of a scan" {
  play(() => {
    lee = lead_with_stock()
    put_on_rack(lee, "R-1", ["CH-01"])
    tab = lee.open_tab("/scrap")
    start = each("R-1", "Sign out")
    for c in "abcdefghijklmnopqrstuvwxyzG0-".chars {
      tab.focus(start)
      expect answer_to(tab, "{c}R-1")
        == "Don't scrap {"{c}".upper_ascii()}R-1. There's no such return."
    }

    tab.press_in("R-1", "?")
    expect tab.is_visible("Go to the scrap rack")
  })
}

test "a scan selects nothing and scraps nothing, wherever the focus is" {
  play(() => {
    (lee, _) = two_cleared()
    (tab, number) = (lee.open_tab("/scrap"), each("R-13", "r 13", "7", "-"))
    tab.click("Select R-12")
    for target in ["Return number", "Select all cleared", "Select R-13", "Scrap 1 selected…"] {
      tab.focus(target)
      scan(tab, number)
      expect tab.has_text(css(".answer"), number.upper_ascii())
      expect tab.is_checked("Select R-12") and not tab.is_checked("Select R-13")
      expect tab.count(css("dialog")) == 0
    }

    tab.click("Scrap 1 selected…")
    scan(tab, each("", " {number}"))
    tab.focus("Scrap 1 return")
    scan(tab, number)
    expect statuses(lee) == ["cleared", "cleared", "quarantined BA-01"]
  })
}

test "after a scan in the scrapping dialog, even Tab and Enter scrap nothing" {
  play(() => {
    (lee, _) = two_cleared()
    tab = lee.open_tab("/scrap")
    for target in ["Select R-12", "Scrap 1 selected…"] { tab.click(target) }
    if each(false, true) { tab.focus("Scrap 1 return") }
    scan(tab, "R-13")
    for key in ["tab", "enter"] { tab.press(key) }
    expect status_of(lee, "R-12") == "cleared" and tab.is_visible("Scrap 1 return?")
  })
}
