import test_tabs { BrowserTab, css }
import server/scenarios { becomes_true, wait }
import ./account { joined }
import ./floor {
  borrowing, column_of, handing_back, lead_with_stock, listed, refit, waiting_for, words_in,
}
import ./lending
import ./main { play }

with scenarios, test_tabs

fn fill_in_loan(tab: BrowserTab, tag: Str, number: Str, bench: Str) {
  tab.click("Borrow {tag}")
  tab.type("Return number", number)
  tab.type("Your bench", bench)
}

test "a grader borrows a part, and everyone sees which bench has it and who is waiting" {
  play(() => {
    (lee, ann, bo, cy) = (lead_with_stock(), joined("Ann"), joined("Bo"), joined("Cy"))
    (watching, tab) = (lee.open_tab("/?model=v11"), ann.open_tab("/?model=dysonv11"))
    fill_in_loan(tab, "CH-01", "r-1", "4")
    tab.click("Borrow")
    expect tab.is_visible("CH-01 is yours for R-1.")
    expect words_in(tab, ".job h3") == ["R-1 Dyson V11"]

    _ = cy.send(borrowing("CH-01", "R-3"))
    _ = bo.send(borrowing("CH-01", "R-2"))
    expect becomes_true(15s, () => column_of(watching, 5) == ["", "Cy, Bo", ""])
    expect words_in(watching, ".where") == ["Shelf B1", "Bench 4 Ann · R-1", "Shelf A1"]

    tab.click("Borrow BA-01")
    expect tab.value("Your bench") == "4"
  })
}

test "of two graders who both see a part as free, the slower is told their place" {
  play(() => {
    lee = lead_with_stock()
    (ann, bo) =
      (joined("Ann").open_tab("/?model=dysonv11"), joined("Bo").open_tab("/?model=dysonv11"))
    fill_in_loan(ann, "CH-01", "R-1", "1")
    fill_in_loan(bo, "CH-01", "R-2", "2")
    ann.set_network(:late_request(2s))
    ann.click("Borrow")
    bo.click("Borrow")
    expect becomes_true(10s, () => ann.is_visible("CH-01 is taken. R-1 is 1st in line for it."))
    expect listed(lee, "CH-01").loan?.grader == "Bo"

    ann.set_network(:ok)
    wait(5s)
    expect words_in(ann, ".line p") == ["CH-01 charger 1st in line"]
    ann.click("Stop waiting for CH-01 for R-1")
    expect waiting_for(lee, "CH-01").is_empty()
  })
}

test "a held part is offered only to the first in line, who can pick it up from the table" {
  play(() => {
    (lee, ann, bo) = (lead_with_stock(), joined("Ann"), joined("Bo"))
    _ = lee.send(borrowing("CH-01", "R-1"))
    _ = ann.send(borrowing("CH-01", "R-2"))
    lee.send(handing_back(lee, "CH-01", :passed))

    second = bo.open_tab("/?model=dysonv11")
    second.click("Queue CH-01")
    expect second.is_visible("It's taken, so you'll be 2nd in line.")
    second.type("Return number", "R-3")
    second.type("Your bench", "2")
    second.click("Join the queue")
    expect words_in(second, ".line") == ["CH-01 charger 2nd in line Leave"]

    first = ann.open_tab("/")
    first.click("Pick up CH-01")
    first.click("Borrow")
    expect listed(lee, "CH-01").loan?.return_number == "R-2"
      and waiting_for(lee, "CH-01") == ["R-3"]
  })
}

test "a held part is picked up from a search for another model that it fits" {
  play(() => {
    (lee, ann) = (lead_with_stock(), joined("Ann"))
    for number in ["R-1", "R-2"] { _ = ann.send(borrowing("CH-01", number)) }
    ann.send(handing_back(ann, "CH-01", :passed))
    tab = ann.open_tab("/?model=v10")
    tab.click("Pick up CH-01")
    tab.click("Borrow")
    expect listed(lee, "CH-01").loan?.return_number == "R-2"
  })
}

test "what the dialog fills in for a known return is accepted, however the part was found" {
  play(() => {
    (lee, ann) = (lead_with_stock(), joined("Ann"))
    _ = lee.send(borrowing("CH-01", "R-0"))
    _ = ann.send(Server.lending.borrow("BA-01", "R-1", "Dyson V15", 1))
    _ = ann.send(Server.lending.borrow("CH-01", "R-2", each("Dyson V10", "Dyson V15"), 1))
    lee.send(handing_back(lee, "CH-01", none))
    tab = ann.open_tab("/")
    match each("", "dyson", "v10", "dysonv11", "v15", "ch-01", "link") {
      "link" => {
        tab.click("Find another part for R-1")
        tab.click("Borrow CH-02")
        tab.click("Borrow")
        expect listed(lee, "CH-02").loan?.return_number == "R-1"
        tab.click("Find another part for R-1")
      }
      search => tab.visit("/?model={search}")
    }

    tab.click("Pick up CH-01")
    tab.click("Borrow")
    expect listed(lee, "CH-01").loan?.return_number == "R-2"
  })
}

test "a part is borrowed once, whatever the network does" {
  play(() => {
    lee = lead_with_stock()
    tab = lee.open_tab("/?model=dysonv11")
    fill_in_loan(tab, "CH-01", "R-1", "1")
    tab.set_network(each(:lost_request(1), :lost_reply(1), :repeat(5s)))
    tab.click("Borrow")
    wait(45s)
    expect tab.count(css("dialog")) == 0 and tab.count(css(".line")) == 1
    expect listed(lee, "CH-01").loan?.return_number == "R-1"
      and waiting_for(lee, "CH-01").is_empty()
  })
}

test "a model isn't guessed when the search leaves a choice" {
  play(() => {
    tab = lead_with_stock().open_tab("/?model=dyson")
    fill_in_loan(tab, "CH-01", "R-1", "1")
    tab.click("Borrow")
    expect tab.is_visible("Say which model this return is.")
    tab.type("Its model", "Dyson V15")
    tab.click("Borrow")
    expect words_in(tab, ".job h3") == ["R-1 Dyson V15"]
  })
}

test "part of a name finds a longer model's part, but doesn't fill that model in" {
  play(() => {
    lee = lead_with_stock()
    if each(false, true) { refit(lee, "BA-04", ["Canon EOS R50"]) }
    tab = lee.open_tab("/")
    tab.type("Model", "Canon EOS R5")
    expect column_of(tab, 1) == ["BA-04"]
    fill_in_loan(tab, "BA-04", "R-1", "1")
    expect tab.value("Its model") == ""
    tab.click("Borrow")
    expect tab.is_visible("Say which model this return is.") and listed(lee, "BA-04").loan is none
    tab.click("Cancel")
    expect tab.is_visible("No model has exactly the name “Canon EOS R5”.")

    tab.type("Model", "canon eos r50")
    fill_in_loan(tab, "BA-04", "R-1", "1")
    tab.click("Borrow")
    expect words_in(tab, ".job h3") == ["R-1 Canon EOS R50"]
  })
}

test "a search that matches no model offers those whose names are inside it, to choose from" {
  play(() => {
    tab = lead_with_stock().open_tab("/")
    searches: List<(Text, List<Text>)> = [
      ("Nintendo Switch Lite", ["Switch", "Switch Lite"]),
      ("Roomba", []),
      ("Dyson V11 Absolute", ["Dyson V11"]),
    ]

    for (search, offered) in searches {
      tab.type("Model", search)
      tab.press("enter")
      expect tab.texts(css(".offers button")) == offered and tab.value("Model") == search
      expect tab.count(css("tbody .code")) == 0
    }

    tab.click("Dyson V11")
    expect column_of(tab, 1) == ["BA-01", "CH-01", "CH-02"] and tab.count(css(".offers")) == 0
    for _ in 0..2 { tab.press("enter") }
    expect tab.value("Its model") == "Dyson V11"
    tab.visit("/?model=switch lite")
    expect tab.count(css(".offers")) == 0
  })
}

test "as a model is typed, it's filled in exactly when the search is a whole name" {
  set_time_limit(2m)
  play(() => {
    lee = lead_with_stock()
    has_both = each(false, true)
    refit(lee, "BA-04", if has_both { ["Z5", "Z50ii"] } else { ["Z50ii"] })
    tab = lee.open_tab("/")
    whole = "z50ii"
    for from in 0..whole.size {
      for to in from..=whole.size {
        search = whole[from..to]
        expected = if search == whole {
          "Z50ii"
        } else if search == "z5" and has_both {
          "Z5"
        } else {
          ""
        }

        tab.visit("/?model={search}")
        is_warned = tab.screen().contains("No model has exactly the name")
        tab.click("Borrow BA-04")
        expect tab.value("Its model") == expected
        expect is_warned == (expected == "" and search != "")
        tab.click("Cancel")
      }
    }

    tab.visit("/?model=ba-04")
    tab.click("Borrow BA-04")
    expect tab.value("Its model") == ""
  })
}

test "a return is tested and released from the keyboard" {
  play(() => {
    lee = lead_with_stock()
    _ = lee.send(borrowing("BA-01", "R-0"))
    tab = lee.open_tab("/")
    tab.type("Model", "dyson v11")
    for key in ["enter", "j", "j", "j", "k"] { tab.press(key) }
    expect tab.is_focused("Borrow CH-01")
    tab.press("enter")
    tab.type("Return number", "R-1")
    for key in ["enter", "f4", "enter"] { tab.press(key) }
    expect words_in(tab, ".job header") == ["R-1 Dyson V11 Failed", "R-0 Dyson V11 No verdict"]

    for key in ["f9", "enter", "f2", "enter", "/"] { tab.press(key) }
    expect words_in(tab, ".job header") == ["R-0 Dyson V11 Passed"]
    expect tab.is_focused("Model") and tab.value("Model") == ""
  })
}

test "the keys go between screens, and list themselves" {
  play(() => {
    tab = lead_with_stock().open_tab("/")
    for key in ["enter", "g", "c"] { tab.press(key) }
    expect tab.address() == "/parts"
    for key in ["g", "t", "?"] { tab.press(key) }
    expect tab.address() == "/retests" and tab.is_visible("Start a new search")
  })
}
