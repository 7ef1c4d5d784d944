import test_tabs { css }
import server/scenarios { wait }
import ./account { joined }
import ./floor {
  borrowing, checking, column_of, discarding, grade_with, handing_back, lead_with_stock, listed,
  moving, releasing, waiting_for, words_in,
}
import ./lending
import ./main { play }
import ./people { id_of }
import ./returns

with scenarios

test "the list shows where each return stands, with the latest first" with test_tabs {
  play(() => {
    (lee, ann, bo) = (lead_with_stock(), joined("Ann"), joined("Bo"))
    tab = lee.open_tab("/returns")
    expect tab.is_visible("A return is listed once a part is borrowed for it.")
    grade_with(ann, "CH-02", "R-1", :passed)
    grade_with(ann, "CH-02", "R-2", :failed)
    ann.send(releasing(ann, "R-1", :passed))
    grade_with(bo, "CH-01", "R-3", :failed)
    lee.send(checking(lee, "CH-01", :faulty))
    _ = bo.send(borrowing("CH-02", "R-4"))
    _ = ann.send(borrowing("CH-02", "R-5"))

    tab.reload()
    expect column_of(tab, 1) == ["R-5", "R-4", "R-3", "R-1", "R-2"]
    expect column_of(tab, 3) == ["Ann", "Bo", "Bo", "Ann", "Ann"]
    expect column_of(tab, 4)
      == ["Waiting for a part", "Testing", "Sent back", "Released", "Ready to release"]
    expect column_of(tab, 5) == ["No verdict", "No verdict", "Retest", "Passed", "Failed"]
    expect column_of(tab, 6) == ["", "CH-02", "", "", ""]

    tab.type("Search", "r-3")
    wait(2s)
    tab.click("R-3")
    expect tab.address() == "/returns/R-3"
  })
}

test "a return that's too old for the list is found by its number" {
  var db = State {}
  for n in 0..=max_released {
    released = rows.Stamp { user_id: "", at: Moment.epoch() + 1s * n }
    db.returns.put("R-{n}", Return {
      model: "V11",
      grader_id: "",
      opened_at: released.at,
      released,
    })
  }

  expect worth_listing(db, "").size == 200 and not worth_listing(db, "").has("R-0")
  expect worth_listing(db, " r-0").has("R-0") and worth_listing(db, "r-1").size == 200
}

test "a retest leaves the earlier verdict in view" with test_tabs {
  play(() => {
    (lee, ann) = (lead_with_stock(), joined("Ann"))
    _ = ann.send(borrowing("CH-01", "R-1"))
    loan_id = listed(ann, "CH-01").loan?.id else ""
    ann.send(Server.verdicts.hand_back("CH-01", loan_id, :failed, "No charging light"))
    grade_with(ann, "BA-01", "R-1", :passed)
    wait(24h)
    lee.send(checking(lee, "CH-01", :faulty))
    tab = ann.open_tab("/returns/r-1")
    expect tab.is_visible("It can't be released yet. Retest it first.")

    grade_with(ann, "CH-02", "R-1", :passed)
    tab.reload()
    tab.click("Release R-1")
    expect words_in(tab, "h1") == ["R-1 Passed"] and tab.texts(css("q")) == ["No charging light"]
    expect words_in(tab, ".what") == [
      "Failed with charger CH-01 Superseded CH-01 was found faulty on Mar 2. Passed with CH-02",
      "Passed with battery BA-01",
      "Passed with charger CH-02",
      "Released",
    ]

    tab.click("Reopen")
    expect tab.texts(css(".facts dd"))[..2] == ["Ready to release", "Ann"]
  })
}

test "a lead moves a return, and only its new grader is offered anything" with test_tabs {
  play(() => {
    (lee, ann, bo) = (lead_with_stock(), joined("Ann"), joined("Bo"))
    _ = ann.send(borrowing("CH-01", "R-1"))
    ann.send(handing_back(ann, "CH-01", none))
    office = lee.open_tab("/returns/R-1")
    office.click("Move to another grader")
    office.type("New grader", "Bo")
    office.click("Move it")
    expect ann.open_tab("/returns/R-1").count(css("main button")) == 0

    tab = bo.open_tab("/returns/R-1")
    expect tab.texts(css("main button")) == ["Discard…", "Release"]
    tab.click("Discard…")
    tab.click("Discard")
    expect tab.address() == "/returns"
    tab.visit("/returns/R-1")
    expect tab.is_visible("No return has that number.")
  })
}

test "a lead's late discard leaves alone the real return that has the number now" with test_tabs {
  play(() => {
    (lee, ann, bo) = (lead_with_stock(), joined("Ann"), joined("Bo"))
    for number in ["R-0", "R-1"] { _ = ann.send(borrowing("CH-01", number)) }
    office = lee.open_tab("/returns/R-1")
    office.click("Discard…")
    ann.send(discarding(ann, "R-1"))
    _ = bo.send(Server.lending.borrow("CH-01", "R-1", "Dyson V10", 2))
    office.click("Discard")
    expect waiting_for(lee, "CH-01") == ["R-1"]
  })
}

type Decision = discard | move | release

// What can happen to Ann's R-1 while a lead's decision about it is on its way.
type Meanwhile = released | moved | reused_by_ann | reused_by_bo

test "a decision about a return does nothing once it's no longer the one that was shown"
    with test_tabs {
  play(() => {
    (lee, ann, bo) = (lead_with_stock(), joined("Ann"), joined("Bo"))
    for number in ["R-0", "R-1"] { _ = ann.send(borrowing("CH-01", number)) }
    (decision, meanwhile) = (each(Decision.all), each(Meanwhile.all))
    if decision is :release and meanwhile is :moved { return }  // The goods are as they were.

    office = lee.open_tab("/returns/R-1")
    last_button = match decision {
      :discard => {
        office.click("Discard…")
        "Discard"
      }
      :move => {
        office.click("Move to another grader")
        office.type("New grader", "Lee")
        "Move it"
      }
      :release => "Release R-1"
    }

    office.set_network(:late_request(5s))
    office.click(last_button)
    match meanwhile {
      :released => ann.send(releasing(ann, "R-1", :untested))
      :moved => lee.send(moving(lee, "R-1", id_of(lee, "Bo")))
      :reused_by_ann | :reused_by_bo => {
        ann.send(discarding(ann, "R-1"))
        _ = (if meanwhile is :reused_by_ann { ann } else { bo }).send(borrowing("CH-01", "R-1"))
      }
    }

    listed_before = lee.send(Server.returns.list(""))
    wait(20s)
    expect lee.send(Server.returns.list("")) == listed_before
  })
}
