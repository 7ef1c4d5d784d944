import calls { Edit }
import test_tabs { BrowserTab, css }
import server/scenarios { wait }
import ./account { joined }
import ./catalog { Listing }
import ./floor {
  borrowing, checking, column_of, grade_with, handing_back, lead_with_stock, listed, words_in,
}
import ./main { play }
import ./rows { Details }
import ./stock

with scenarios

fn row_of(tab: BrowserTab, tag: Str) -> Text {
  copy (words_in(tab, "tbody tr").first_where(row => row.starts_with(tag)) else panic("not shown"))
}

// Of the samples, RE-01 was checked 14 days ago, CH-04 15 days and BA-03 16 days. CH-07 is a day
// short of its 14.
test "the parts that are due come first, and a good check moves one on" with test_tabs {
  play(() => {
    tab = lead_with_stock().open_tab("/parts")
    wait(2m)
    expect column_of(tab, 1)[..4] == ["BA-03", "CH-04", "RE-01", "CH-07"]
    expect column_of(tab, 6)[..4]
      == ["Due since Feb 27", "Due since Feb 28", "Due since Mar 1", "Mar 2"]
    expect tab.texts(css(".stats dd")) == ["19", "0", "3", "0"]

    tab.click("Check BA-03")
    tab.click("Works")
    tab.click("Record the check")
    expect row_of(tab, "BA-03").contains("Mar 15") and tab.texts(css(".stats dd"))[2] == "2"
    wait(24h)
    expect row_of(tab, "CH-07").contains("Due since Mar 2")
  })
}

test "a part's fails are counted from its last good check" with test_tabs {
  play(() => {
    lee = lead_with_stock()
    grade_with(lee, "CH-01", "R-0", :failed)
    lee.send(checking(lee, "CH-01", :good))
    for n in 1..=4 {
      grade_with(lee, "CH-01", "R-{n}", if n == 2 { :passed } else { :failed })
    }

    for n in 1..=6 {
      grade_with(lee, "CH-02", "R-{n}", if n <= 3 { :passed } else { :failed })
    }

    _ = lee.send(borrowing("BA-01", "R-1"))

    tab = lee.open_tab("/parts")
    expect row_of(tab, "CH-01").contains("3 of 4") and row_of(tab, "CH-02").contains("3 of 6")
    expect tab.texts(css(".stats dd"))[1] == "1" and tab.texts(css(".stats dd"))[3] == "1"
    expect tab.texts(css(".alert a")) == ["CH-01"]
    tab.click("Check CH-01")
    tab.click("Works")
    expect tab.has_text(css("dialog"), "This confirms the 3 fails recorded with it")
  })
}

test "whether a part is failing often goes by verdicts, and not by returns" with test_tabs {
  play(() => {
    (lee, ann) = (lead_with_stock(), joined("Ann"))
    grade_with(ann, "CH-01", "R-1", :passed)
    for _ in 0..3 { grade_with(ann, "CH-01", "R-2", :failed) }
    for number in ["R-3", "R-4", "R-5"] { grade_with(ann, "CH-02", number, :failed) }
    for number in ["R-6", "R-7", "R-7"] { grade_with(ann, "CH-02", number, :passed) }

    tab = lee.open_tab("/parts")
    expect words_in(tab, "main .alert")
      == ["CH-01 has failed 3 of its 4 tests since it was checked. The fault may be its own."]
    expect row_of(tab, "CH-02").contains("3 of 6")
    expect tab.texts(css("tbody .badge.danger")) == ["3 of 4"]
  })
}

test "a good check waits for the part to come back, and for the lead to see its last fail" {
  play(() => {
    (lee, ann) = (lead_with_stock(), joined("Ann"))
    check = checking(lee, "CH-01", :good)
    _ = ann.send(borrowing("CH-01", "R-1", bench: 4))
    expect lee.send(check) fails e and e.message.starts_with("CH-01 is on loan at bench 4.")
    ann.send(handing_back(ann, "CH-01", :failed))
    expect lee.send(check) fails e and e.code == "changed_elsewhere"
    lee.send(checking(lee, "CH-01", :good))
  })
}

test "a part that's on loan isn't retired until it's back" {
  play(() => {
    lee = lead_with_stock()
    _ = lee.send(borrowing("CH-01", "R-1", bench: 4))
    expect lee.send(checking(lee, "CH-01", :retired)) fails e
      and e.message == "CH-01 is on loan at bench 4. It has to be handed back first."
    lee.send(handing_back(lee, "CH-01", :failed))
    lee.send(checking(lee, "CH-01", :retired))
  })
}

test "editing or retiring an overdue part doesn't count as a check" {
  play(() => {
    lee = lead_with_stock()
    overdue = listed(lee, "CH-04")
    moved = Details { ..overdue.details, shelf: "Z9" }
    _ = lee.send(Server.stock.update("CH-04", Edit.of(overdue.details, moved)))
    expect listed(lee, "CH-04") == Listing { ..overdue, details: moved }

    lee.send(checking(lee, "CH-04", :retired))
    _ = lee.send(Server.stock.update("CH-04", Edit.of(moved, overdue.details)))
    standing = Standing { ..overdue.standing, condition: :retired }
    expect listed(lee, "CH-04") == Listing { ..overdue, standing, check_due: none }
  })
}

test "a retired part isn't offered or lent until it passes a check" with test_tabs {
  play(() => {
    (lee, ann) = (lead_with_stock(), joined("Ann"))
    for number in ["R-1", "R-2"] { _ = ann.send(borrowing("CH-01", number)) }
    ann.send(handing_back(ann, "CH-01", :passed))
    lee.send(checking(lee, "CH-01", :retired))

    tab = ann.open_tab("/?model=v11")
    expect column_of(tab, 1) == ["BA-01", "CH-02"]
    expect tab.is_visible("Now retired. Use another.") and not tab.is_visible("Pick up")
    expect ann.send(borrowing("CH-01", "R-2")) fails e
      and e.message.starts_with("CH-01 has been retired.")
    lee.send(checking(lee, "CH-01", :good))
    expect ann.send(borrowing("CH-01", "R-2")) is :lent
  })
}

test "a grader isn't offered a check, and can't record one" with test_tabs {
  play(() => {
    (_, ann) = (lead_with_stock(), joined("Ann"))
    expect not ann.open_tab("/parts").is_visible("Check CH-01")
    for finding in Condition.all {
      expect ann.send(checking(ann, "CH-01", finding)) fails e
        and e.message == "Only a lead can check, retire or condemn a part."
    }
  })
}
