import test_tabs { css }
import server/scenarios
import ./account { joined }
import ./floor { borrowing, checking, grade_with, lead_with_stock, listed, words_in }
import ./main { play }

with scenarios, test_tabs

test "a part's page has its checks and verdicts in order, and marks those that were sent back" {
  play(() => {
    (lee, ann) = (lead_with_stock(), joined("Ann"))
    grade_with(ann, "CH-01", "R-1", :failed)
    lee.send(checking(lee, "CH-01", :good))
    grade_with(ann, "CH-01", "R-2", :passed)
    grade_with(ann, "CH-02", "R-9", :failed)
    grade_with(ann, "CH-01", "R-3", :failed)
    lee.send(checking(lee, "CH-01", :faulty))

    tab = lee.open_tab("/parts/ch-01")
    expect words_in(tab, ".what") == [
      "Condemned",
      "R-3 failed CH-01 was found faulty on Mar 1. To retest",
      "R-2 passed",
      "Checked and found good",
      "R-1 failed",
    ]

    expect words_in(tab, ".facts dd")[..5]
      == ["Charger", "A1", "Mar 1, 2027", "Condemned", "1 of 2"]
    expect not tab.is_visible("Check CH-01")
  })
}

test "a condemned or retired part's page says so beside its title" {
  play(() => {
    lee = lead_with_stock()
    lee.send(checking(lee, "CH-01", :faulty))
    lee.send(checking(lee, "CH-02", :retired))
    titles =
      ["CH-01", "CH-02", "CH-03"].flat_map(tag => words_in(lee.open_tab("/parts/{tag}"), "h1"))
    expect titles == ["CH-01 Condemned", "CH-02 Retired", "CH-03"]
  })
}

test "a lead takes back a part and clears a place, where a grader can only leave" {
  play(() => {
    (lee, ann, bo, cy) = (lead_with_stock(), joined("Ann"), joined("Bo"), joined("Cy"))
    for i, grader in [ann, copy bo, cy] {
      _ = grader.send(borrowing("CH-01", "R-{i}", bench: i + 1))
    }

    expect bo.open_tab("/parts/CH-01").texts(css("main button")) == ["Remove"]

    tab = lee.open_tab("/parts/CH-01")
    expect tab.texts(css(".holders .badge")) == ["Has it", "1st", "2nd"]
    expect tab.texts(css(".holders p")) == ["Ann, bench 1", "Bo, bench 2", "Cy, bench 3"]
    tab.click("Take back")
    tab.click("Take it back")
    tab.click("Remove R-1")
    expect tab.texts(css(".holders p")) == ["Cy, bench 3"] and listed(lee, "CH-01").loan is none
  })
}

test "a part's page has its last 100 checks and verdicts, and says when there are older ones" {
  play(() => {
    (lee, ann) = (lead_with_stock(), joined("Ann"))
    lee.send(checking(lee, "CH-01", :good))
    for n in 1..=99 { grade_with(ann, "CH-01", "R-{n}", :passed) }
    (tab, older) = (lee.open_tab("/parts/CH-01"), "Older verdicts are on their returns' pages.")
    passes = List.filled_by(100, i => "R-{100 - i} passed")
    expect words_in(tab, ".what") == passes[1..] + [Text("Checked and found good")]
    expect not tab.is_visible(older)

    grade_with(ann, "CH-01", "R-100", :passed)
    tab.reload()
    expect words_in(tab, ".what") == passes and tab.is_visible(older)
  })
}
