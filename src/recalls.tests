import test_tabs { css }
import server/scenarios { TestClient, becomes_true, wait }
import ../share/labels { Grade }
import ./account { joined }
import ./bench
import ./floor {
  borrowing, checking, column_of, grade_with, lead_with_stock, moving, releasing, words_in,
}
import ./main { play }
import ./people { id_of }

with scenarios, test_tabs

// Ann and Bo have failed three returns with CH-01, and Bo has released one of them.
fn after_three_fails() -> (TestClient, TestClient, TestClient) {
  (lee, ann, bo) = (lead_with_stock(), joined("Ann"), joined("Bo"))
  grade_with(ann, "CH-01", "R-1", :failed)
  grade_with(ann, "CH-01", "R-2", :passed)
  grade_with(bo, "CH-01", "R-3", :failed)
  grade_with(bo, "CH-01", "R-4", :failed)
  bo.send(releasing(bo, "R-3", :failed))
  (lee, ann, bo)
}

test "a lead sees what condemning a part will send back, and its graders are then told" {
  play(() => {
    (lee, _, bo) = after_three_fails()
    (office, bench) = (lee.open_tab("/parts"), bo.open_tab("/"))
    office.click("Check CH-01")
    office.click("Faulty")
    expect office.has_text(css("dialog"), "This sends back 3 returns")
    expect words_in(office, ".suspects li")
      == ["R-1 Dyson V11 Ann", "R-3 Dyson V11 Released Bo", "R-4 Dyson V11 Bo"]

    office.click("Condemn")
    expect office.texts(css("nav .badge")) == ["3"] and office.is_visible("Condemned")
    expect becomes_true(15s, () => bench.texts(css("nav .badge")) == ["2"])
    expect words_in(bench, ".job header") == ["R-3 Dyson V11 Retest", "R-4 Dyson V11 Retest"]
    expect bench.texts(css(".retest small"))
      == ["It was released. Fetch it back.", "Test it with another charger."]
    expect bench.is_visible("2 returns have been sent back to you for a retest.")
    expect bench.is_disabled("Release R-3")
  })
}

test "a grader follows a retest through to a pass" {
  play(() => {
    (lee, ann, _) = after_three_fails()
    lee.send(checking(lee, "CH-01", :faulty))
    tab = ann.open_tab("/")
    tab.click("Find a charger for R-1")
    expect column_of(tab, 1) == ["BA-01", "CH-02"]
    tab.click("Borrow CH-02")
    expect tab.value("Return number") == "R-1"
    tab.click("Borrow")
    tab.click("Pass with CH-02")
    tab.click("Record and hand back")
    expect words_in(tab, ".job header") == ["R-1 Dyson V11 Passed", "R-2 Dyson V11 Passed"]
    expect tab.is_enabled("Release R-1") and tab.count(css("nav .badge")) == 0
  })
}

test "the list of retests says what came of each" {
  play(() => {
    (lee, ann, bo) = after_three_fails()
    expect lee.open_tab("/retests").count(css("table")) == 0
    lee.send(checking(lee, "CH-01", :faulty))
    grade_with(bo, "CH-02", "R-4", :failed)
    expect not ann.open_tab("/retests").is_visible("Waive R-1")

    tab = lee.open_tab("/retests")
    expect column_of(tab, 1) == ["R-1", "R-3", "R-4"] and column_of(tab, 3) == ["Ann", "Bo", "Bo"]
    expect column_of(tab, 6) == ["To retest", "To retest Fetch it back", "Failed again with CH-02"]
    expect tab.texts(css(".stats dd")) == ["2", "0", "1", "0"]

    grade_with(ann, "CH-02", "R-1", :passed)
    tab.click("Waive R-3")
    tab.type("Reason", "Crushed on Friday")
    tab.click("Waive the retest")
    expect column_of(tab, 6)
      == ["Passed with CH-02", "Failed again with CH-02", "Waived by Lee: Crushed on Friday"]
    expect tab.texts(css(".stats dd")) == ["0", "1", "1", "1"]
  })
}

test "a grader who is about to fail a return is stopped if its part has just been condemned" {
  play(() => {
    (lee, ann) = (lead_with_stock(), joined("Ann"))
    _ = ann.send(borrowing("CH-01", "R-1"))
    tab = ann.open_tab("/")
    tab.click("Fail with CH-01")
    lee.send(checking(lee, "CH-01", :faulty))
    tab.click("Record and hand back")
    expect tab.is_visible("CH-01 has been found faulty. Test with another part.")
    tab.click("Cancel")
    expect becomes_true(15s, () => tab.is_visible("Found faulty. Hand it back."))
    expect not tab.is_visible("Fail with CH-01")
  })
}

test "a return that has moved goes back to its new grader, and its verdicts keep their author" {
  play(() => {
    (lee, ann, bo) = (lead_with_stock(), joined("Ann"), joined("Bo"))
    for _ in 0..2 { grade_with(ann, "CH-01", "R-1", :failed) }
    lee.send(moving(lee, "R-1", id_of(lee, "Bo")))

    tab = lee.open_tab("/parts")
    tab.click("Check CH-01")
    tab.click("Faulty")
    expect tab.has_text(css("dialog"), "This sends back 1 return that")
    expect words_in(tab, ".suspects li") == ["R-1 Dyson V11 Bo", "R-1 Dyson V11 Bo"]
    tab.click("Condemn")
    expect tab.texts(css(".stats dd"))[0] == "18"
    expect bo.open_tab("/").is_visible("1 return has been sent back to you for a retest.")

    tab.visit("/returns/R-1")
    expect tab.texts(css(".happening small")).map(it => Text(it.cut(' ').0)) == ["Ann", "Ann"]
  })
}

test "the waive dialog says what the return will count as" {
  play(() => {
    (lee, ann) = (lead_with_stock(), joined("Ann"))
    for number in ["R-12", "R-13"] { grade_with(ann, "CH-01", number, :failed) }
    grade_with(ann, "CH-02", "R-12", :passed)
    lee.send(checking(lee, "CH-01", :faulty))
    tab = lee.open_tab("/retests")
    tab.click("Waive R-12")
    expect words_in(tab, "dialog p") == ["R-12 will count as passed."]
    tab.click("Cancel")
    tab.click("Waive R-13")
    expect words_in(tab, "dialog p") == ["R-13 will count as failed."]
  })
}

test "whatever verdicts follow a fail, a waived return counts as its dialog said" {
  play(() => {
    lee = lead_with_stock()
    grade_with(lee, "CH-01", "R-1", :failed)
    (second_tag, second_grade) = (each("CH-01", "CH-02", "BA-01"), each(Grade.all))
    grade_with(lee, second_tag, "R-1", second_grade)
    lee.send(checking(lee, "CH-01", :faulty))
    tab = lee.open_tab("/retests")
    tab.click(css("tbody tr:first-child button"))
    if each(false, true) { grade_with(lee, "BA-01", "R-1", each(Grade.all)) }  // while it's open
    wait(20s)
    said = words_in(tab, "dialog p")

    tab.type("Reason", "Gone")
    tab.click("Waive the retest")
    job = copy lee.send(Server.bench.mine()).jobs[0]
    proviso = if job.retests.is_empty() {
      ""
    } else {
      ", unless another of its retests changes that"
    }

    expect said == ["R-1 will count as {job.outcome.name}{proviso}."]
  })
}
