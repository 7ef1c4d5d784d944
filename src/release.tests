import test_tabs { css }
import server/scenarios
import ./account { joined }
import ./floor {
  borrowing, checking, discarding, grade_with, handing_back, lead_with_stock, listed, moving,
  on_bench, race, releasing, waiting_for,
}
import ./main { play }
import ./people { id_of, invited }

with scenarios

test "a return is released only once every part is back, and that can be undone" with test_tabs {
  play(() => {
    (lee, ann) = (lead_with_stock(), joined("Ann"))
    for tag in ["CH-01", "BA-01"] { _ = ann.send(borrowing(tag, "R-1")) }
    tab = ann.open_tab("/")
    expect tab.is_disabled("Release R-1") and tab.is_visible("Hand back BA-01 and CH-01 first.")

    ann.send(handing_back(ann, "CH-01", :passed))
    for person in [copy ann, lee] {
      expect person.send(releasing(person, "R-1", :passed)) fails e
        and e.message == "R-1 still has BA-01 on loan. Hand that back first."
    }

    tab.click("Pass with BA-01")
    tab.click("Record and hand back")
    tab.click("Release R-1")
    expect tab.count(css(".job")) == 0
    expect ann.send(borrowing("CH-01", "R-1")) fails e
      and e.message.starts_with("R-1 has been released.")
    tab.click("Undo")
    expect on_bench(ann) == ["R-1"]
  })
}

test "of a release and a loan at the same moment, exactly one goes through" {
  play(() => {
    (lee, ann) = (lead_with_stock(), joined("Ann"))
    grade_with(ann, "CH-01", "R-1", :passed)
    (letting_go, asking) = (releasing(lee, "R-1", :passed), borrowing("BA-01", "R-1"))
    race(lee, letting_go, ann, asking, (is_released, is_lent) => {
      expect is_released != is_lent
      expect on_bench(ann).is_empty() == (listed(lee, "BA-01").loan is none)
    })
  })
}

test "a return that has failed since it was shown isn't released as passed" {
  play(() => {
    (lee, ann) = (lead_with_stock(), joined("Ann"))
    grade_with(ann, "CH-01", "R-1", :passed)
    grade_with(ann, "BA-01", "R-1", :failed)
    expect lee.send(releasing(lee, "R-1", :passed)) fails e and e.code == "changed_elsewhere"
  })
}

test "a return that leaves the bench gives up its places, and only those" {
  play(() => {
    (lee, ann) = (lead_with_stock(), joined("Ann"))
    for number in ["R-1", "R-2", "R-3"] { _ = ann.send(borrowing("CH-01", number)) }
    match each(1, 2, 3) {
      1 => ann.send(releasing(ann, "R-2", :untested))
      2 => ann.send(discarding(ann, "R-2"))
      else => lee.send(moving(lee, "R-2", id_of(lee, "Lee")))
    }

    expect waiting_for(lee, "CH-01") == ["R-3"] and on_bench(ann).sorted() == ["R-1", "R-3"]
  })
}

test "a mistyped return can be discarded, unless it has a loan or a verdict" {
  play(() => {
    (ann, bo) = (lead_with_stock(), joined("Bo"))
    _ = ann.send(borrowing("CH-01", "R-1"))
    expect ann.send(discarding(ann, "R-1")) fails e and e.message.contains("on loan")
    ann.send(handing_back(ann, "CH-01", none))
    ann.send(discarding(ann, "R-1"))
    grade_with(bo, "CH-01", "R-1", :failed)
    expect bo.send(discarding(bo, "R-1")) fails e and e.message.contains("has a verdict")
  })
}

test "only a lead acts on another's return, and moves it only to someone who can sign in" {
  play(() => {
    (lee, ann, (bo, bo_id), (_, cy_id)) =
      (lead_with_stock(), joined("Ann"), invited("Bo"), invited("Cy"))
    _ = ann.send(borrowing("CH-01", "R-1"))
    to_bo = moving(lee, "R-1", bo_id)
    expect lee.send(to_bo) fails e and e.message.contains("on loan")
    ann.send(handing_back(ann, "CH-01", none))

    for call in [
      releasing(bo, "R-1", :untested),
      Server.release.reopen("R-1"),
      discarding(bo, "R-1"),
      copy to_bo,
    ] {
      expect bo.send(call) fails e and e.kind is :forbidden
    }

    lee.send(Server.people.set_disabled(cy_id, true))
    lee.send(Server.people.invite("Di", "Di@example.com", :grader))
    for id in [cy_id, id_of(lee, "Di"), "nobody"] {
      expect lee.send(moving(lee, "R-1", id)) fails e and e.field == "grader_id"
    }

    lee.send(to_bo)
    expect on_bench(ann).is_empty() and on_bench(bo) == ["R-1"]
  })
}

test "a return that a lead has released or reopened goes back to its grader, not to the lead" {
  play(() => {
    (lee, ann) = (lead_with_stock(), joined("Ann"))
    for number in ["R-1", "R-2", "R-3"] { grade_with(ann, "CH-01", number, :failed) }
    for number in ["R-1", "R-2"] { lee.send(releasing(lee, number, :failed)) }
    for number in ["R-2", "R-3"] { lee.send(Server.release.reopen(number)) }
    expect on_bench(ann).sorted() == ["R-2", "R-3"]
    lee.send(checking(lee, "CH-01", :faulty))
    expect on_bench(ann).sorted() == ["R-1", "R-2", "R-3"] and on_bench(lee).is_empty()
  })
}
