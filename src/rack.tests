import test_tabs { css }
import server/scenarios { move_clock }
import ../share/labels { Grade, Outcome }
import ./account { joined, signed_in }
import ./floor {
  borrowing, checking, column_of, grade_with, handing_back, lead_with_stock, put_on_rack, releasing,
  status_of, words_in,
}
import ./main { play }
import ./recalls
import ./release
import ./retests

with scenarios, test_tabs

test "only a failed return goes on the rack, and its grader is told to put it there" {
  play(() => {
    (lee, ann) = (lead_with_stock(), joined("Ann"))
    for n, grade in [some(Grade.failed), some(Grade.passed), none] {
      _ = ann.send(borrowing("CH-01", "R-{n + 1}"))
      ann.send(handing_back(ann, "CH-01", grade))
    }

    tab = ann.open_tab("/")
    for n in 1..=3 { tab.click("Release R-{n}") }
    expect tab.is_visible("R-1 is released. Put it on the scrap rack.")
    expect tab.is_visible("R-2 is released.") and tab.is_visible("R-3 is released.")
    expect tab.count(css(".jobs .alert")) == 0

    tab.visit("/returns")
    expect column_of(tab, 4) == ["Released", "Released", "Quarantined"]
    tab.visit("/returns/R-1")
    expect words_in(tab, ".facts dd")[0] == "Quarantined" and words_in(tab, ".facts a") == ["CH-01"]
    lee.send(checking(lee, "CH-01", :good))
    tab.reload()
    expect words_in(tab, ".facts dd")[0] == "Cleared" and tab.count(css(".facts a")) == 0
    tab.visit("/returns")
    expect column_of(tab, 4) == ["Released", "Released", "Cleared"]
  })
}

test "a grader is told on her bench when a lead releases her failed return" {
  play(() => {
    (lee, ann) = (lead_with_stock(), joined("Ann"))
    for (number, grade, outcome) in [
      ("R-1", Grade.failed, Outcome.failed),
      ("R-2", :passed, :passed),
    ] {
      grade_with(ann, "CH-01", number, grade)
      lee.send(releasing(lee, number, outcome))
    }

    tab = ann.open_tab("/")
    expect words_in(tab, ".jobs .alert")
      == ["A lead released R-1 as failed. Put it on the scrap rack, if you haven't yet."]
    lee.send(Server.release.reopen("R-1"))
    tab.reload()
    expect tab.count(css(".jobs .alert")) == 0
  })
}

test "a return waits on each part that it failed with, even if that fail was replaced" {
  play(() => {
    (lee, ann) = (lead_with_stock(), joined("Ann"))
    put_on_rack(ann, "R-4", ["CH-01", "CH-02", "BA-01"])
    put_on_rack(ann, "R-5", ["CH-02", "CH-02"])
    expect status_of(lee, "R-4") == "quarantined BA-01 CH-01 CH-02"
    expect status_of(lee, "R-5") == "quarantined CH-02"
    for tag in ["CH-02", "BA-01"] { lee.send(checking(lee, tag, :good)) }
    expect status_of(lee, "R-4") == "quarantined CH-01" and status_of(lee, "R-5") == "cleared"
    lee.send(checking(lee, "CH-01", :good))
    expect status_of(lee, "R-4") == "cleared"
  })
}

test "neither an earlier check, time nor retiring the part clears a return" {
  play(() => {
    (lee, ann) = (lead_with_stock(), joined("Ann"))
    lee.send(checking(lee, "CH-01", :good))
    put_on_rack(ann, "R-7", ["CH-01"])
    move_clock(24h * 30)
    later = signed_in("Lee")
    expect status_of(later, "R-7") == "quarantined CH-01"
    later.send(checking(later, "CH-01", :retired))
    expect status_of(later, "R-7") == "quarantined CH-01"
    later.send(checking(later, "CH-01", :good))
    expect status_of(later, "R-7") == "cleared"
  })
}

test "a check before the release clears a return at once, until it fails again" {
  play(() => {
    (lee, ann) = (lead_with_stock(), joined("Ann"))
    grade_with(ann, "CH-02", "R-8", :failed)
    lee.send(checking(lee, "CH-02", :good))
    ann.send(releasing(ann, "R-8", :failed))
    expect status_of(lee, "R-8") == "cleared"
    ann.send(Server.release.reopen("R-8"))
    expect status_of(lee, "R-8") == "on_bench"
    put_on_rack(ann, "R-8", ["CH-02"])
    expect status_of(lee, "R-8") == "quarantined CH-02"
  })
}

test "a return that's sent back leaves the rack, and a fail whose retest has ended waits on nothing" {
  play(() => {
    (lee, ann) = (lead_with_stock(), joined("Ann"))
    numbers = ["R-9", "R-10", "R-11"]
    for number in numbers { put_on_rack(ann, number, ["CH-01"]) }
    lee.send(checking(lee, "CH-01", :faulty))
    expect numbers.all(number => status_of(lee, number) == "retest")
    expect words_in(ann.open_tab("/"), ".retest small")
      == List.filled(3, Text("It was released. Fetch it back."))

    put_on_rack(ann, "R-9", ["CH-02"])
    grade_with(ann, "CH-02", "R-10", :passed)
    ann.send(releasing(ann, "R-10", :passed))
    lee.send(Server.retests.waive(lee.send(Server.recalls.list())[0].suspect.id, "Crushed"))
    ann.send(releasing(ann, "R-11", :failed))
    expect numbers.map(it => status_of(lee, it)) == ["quarantined CH-02", "released", "cleared"]
  })
}
