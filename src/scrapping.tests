// Scrapping returns from the rack, and what can't happen to them afterward.
import test_tabs { BrowserTab, css }
import server/scenarios { TestClient, kill, start, wait }
import ./account { joined }
import ./floor {
  borrowing, checking, column_of, discarding, grade_with, handing_back, lead_with_stock, moving,
  put_on_rack, race, releasing, status_of, words_in,
}
import ./main { play }
import ./people { id_of, invited }
import ./rack
import ./recalls
import ./release
import ./returns

with scenarios, test_tabs

// R-12 and R-13 are cleared, and R-14 waits on BA-01.
pub fn two_cleared() -> (TestClient, TestClient) {
  (lee, ann) = (lead_with_stock(), joined("Ann"))
  for number in ["R-12", "R-13"] { put_on_rack(ann, number, ["CH-01"]) }
  put_on_rack(ann, "R-14", ["BA-01"])
  lee.send(checking(lee, "CH-01", :good))
  (lee, ann)
}

pub fn statuses(viewer: TestClient) -> List<Text> {
  ["R-12", "R-13", "R-14"].map(number => status_of(viewer, number))
}

test "only a lead scraps, and nothing is scrapped if any return isn't on the rack and cleared" {
  play(() => {
    (lee, ann) = two_cleared()
    grade_with(ann, "CH-01", "R-2", :passed)
    ann.send(releasing(ann, "R-2", :passed))
    _ = ann.send(borrowing("CH-01", "R-3"))
    ann.send(handing_back(ann, "CH-01", none))
    ann.send(releasing(ann, "R-3", :untested))
    expect ann.send(Server.rack.scrap(["R-12"])) fails e and e.kind is :forbidden
    for other in ["R-14", "R-2", "R-3", "R-99"] {
      expect lee.send(Server.rack.scrap(["R-12", other])) fails e
        and e.message == "Nothing was scrapped, as {other} isn't on the rack and cleared."
    }

    expect statuses(lee) == ["cleared", "cleared", "quarantined BA-01"]
    lee.send(Server.rack.scrap(["R-12", "R-12"]))
    expect statuses(lee) == ["scrapped", "cleared", "quarantined BA-01"]
  })
}

test "a scrapped return's page keeps its fail and says who scrapped it, and it never changes" {
  play(() => {
    (lee, ann) = two_cleared()
    wait(24h)
    lee.send(Server.rack.scrap(["R-12"]))
    story = lee.send(Server.returns.story("R-12"))
    if each(false, true) {
      kill()
      start([])
    }

    is_final = "R-12 has been scrapped, which is final."
    for person in [copy ann, copy lee] {
      expect person.send(borrowing("CH-02", "R-12")) fails e and e.message == is_final
      for call in [
        Server.release.reopen("R-12"),
        discarding(lee, "R-12"),
        releasing(lee, "R-12", :failed),
      ] {
        expect person.send(call) fails e and e.message == is_final
      }
    }

    expect lee.send(moving(lee, "R-12", id_of(lee, "Lee"))) fails e and e.message == is_final
    expect lee.send(Server.rack.scrap(["R-12"])) fails e and e.kind is :invalid
    put_on_rack(ann, "R-15", ["CH-01"])
    lee.send(checking(lee, "CH-01", :faulty))
    expect lee.send(Server.recalls.list()).map(it => it.suspect.number) == ["R-15"]
    expect lee.send(Server.returns.story("R-12")) == story

    tab = lee.open_tab("/returns?search=r-12")
    expect column_of(tab, 4) == ["Scrapped"]
    tab.click("R-12")
    expect words_in(tab, ".what") == ["Failed with charger CH-01", "Released", "Scrapped"]
    expect words_in(tab, ".happening small")[2] == "Lee · Mar 2, 2027, 9:00 AM"
    expect words_in(tab, ".facts dd")[0] == "Scrapped" and tab.count(css("main button")) == 0
  })
}

test "of a reopening and a scrapping at the same moment, exactly one goes through" {
  play(() => {
    (lee, ann) = two_cleared()
    (scrapping, reopening) = (Server.rack.scrap(["R-12", "R-13"]), Server.release.reopen("R-13"))
    race(lee, scrapping, ann, reopening, (is_scrapped, is_reopened) => {
      expect is_scrapped != is_reopened
      expect statuses(lee)[..2]
        == if is_scrapped { ["scrapped", "scrapped"] } else { ["cleared", "on_bench"] }
    })
  })
}

// Selects all that are cleared, and confirms. That takes five seconds to reach the server.
fn scrap_all_late(tab: BrowserTab) {
  for target in ["Select all cleared", "Scrap 2 selected…"] { tab.click(target) }
  expect words_in(tab, ".scrapping .code") == ["R-12, R-13"]
  tab.set_network(:late_request(5s))
  tab.click("Scrap 2 returns")
}

test "exactly the returns that were selected are scrapped, or none is" {
  play(() => {
    ((lee, ann), (max, _)) = (two_cleared(), invited("Max", :lead))
    tab = lee.open_tab("/scrap")
    scrap_all_late(tab)
    ann.send(Server.release.reopen("R-13"))
    wait(20s)
    expect tab.has_text(
      css("dialog"),
      "Nothing was scrapped, as R-13 isn't on the rack and cleared.",
    )
    expect statuses(lee) == ["cleared", "on_bench", "quarantined BA-01"]

    tab.set_network(:ok)
    tab.click("Cancel")
    ann.send(releasing(ann, "R-13", :failed))
    wait(20s)
    scrap_all_late(tab)
    max.send(checking(max, "BA-01", :good))
    wait(20s)
    expect statuses(lee) == ["scrapped", "scrapped", "cleared"]
    expect words_in(tab, ".rack tbody .code") == ["R-14"] and tab.is_disabled("Scrap 0 selected…")
  })
}

test "a selection doesn't grow or shrink as the screen hears of other people's changes" {
  play(() => {
    (lee, ann) = two_cleared()
    tab = lee.open_tab("/scrap")
    tab.click("Select all cleared")
    ann.send(Server.release.reopen("R-13"))
    lee.send(checking(lee, "BA-01", :good))
    wait(20s)
    expect words_in(tab, ".rack tbody .badge") == ["Cleared", "Cleared"]
    for target in ["Scrap 2 selected…", "Scrap 2 returns"] { tab.click(target) }
    expect tab.has_text(css("dialog"), "R-13 isn't on the rack")
    for target in ["Cancel", "Select none", "Select R-14", "Scrap 1 selected…", "Scrap 1 return"] {
      tab.click(target)
    }

    expect statuses(lee) == ["cleared", "on_bench", "scrapped"]
  })
}

test "only a lead selects, and only what's cleared, from every page of the rack" {
  play(() => {
    (lee, ann) = two_cleared()
    expect ann.open_tab("/scrap").count(css(".rack :is(input[type=checkbox], header button)")) == 0
    for n in 20..50 { put_on_rack(ann, "R-{n}", ["CH-02"]) }
    lee.send(checking(lee, "CH-02", :good))
    tab = lee.open_tab("/scrap")
    expect tab.is_disabled("Select R-14") and not tab.is_visible("R-49")
    for target in ["Select all cleared", "Select R-13", "Scrap 31 selected…", "Scrap 31 returns"] {
      tab.click(target)
    }

    expect tab.is_visible("31 returns are scrapped.")
    expect lee.send(Server.rack.list()).map(it => it.number) == ["R-13", "R-14"]
  })
}
