// Scrapping returns from the rack, and what can't happen to them afterward.
import tasks
import test_tabs { css }
import server/scenarios { TestClient, kill, start, wait }
import ./account { joined }
import ./floor {
  any_head_start, borrowing, checking, column_of, discarding, grade_with, handing_back,
  lead_with_stock, moving, put_on_rack, releasing, status_of, words_in,
}
import ./main { play }
import ./people { id_of }
import ./rack
import ./recalls
import ./release
import ./returns

with scenarios, test_tabs

// R-12 and R-13 are cleared, and R-14 waits on BA-01.
fn two_cleared() -> (TestClient, TestClient) {
  (lee, ann) = (lead_with_stock(), joined("Ann"))
  for number in ["R-12", "R-13"] { put_on_rack(ann, number, ["CH-01"]) }
  put_on_rack(ann, "R-14", ["BA-01"])
  lee.send(checking(lee, "CH-01", :good))
  (lee, ann)
}

fn statuses(viewer: TestClient) -> List<Text> {
  ["R-12", "R-13", "R-14"].map(number => status_of(viewer, number))
}

test "only a lead scraps, and nothing is scrapped if any return isn't on the rack and cleared" {
  play(() => {
    (lee, ann) = two_cleared()
    grade_with(ann, "CH-01", "R-2", :passed)
    ann.send(releasing(ann, "R-2", :passed))
    _ = ann.send(borrowing("CH-01", "R-3"))
    ann.send(handing_back(ann, "CH-01", none))
    ann.send(releasing(ann, "R-3", :untested))
    expect ann.send(Server.rack.scrap(["R-12"])) fails e and e.kind is :forbidden
    for other in ["R-14", "R-2", "R-3", "R-99"] {
      expect lee.send(Server.rack.scrap(["R-12", other])) fails e
        and e.message == "Nothing was scrapped, as {other} isn't on the rack and cleared."
    }

    expect statuses(lee) == ["cleared", "cleared", "quarantined BA-01"]
    lee.send(Server.rack.scrap(["R-12", "R-12"]))
    expect statuses(lee) == ["scrapped", "cleared", "quarantined BA-01"]
  })
}

test "a scrapped return's page keeps its fail and says who scrapped it, and it never changes" {
  play(() => {
    (lee, ann) = two_cleared()
    wait(24h)
    lee.send(Server.rack.scrap(["R-12"]))
    story = lee.send(Server.returns.story("R-12"))
    if each(false, true) {
      kill()
      start([])
    }

    is_final = "R-12 has been scrapped, which is final."
    for person in [copy ann, copy lee] {
      expect person.send(borrowing("CH-02", "R-12")) fails e and e.message == is_final
      for call in [
        Server.release.reopen("R-12"),
        discarding(lee, "R-12"),
        releasing(lee, "R-12", :failed),
      ] {
        expect person.send(call) fails e and e.message == is_final
      }
    }

    expect lee.send(moving(lee, "R-12", id_of(lee, "Lee"))) fails e and e.message == is_final
    expect lee.send(Server.rack.scrap(["R-12"])) fails e and e.kind is :invalid
    put_on_rack(ann, "R-15", ["CH-01"])
    lee.send(checking(lee, "CH-01", :faulty))
    expect lee.send(Server.recalls.list()).map(it => it.suspect.number) == ["R-15"]
    expect lee.send(Server.returns.story("R-12")) == story

    tab = lee.open_tab("/returns?search=r-12")
    expect column_of(tab, 4) == ["Scrapped"]
    tab.click("R-12")
    expect words_in(tab, ".what") == ["Failed with charger CH-01", "Released", "Scrapped"]
    expect words_in(tab, ".happening small")[2] == "Lee · Mar 2, 2027, 9:00 AM"
    expect words_in(tab, ".facts dd")[0] == "Scrapped" and tab.count(css("main button")) == 0
  })
}

test "of a reopening and a scrapping at the same moment, exactly one goes through" {
  play(() => {
    (lee, ann) = two_cleared()
    head_start = any_head_start(2)
    simulate(only: [], () => {
      replies = tasks.map_index(2, i => {
        head_start.hold_back(i)
        if i == 0 {
          lee.post_call(Server.rack.scrap(["R-12", "R-13"]))
        } else {
          ann.post_call(Server.release.reopen("R-13"))
        }
      })

      expect replies.count(reply => reply.status() < 300) == 1
      expect statuses(lee)[..2]
        == if replies[0].status() < 300 {
          ["scrapped", "scrapped"]
        } else {
          ["cleared", "on_bench"]
        }
    })
  })
}
