// Taking a model off a part, and what becomes of that model's fails with it.
import calls { Edit, ExportCall }
import test_tabs { BrowserTab, css }
import server/scenarios { TestClient, wait }
import ./account { joined }
import ./floor {
  checking, grade_with, handing_back, lead_with_stock, listed, race, refit, releasing, scan,
  status_of, words_in,
}
import ./lending
import ./main { play }
import ./rack
import ./people { invited }
import ./recalls
import ./retests
import ./rows { Details }
import ./stock { Fate }

with scenarios, test_tabs

// Of these verdicts with CH-05, R-4's and R-5's are fails of a Switch Lite.
fn after_lite_fails() -> (TestClient, TestClient) {
  (lee, ann) = (lead_with_stock(), joined("Ann"))
  grade_with(ann, "CH-05", "R-4", :failed, model: "Switch Lite")
  ann.send(releasing(ann, "R-4", :failed))
  lee.send(checking(lee, "CH-05", :good))
  grade_with(ann, "CH-05", "R-5", :failed, model: "Switch Lite")
  grade_with(ann, "CH-05", "R-6", :passed, model: "Switch Lite")
  grade_with(ann, "CH-05", "R-7", :failed, model: "Switch")
  (lee, ann)
}

// The edit isn't saved yet.
fn taking_lite_off(lead: TestClient) -> BrowserTab {
  tab = lead.open_tab("/parts/CH-05")
  tab.click("Edit CH-05")
  tab.focus("Models that it fits")
  for key in ["left", "left", "delete"] { tab.press(key) }
  tab
}

fn retests_of(viewer: TestClient) -> List<Text> {
  viewer.send(Server.recalls.list()).map(it => "{it.suspect.number} {it.stage.name}")
}

test "a lead who takes a model off is shown its fails, and sends them back" {
  play(() => {
    (lee, _) = after_lite_fails()
    tab = taking_lite_off(lee)
    tab.click("Save")
    expect listed(lee, "CH-05").details.fits.has("Switch Lite")  // She has to choose first.
    expect words_in(tab, ".suspects li") == ["R-4 Switch Lite Released Ann", "R-5 Switch Lite Ann"]

    tab.click("Send them back")
    tab.click("Save")
    part = listed(lee, "CH-05")
    expect part.details.fits == ["Switch", "Switch OLED"] and part.standing.condition is :good
    expect retests_of(lee) == ["R-4 open", "R-5 open"] and tab.count(css("dialog")) == 0
  })
}

// The same edit, with the fails that the form would show now.
fn dropping_lite(lead: TestClient, fate: Fate?) -> ExportCall<Details> {
  seen = listed(lead, "CH-05").details
  shown = lead.send(Server.recalls.misfits("CH-05", ["Switch Lite"])).map(it => it.id)
  Server.stock.update("CH-05", Edit.of(seen, Details { ..seen, fits: ["Switch"] }), shown, fate)
}

test "their retests say that the part didn't fit, and end as any other does" {
  play(() => {
    (lee, ann) = after_lite_fails()
    _ = lee.send(dropping_lite(lee, :sent_back))
    tab = ann.open_tab("/")
    expect words_in(tab, ".retest p") == [
      "Failed with CH-05, which didn't fit It was released. Fetch it back.",
      "Failed with CH-05, which didn't fit Test it with another charger.",
    ]

    expect ann.send(releasing(ann, "R-4", :failed)) fails e
      and e.message == "R-4 failed with a part that didn't fit. It has to be retested first."
    for address in ["/", "/parts", "/parts/CH-05", "/returns", "/retests", "/returns/R-5"] {
      tab.visit(address)
      expect not tab.screen().lower_ascii().contains("faulty")
      if address == "/retests" {
        expect words_in(tab, "td small") == ["Didn't fit", "Didn't fit"]
      }
    }

    expect words_in(tab, ".retest") == ["CH-05 was found not to fit on Mar 1. To retest"]
    refit(lee, "CH-04", ["Switch Lite"])
    grade_with(ann, "CH-04", "R-4", :passed, model: "Switch Lite")
    ann.send(releasing(ann, "R-4", :passed))
  })
}

test "a check neither confirms nor denies the fails that an edit sent back" {
  play(() => {
    lee = lead_with_stock()
    grade_with(lee, "CH-05", "R-1", :failed, model: "Switch Lite")
    _ = lee.send(dropping_lite(lee, :sent_back))
    tab = lee.open_tab("/parts/CH-05")
    for target in ["Check CH-05", "Works"] { tab.click(target) }
    expect tab.count(css("dialog .alert")) == 0
    tab.click("Faulty")
    expect tab.has_text(css("dialog"), "have already been sent back.")
  })
}

test "condemning the part later sends back only the fails that an edit didn't" {
  play(() => {
    (lee, _) = after_lite_fails()
    _ = lee.send(dropping_lite(lee, :sent_back))
    lee.send(Server.retests.waive(lee.send(Server.recalls.list())[1].suspect.id, "Crushed"))
    earlier = lee.send(Server.recalls.list())
    tab = lee.open_tab("/parts/CH-05")
    tab.click("Check CH-05")
    tab.click("Faulty")
    expect words_in(tab, ".suspects li") == ["R-7 Switch Ann"]
    tab.click("Condemn")
    expect retests_of(lee) == ["R-4 open", "R-7 open", "R-5 waived"]
    expect lee.send(Server.recalls.list()).filter(it => it.suspect.number != "R-7") == earlier
  })
}

test "a choice doesn't cover a fail that came in after it, whether or not the form had heard" {
  play(() => {
    (lee, ann) = (lead_with_stock(), joined("Ann"))
    grade_with(ann, "CH-05", "R-8", :failed, model: "Switch Lite")
    (tab, is_late) = (taking_lite_off(lee), each(true, false))
    expect words_in(tab, ".suspects .code") == ["R-8"]
    tab.click(each("Send them back", "Let them stand"))
    if is_late {
      tab.set_network(:late_request(5s))
      tab.click("Save")
    }

    grade_with(ann, "CH-05", "R-9", :failed, model: "Switch Lite")
    before = listed(lee, "CH-05")
    wait(20s)
    if is_late {
      expect tab.has_text(css("dialog"), "Nothing was saved")
    } else {
      tab.click("Save")
    }

    expect listed(lee, "CH-05") == before and retests_of(lee).is_empty()

    expect words_in(tab, ".suspects .code") == ["R-8", "R-9"]
    tab.click("Let them stand")
    tab.click("Save")
    expect listed(lee, "CH-05").details.fits == ["Switch", "Switch OLED"]
    expect retests_of(lee).is_empty()
  })
}

test "a lead who corrects a spelling keeps her choice while she types the right one" {
  play(() => {
    (lee, _) = after_lite_fails()
    tab = taking_lite_off(lee)
    tab.click("Let them stand")
    tab.type("Models that it fits", "Switch Light")
    tab.click("Save")
    expect listed(lee, "CH-05").details.fits == ["Switch", "Switch OLED", "Switch Light"]
    expect retests_of(lee).is_empty()
  })
}

test "an edit is refused with no choice, or once a fail that was shown has been sent back" {
  play(() => {
    (lee, _) = after_lite_fails()
    expect lee.send(dropping_lite(lee, none)) fails e and e.field == "fate"
    late = dropping_lite(lee, each(Fate.all))
    lee.send(checking(lee, "CH-05", :faulty))
    expect lee.send(late) fails e and e.message.starts_with("Nothing was saved")
    expect retests_of(lee) == ["R-5 open", "R-7 open"]
  })
}

test "of a model's first fail and its removal at the same moment, exactly one goes through" {
  play(() => {
    (lee, ann) = (lead_with_stock(), joined("Ann"))
    _ = ann.send(Server.lending.borrow("CH-05", "R-1", "Switch Lite", 1))
    (failing, dropping) = (handing_back(ann, "CH-05", :failed), dropping_lite(lee, none))
    race(ann, failing, lee, dropping, (is_recorded, is_dropped) => {
      expect is_recorded != is_dropped
      expect listed(lee, "CH-05").details.fits.has("Switch Lite") == is_recorded
    })
  })
}

// The Switch Lites R-15 and R-16 have failed with CH-05, and are cleared.
fn lead_with_cleared_lites() -> TestClient {
  (lee, ann) = (lead_with_stock(), joined("Ann"))
  for number in ["R-15", "R-16"] {
    grade_with(ann, "CH-05", number, :failed, model: "Switch Lite")
    ann.send(releasing(ann, number, :failed))
  }

  lee.send(checking(lee, "CH-05", :good))
  lee
}

test "a return that's scrapped while an edit is on its way is then shown apart, and gets no retest" {
  play(() => {
    (lee, (max, _)) = (lead_with_cleared_lites(), invited("Max", :lead))
    (tab, before) = (taking_lite_off(lee), listed(lee, "CH-05"))
    expect words_in(tab, ".suspects .code") == ["R-15", "R-16"]
    tab.click(each("Send them back", "Let them stand"))
    tab.set_network(:late_request(5s))
    tab.click("Save")
    max.send(Server.rack.scrap(["R-15"]))
    wait(20s)
    tab.set_network(:ok)
    expect tab.has_text(css("dialog"), "Nothing was saved")
    expect listed(lee, "CH-05") == before and status_of(lee, "R-16") == "cleared"

    expect words_in(tab, "form > .suspects .code") == ["R-16"]
    expect words_in(tab, ".scrapped :is(h3, li)") == ["Already scrapped", "R-15 Switch Lite Ann"]
    tab.click("Send them back")
    tab.click("Save")
    expect retests_of(lee) == ["R-16 open"]
    expect status_of(lee, "R-15") == "scrapped" and status_of(lee, "R-16") == "retest"
  })
}

test "scrapped returns' fails need no choice, but a lead has to have been shown them" {
  play(() => {
    lee = lead_with_cleared_lites()
    lee.send(Server.rack.scrap(["R-15", "R-16"]))
    expect lee.send(dropping_lite(lee, :sent_back)) fails e
      and e.message.starts_with("Nothing was saved")
    expect refit(lee, "CH-05", ["Switch"]) fails e and e.message.starts_with("Nothing was saved")

    tab = taking_lite_off(lee)
    expect words_in(tab, ".scrapped .code") == ["R-15", "R-16"]
      and not tab.is_visible("Send them back")
    tab.click("Save")
    expect listed(lee, "CH-05").details.fits == ["Switch", "Switch OLED"]
      and retests_of(lee).is_empty()
  })
}

// README.md gives this as a known limit.
test "once a lead has chosen to send fails back, even a scan's Enter saves the edit" {
  play(() => {
    (lee, _) = after_lite_fails()
    tab = taking_lite_off(lee)
    tab.click("Send them back")
    scan(tab, "K-1")
    expect retests_of(lee) == ["R-4 open", "R-5 open"] and status_of(lee, "R-4") == "retest"
  })
}
