// A cable or an accessory stands in only for another with the same use.
import test_tabs
import server/scenarios { TestClient }
import ../share/labels { Use }
import ./account { joined }
import ./floor { checking, column_of, grade_with, lead_with_stock, releasing, words_in }
import ./lending
import ./main { play }
import ./rows { Details }
import ./stock { NewPart }

with scenarios, test_tabs

// The sample stock's AC-01 is a Switch dock. Lee adds a controller, and a second dock.
fn lead_with_accessories() -> TestClient {
  lee = lead_with_stock()
  details = Details { name: "Nintendo's own", fits: ["Switch"], shelf: "D2" }
  for (tag, use) in [("AC-02", Use("Controller")), ("AC-03", Use("switch-dock"))] {
    _ = lee.send(Server.stock.add(NewPart { tag, kind: :accessory, use, details }))
  }

  lee
}

test "a fail with a dock is replaced by a pass with a dock, and not with a controller" {
  play(() => {
    (_, ann) = (lead_with_accessories(), joined("Ann"))
    grade_with(ann, "AC-01", "R-1", :failed, model: "Switch")
    grade_with(ann, "AC-02", "R-1", :passed, model: "Switch")
    tab = ann.open_tab("/returns/R-1")
    expect words_in(tab, "h1") == ["R-1 Failed"] and not tab.is_visible("Superseded")

    grade_with(ann, "AC-03", "R-1", :passed, model: "Switch")
    tab.reload()
    expect words_in(tab, "h1") == ["R-1 Passed"]
    expect words_in(tab, ".what") == [
      "Failed with accessory (Switch dock) AC-01 Superseded",
      "Passed with accessory (Controller) AC-02",
      "Passed with accessory (switch-dock) AC-03",
    ]
  })
}

test "a dock's retest is ended by a dock, and not by a controller" {
  play(() => {
    (lee, ann) = (lead_with_accessories(), joined("Ann"))
    grade_with(ann, "AC-01", "R-2", :failed, model: "Switch")
    lee.send(checking(lee, "AC-01", :faulty))
    grade_with(ann, "AC-02", "R-2", :passed, model: "Switch")
    tab = ann.open_tab("/")
    expect words_in(tab, ".job header") == ["R-2 Switch Retest"]
    expect words_in(tab, ".retest small") == ["Test it with another Switch dock."]
    expect ann.send(releasing(ann, "R-2", :failed)) fails e and e.message.contains("retested first")

    grade_with(ann, "AC-03", "R-2", :passed, model: "Switch")
    ann.send(releasing(ann, "R-2", :passed))
  })
}

test "a released return's retest names its use too, as do a loan and a place" {
  play(() => {
    lee = lead_with_accessories()
    grade_with(lee, "AC-01", "R-1", :failed, model: "Switch")
    lee.send(releasing(lee, "R-1", :failed))
    lee.send(checking(lee, "AC-01", :faulty))
    for number in ["R-2", "R-3"] {
      _ = lee.send(Server.lending.borrow("AC-02", number, "Switch", 1))
    }

    tab = lee.open_tab("/")
    lines = words_in(tab, ".line p")
    expect lines[..2].all(it => it.starts_with("AC-02 accessory (Controller) "))
    expect lines[2].ends_with("It was released. Fetch it back. Test it with another Switch dock.")
    tab.visit("/retests")
    expect column_of(tab, 6) == ["To retest with another Switch dock. Fetch it back"]
  })
}
