// Taking a model off a part, and what becomes of that model's fails with it.
import test_tabs { BrowserTab, css }
import server/scenarios { TestClient }
import ./account { joined }
import ./floor { checking, grade_with, lead_with_stock, listed, releasing, words_in }
import ./main { play }
import ./recalls

with scenarios, test_tabs

// Of these verdicts with CH-05, R-4's and R-5's are fails of a Switch Lite.
fn after_lite_fails() -> (TestClient, TestClient) {
  (lee, ann) = (lead_with_stock(), joined("Ann"))
  grade_with(ann, "CH-05", "R-4", :failed, model: "Switch Lite")
  ann.send(releasing(ann, "R-4", :failed))
  lee.send(checking(lee, "CH-05", :good))
  grade_with(ann, "CH-05", "R-5", :failed, model: "Switch Lite")
  grade_with(ann, "CH-05", "R-6", :passed, model: "Switch Lite")
  grade_with(ann, "CH-05", "R-7", :failed, model: "Switch")
  (lee, ann)
}

// The edit isn't saved yet.
fn taking_lite_off(lead: TestClient) -> BrowserTab {
  tab = lead.open_tab("/parts/CH-05")
  tab.click("Edit CH-05")
  tab.focus("Models that it fits")
  for key in ["left", "left", "delete"] { tab.press(key) }
  tab
}

fn retests_of(viewer: TestClient) -> List<Text> {
  viewer.send(Server.recalls.list()).map(it => "{it.suspect.number} {it.stage.name}")
}

test "a lead who takes a model off is shown its fails, and sends them back" {
  play(() => {
    (lee, _) = after_lite_fails()
    tab = taking_lite_off(lee)
    tab.click("Save")
    expect listed(lee, "CH-05").details.fits.has("Switch Lite")  // She has to choose first.
    expect words_in(tab, ".suspects li") == ["R-4 Switch Lite Released Ann", "R-5 Switch Lite Ann"]

    tab.click("Send them back")
    tab.click("Save")
    part = listed(lee, "CH-05")
    expect part.details.fits == ["Switch", "Switch OLED"] and part.standing.condition is :good
    expect retests_of(lee) == ["R-4 open", "R-5 open"] and tab.count(css("dialog")) == 0
  })
}
