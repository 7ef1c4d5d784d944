// Which models a part gains from what a lead does in "Models that it fits".
import test_tabs { BrowserTab, css, role }
import server/scenarios
import ./floor { lead_with_stock, listed, scan }
import ./main { play }

with scenarios, test_tabs

const box = "Models that it fits"

// Enter in the empty box may have saved it already.
fn save(tab: BrowserTab) {
  if tab.count(css("dialog")) > 0 { tab.click("Save") }
}

test "Enter adds the model that was typed, and not a longer one that's suggested" {
  play(() => {
    lee = lead_with_stock()
    tab = lee.open_tab("/parts")
    tab.click("Add a part")
    tab.type(role(:field, "Tag"), "BA-06")
    tab.type(css("dialog select"), "Battery")
    tab.type(box, "Canon EOS R5")
    tab.press("enter")
    tab.type("Description", "Canon LP-E6NH")
    tab.type("Shelf", "B2")
    tab.click("Add to the catalog")
    expect listed(lee, "BA-06").details.fits == ["Canon EOS R5"]
  })
}

test "Enter after a comma adds nothing more" {
  play(() => {
    lee = lead_with_stock()
    tab = lee.open_tab("/parts")
    tab.click("Edit CH-03")
    tab.type(box, "Dyson V6,")
    tab.press("enter")
    save(tab)
    expect listed(lee, "CH-03").details.fits == ["Dyson V7", "Dyson V8", "Dyson V6"]
  })
}

test "a suggestion that she goes to with the arrow keys is added in place of what she typed" {
  play(() => {
    lee = lead_with_stock()
    tab = lee.open_tab("/parts")
    tab.click("Edit CH-04")
    tab.type(box, "Switch L")
    expect tab.texts(css("[role=option]"))[0] == "Switch Lite"
    for key in ["down", "enter"] { tab.press(key) }
    save(tab)
    expect listed(lee, "CH-04").details.fits[3..] == ["Switch Lite"]
  })
}
