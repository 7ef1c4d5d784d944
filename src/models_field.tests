// Which models a part gains from what a lead does in "Models that it fits".
import test_tabs { BrowserTab, css, role }
import server/scenarios
import ./floor { lead_with_stock, listed, refit }
import ./main { play }

with scenarios, test_tabs

const box = "Models that it fits"

// Enter in the empty box may have saved it already.
fn save(tab: BrowserTab) {
  if tab.count(css("dialog")) > 0 { tab.click("Save") }
}

test "Enter adds the model that was typed, and not a longer one that's suggested" {
  play(() => {
    lee = lead_with_stock()
    tab = lee.open_tab("/parts")
    tab.click("Add a part")
    tab.type(role(:field, "Tag"), "BA-06")
    tab.type(css("dialog select"), "Battery")
    tab.type(box, "Canon EOS R5")
    tab.press("enter")
    tab.type("Description", "Canon LP-E6NH")
    tab.type("Shelf", "B2")
    tab.click("Add to the catalog")
    expect listed(lee, "BA-06").details.fits == ["Canon EOS R5"]
  })
}

test "Enter after a comma adds nothing more" {
  play(() => {
    lee = lead_with_stock()
    tab = lee.open_tab("/parts")
    tab.click("Edit CH-03")
    tab.type(box, "Dyson V6,")
    tab.press("enter")
    save(tab)
    expect listed(lee, "CH-03").details.fits == ["Dyson V7", "Dyson V8", "Dyson V6"]
  })
}

test "a suggestion that she goes to with the arrow keys is added in place of what she typed" {
  play(() => {
    lee = lead_with_stock()
    tab = lee.open_tab("/parts")
    tab.click("Edit CH-04")
    tab.type(box, "Switch L")
    tab.press("down")
    expect tab.texts(css("[role=option][aria-selected=true]")) == ["Switch Lite"]
    tab.press("enter")
    save(tab)
    expect listed(lee, "CH-04").details.fits[3..] == ["Switch Lite"]
  })
}

test "Enter keeps a model that's being corrected, and takes the catalog's spelling of a new one" {
  play(() => {
    lee = lead_with_stock()
    refit(lee, "CH-08", ["Canon EOS R5", "Dyson V1x"])
    tab = lee.open_tab("/parts/CH-08")
    for target in ["Edit CH-08", box] { tab.click(target) }
    tab.press("backspace")
    expect tab.value(box) == "Dyson V1x"
    tab.type(box, "Dyson V1")
    tab.press("enter")
    tab.click(css(".chip :first-child", text: "Canon EOS R5"))
    expect tab.value(box) == "Canon EOS R5"
    tab.press("enter")
    tab.type(box, "steam deck")
    tab.press("enter")
    save(tab)
    expect listed(lee, "CH-08").details.fits == ["Canon EOS R5", "Dyson V1", "Steam Deck"]
  })
}

// What she does before or while she types. Only the last two choose a suggestion.
type Detour = straight | hover | arrow_first | arrow_and_enter | click

test "however a model is typed and ended, a part gains just that and what she chose" {
  set_time_limit(3m)
  play(() => {
    lee = lead_with_stock()
    (tab, detour) = (lee.open_tab("/parts/CH-08"), each(Detour.all))
    ending = each("enter", ", enter", "tab")
    for typed in ["", "Dyson V1", "Switch", "Dyson V10", "Roomba"] {
      refit(lee, "CH-08", ["Switch"])
      tab.reload()
      for target in ["Edit CH-08", box] { tab.click(target) }
      var expected: List<Text> = ["Switch"]
      if detour is :arrow_and_enter | :click {
        tab.type(box, "Steam")
        expected.push("Steam Deck")
      }

      match detour {
        :straight | :hover => {}
        :arrow_first => if typed != "" { tab.press("up") }
        :arrow_and_enter => for key in ["up", "enter"] { tab.press(key) }
        :click => tab.click(role(:option, "Steam Deck"))
      }

      for c in typed.chars {
        tab.press(if c == ' ' { "space" } else { "{c}" })
      }

      last = css("[role=option]:last-child")
      if detour is :hover and tab.is_visible(last) { tab.hover(last) }

      for key in ending.words() { tab.press(key) }
      save(tab)
      if typed != "" and typed != "Switch" { expected.push(typed) }
      expect listed(lee, "CH-08").details.fits.map(it => Text(it)) == expected
    }
  })
}
