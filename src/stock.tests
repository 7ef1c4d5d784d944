import test_tabs { css, role }
import server/scenarios
import ./account { joined }
import ./floor { column_of, lead_with_stock, listed, words_in }
import ./main { play }
import ./people { invited }

with scenarios

fn new_part(tag: Str) -> NewPart {
  NewPart { tag, details: Details { name: "Charger", fits: ["V11"], shelf: "A1" } }
}

test "a lead adds a part, and then edits it" with test_tabs {
  play(() => {
    lee = invited("Lee", :lead).0
    tab = lee.open_tab("/parts")
    tab.click("Add a part")
    tab.type("Tag", " ba-7 ")
    tab.type("Kind", "Battery")
    tab.type("Description", "Ryobi 18 V")
    tab.type("Shelf", "B4")
    tab.click("Add to the catalog")
    expect tab.has_text(css("dialog"), "List from 1 to 100 models")

    tab.paste("Models that it fits", "Ryobi P208, ryobi p-208, Ryobi P235,")
    tab.click("Add to the catalog")
    expect column_of(tab, 1) == ["BA-7"] and column_of(tab, 2) == ["Battery"]
    expect listed(lee, "BA-7").details.fits == ["Ryobi P208", "Ryobi P235"]

    tab.click("Edit BA-7")
    tab.type("Shelf", "B5")
    tab.type("Days between checks", "30")
    tab.click("Save")
    expect column_of(tab, 4) == ["Shelf B5"] and column_of(tab, 6) == ["Mar 31"]
  })
}

test "a lead names an accessory's use, and is offered those of its kind" with test_tabs {
  play(() => {
    lee = lead_with_stock()
    _ = lee.send(Server.stock.add(NewPart {
      ..new_part("AC-02"),
      kind: :accessory,
      use: "switch-dock",
    }))

    tab = lee.open_tab("/parts")
    tab.click("Add a part")
    expect not tab.is_visible("Use")
    tab.type(role(:field, "Tag"), "AC-03")
    tab.type(css("dialog select"), "Accessory")
    tab.type("Description", "OLED dock")
    tab.type("Shelf", "D2")
    tab.paste("Models that it fits", "Switch,")
    tab.click("Add to the catalog")
    expect tab.is_visible("Name its use in up to 80 characters.")

    tab.press_in("Use", "down")
    expect tab.texts(css("[role=option]")) == ["Switch dock"]
    tab.click(role(:option, "Switch dock"))
    tab.click("Add to the catalog")
    tab.visit("/?model=Switch")
    expect words_in(tab, ".kind") == ["Accessory Switch dock", "Accessory Switch dock", "Charger"]
  })
}

test "a cable or an accessory needs a use, and no other part has one" {
  part = NewPart { ..new_part("X-1"), kind: each(Kind.all) }
  blank = NewPart { ..part, use: each(none, Use.of("-"), Use.of("\u{200b}")) }
  named = NewPart { ..part, use: " Dock " }
  if part.kind is :cable | :accessory {
    expect use_of(blank) fails e and e.field == "use"
    expect use_of(named) == "Dock"
  } else {
    expect use_of(blank) is none and use_of(named) is none
  }

  expect Use.of("é".repeat(80)) is not none and Use.of(each(" ", "x".repeat(81))) is none
}

test "the sample stock goes only into an empty catalog" with test_tabs {
  play(() => {
    lee = invited("Lee", :lead).0
    tab = lee.open_tab("/parts")
    tab.click("Load sample stock")
    expect column_of(tab, 1).size == 19
    expect lee.send(Server.stock.load_samples()) fails e and e.message.contains("already has parts")
  })
}

test "a tag is used once, however it's typed" {
  play(() => {
    expect lead_with_stock().send(Server.stock.add(new_part("ch-01 "))) fails e
      and e.message == "Another part has the tag CH-01."
  })
}

test "an edit from a screen that's behind doesn't undo another lead's" {
  play(() => {
    lee = lead_with_stock()
    seen = listed(lee, "CH-01").details
    _ = lee.send(Server.stock.update("CH-01", Edit.of(seen, Details { ..seen, shelf: "Z9" })))
    expect lee.send(Server.stock.update("CH-01", Edit.of(seen, Details {
      ..seen,
      name: "Plug",
    }))) fails _

    expect listed(lee, "CH-01").details == Details { ..seen, shelf: "Z9" }
  })
}

test "a grader isn't offered a change to the catalog, and can't make one" with test_tabs {
  play(() => {
    ann = joined("Ann")
    expect ann.send(Server.stock.load_samples()) fails e and e.kind is :forbidden
    seen = listed(lead_with_stock(), "CH-01").details
    expect not ann.open_tab("/parts").is_visible("Add a part")
    expect ann.send(Server.stock.add(new_part("CH-99"))) fails e
      and e.message == "Only a lead can add a part."
    expect ann.send(Server.stock.update("CH-01", Edit.of(seen, seen))) fails e
      and e.kind is :forbidden
  })
}
