// The catalog, and searching it for a model.
import test_tabs { css, role }
import server/scenarios { anonymous }
import ./account { joined }
import ./floor { checking, column_of, lead_with_stock }
import ./main { play }
import ./rows { Details }
import ./stock { NewPart }

with scenarios, test_tabs

test "the catalog starts empty, and a visitor can't read it" {
  play(() => {
    expect joined("ann").open_tab("/").is_visible("There are no parts yet.")
    expect anonymous().send(Server.catalog.list()) fails e and e.kind is :signed_out
  })
}

test "typing a model lists just the parts that fit it" {
  play(() => {
    tab = lead_with_stock().open_tab("/")
    expect tab.is_visible("19 known-good parts")

    tab.type("Model", "v11")
    expect column_of(tab, 1) == ["BA-01", "CH-01", "CH-02"]
    expect column_of(tab, 2) == ["Battery", "Charger", "Charger"]
    expect tab.is_visible("3 known-good parts for Dyson V11")

    tab.type("Model", "v1")
    expect tab.texts(role(:option)) == ["Dyson V10", "Dyson V11", "Dyson V15"]
    tab.click(role(:option, "Dyson V10"))
    expect column_of(tab, 1) == ["CH-01", "CH-02"]

    tab.type("Model", "re-02")
    expect column_of(tab, 1) == ["RE-02"]

    tab.type("Model", "toaster")
    expect tab.is_visible("No known-good part fits “toaster”.") and tab.count(css(".code")) == 0
  })
}

test "a model whose only part is condemned isn't offered another model's" {
  play(() => {
    lee = lead_with_stock()
    details = Details { name: "Dock", fits: ["Dyson V1"], shelf: "A1" }
    tag = lee.send(Server.stock.add(NewPart { tag: "X-1", details }))
    lee.send(checking(lee, tag, :faulty))
    expect lee.open_tab("/?model=Dyson+V1").is_visible("No known-good part fits “Dyson V1”.")
  })
}

test "a search that matches no model offers those whose names are inside it, to choose from" {
  play(() => {
    tab = lead_with_stock().open_tab("/")
    searches: List<(Text, List<Text>)> = [
      ("Nintendo Switch Lite", ["Switch", "Switch Lite"]),
      ("Roomba", []),
      ("Dyson V11 Absolute", ["Dyson V11"]),
    ]

    for (search, offered) in searches {
      tab.type("Model", search)
      tab.press("enter")
      expect tab.texts(css(".offers button")) == offered and tab.value("Model") == search
      expect tab.count(css("tbody .code")) == 0
    }

    tab.click("Dyson V11")
    expect column_of(tab, 1) == ["BA-01", "CH-01", "CH-02"] and tab.count(css(".offers")) == 0
    for _ in 0..2 { tab.press("enter") }
    expect tab.value("Its model") == "Dyson V11"
    tab.visit("/?model=switch lite")
    expect tab.count(css(".offers")) == 0
  })
}
