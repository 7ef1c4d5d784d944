import test_tabs { BrowserTab, css }
import server/scenarios { wait }
import ./account { joined }
import ./floor {
  answer_to, borrowing, checking, grade_with, handing_back, lead_with_stock, put_on_rack, releasing,
  scan, words_in,
}
import ./main { play }
import ./rack
import ./release

with scenarios, test_tabs

fn rack_in(tab: BrowserTab) -> List<Text> { words_in(tab, ".rack tbody tr") }
fn parts_in(tab: BrowserTab) -> List<Text> { words_in(tab, ".to-check tbody tr") }

test "everyone sees the rack, with the longest there first, and where the parts to check are" {
  play(() => {
    (lee, ann) = (lead_with_stock(), joined("Ann"))
    tab = ann.open_tab("/returns")
    for key in ["g", "s"] { tab.press(key) }
    expect tab.is_visible("The rack is empty.") and tab.is_visible("No return waits on a part.")

    for number in ["R-1", "R-3"] { put_on_rack(ann, number, ["CH-01"]) }
    lee.send(checking(lee, "CH-01", :good))
    wait(24h)
    put_on_rack(lee, "R-2", ["CH-02", "BA-01"])
    ann.send(Server.release.reopen("R-1"))
    ann.send(releasing(ann, "R-1", :failed))
    grade_with(ann, "CH-02", "R-4", :failed)
    _ = ann.send(borrowing("CH-02", "R-5", bench: 4))
    tab.reload()
    expect rack_in(tab) == [
      "R-3 Dyson V11 Ann Mar 1, 2027 Cleared",
      "R-2 Dyson V11 Lee Mar 2, 2027 Quarantined BA-01, CH-02",
      "R-1 Dyson V11 Ann Mar 2, 2027 Cleared",
    ]

    expect parts_in(tab) == ["BA-01 Shelf B1 1", "CH-02 Bench 4 Ann · R-5 1"]
  })
}

test "a lead works through the parts to check, and is told how many returns each check clears" {
  play(() => {
    (lee, ann) = (lead_with_stock(), joined("Ann"))
    put_on_rack(ann, "R-4", ["CH-01", "CH-02", "BA-01"])
    put_on_rack(ann, "R-5", ["CH-02", "CH-02"])
    put_on_rack(ann, "R-6", ["CH-02"])
    grade_with(ann, "CH-02", "R-7", :failed)  // It isn't on the rack.
    tab = lee.open_tab("/scrap")
    expect parts_in(tab)
      == ["CH-02 Shelf A1 3 Check", "BA-01 Shelf B1 1 Check", "CH-01 Shelf A1 1 Check"]

    for (tag, cleared, so_far) in [
      ("CH-02", "2 returns", 2), ("BA-01", "0 returns", 2), ("CH-01", "1 return", 3),
    ] {
      for target in ["Check {tag}", "Works"] { tab.click(target) }
      expect words_in(tab, ".stakes") == ["A good check clears {cleared} on the scrap rack."]
      tab.click("Record the check")
      expect tab.count(css(".rack .badge.success")) == so_far
    }

    expect tab.is_visible("No return waits on a part.") and tab.count(css("dialog")) == 0
  })
}

test "wherever a part is checked, the dialog says how many returns retiring it leaves quarantined" {
  play(() => {
    (lee, ann) = (lead_with_stock(), joined("Ann"))
    put_on_rack(ann, "R-6", ["CH-01"])
    lee.send(checking(lee, "CH-01", :good))
    put_on_rack(ann, "R-7", ["CH-01", "BA-01"])
    tab = lee.open_tab(each("/scrap", "/parts", "/parts/CH-01"))
    tab.click("Check CH-01")
    expect words_in(tab, ".stakes") == [
      "A good check clears 0 returns on the scrap rack. If it's retired, 1 return stays quarantined.",
    ]

    tab.click("Lost or not needed")
    expect words_in(tab, ".stakes") == ["If it's retired, 1 return stays quarantined."]
    tab.click("Retire")
    tab.visit("/scrap")
    expect parts_in(tab) == ["BA-01 Shelf B1 1 Check", "CH-01 Out of use 1 Check"]
  })
}

test "a scan says whether that return may be scrapped, and if not, why" {
  play(() => {
    (lee, ann) = (lead_with_stock(), joined("Ann"))
    put_on_rack(ann, "R-1", ["CH-01"])
    grade_with(ann, "CH-01", "R-2", :passed)
    ann.send(releasing(ann, "R-2", :passed))
    _ = ann.send(borrowing("CH-01", "R-3"))
    ann.send(handing_back(ann, "CH-01", none))
    ann.send(releasing(ann, "R-3", :untested))
    grade_with(ann, "CH-01", "R-4", :failed)
    put_on_rack(ann, "R-5", ["CH-02"])
    lee.send(checking(lee, "CH-02", :faulty))

    tab = ann.open_tab("/scrap")
    expect ["r-1", "R-2", "R-3", "R-4", "R-5", "R-99"].map(number => answer_to(tab, number)) == [
      "Don't scrap R-1. It's quarantined, and waits on CH-01.",
      "Don't scrap R-2. It passed.",
      "Don't scrap R-3. It has no verdict.",
      "Don't scrap R-4. It failed, but hasn't been released.",
      "Don't scrap R-5. It has been sent back for a retest.",
      "Don't scrap R-99. There's no such return.",
    ]

    lee.send(checking(lee, "CH-01", :good))
    tab.focus("R-1")  // A scan is answered wherever the focus is.
    expect answer_to(tab, "r-1") == "R-1 may be scrapped. It's on the rack and cleared."
    lee.send(Server.rack.scrap(["R-1"]))
    expect answer_to(tab, "r-1") == "R-1 has already been scrapped."
  })
}

test "an answer isn't left standing once it's untrue, or given again without the server" {
  play(() => {
    lee = lead_with_stock()
    put_on_rack(lee, "R-1", ["CH-01"])
    lee.send(checking(lee, "CH-01", :good))
    tab = lee.open_tab("/scrap")
    expect answer_to(tab, "R-1").starts_with("R-1 may be scrapped.")
    is_offline = each(false, true)
    if is_offline { tab.set_network(:offline) }
    lee.send(Server.release.reopen("R-1"))
    wait(15s)
    if is_offline { scan(tab, "R-1") }
    expect words_in(tab, ".answer") == [
      if is_offline {
        "Looking up R-1…"
      } else {
        "Don't scrap R-1. It failed, but hasn't been released."
      },
    ]
  })
}

test "only the answer that a return may be scrapped is green" {
  play(() => {
    (lee, ann) = (lead_with_stock(), joined("Ann"))
    put_on_rack(ann, "K-1", ["CH-01"])
    put_on_rack(ann, "K-2", ["CH-02"])
    lee.send(checking(lee, "CH-02", :good))
    tab = ann.open_tab("/scrap")
    for (number, green, red) in [("K-2", 1, 0), ("K-1", 0, 1), ("K-9", 0, 1)] {
      expect answer_to(tab, number).contains(number)
      expect tab.count(css(".answer .success")) == green
        and tab.count(css(".answer .danger")) == red
    }
  })
}
