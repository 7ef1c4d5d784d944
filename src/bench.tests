// Working at the bench from the keyboard. The search is in catalog.tests, Borrow is in
// borrow_dialog.tests, and F9 is in release_key.tests.
import test_tabs
import server/scenarios
import ./floor { borrowing, lead_with_stock, words_in }
import ./main { play }

with scenarios, test_tabs

test "a return is tested and released from the keyboard" {
  play(() => {
    lee = lead_with_stock()
    _ = lee.send(borrowing("BA-01", "R-0"))
    tab = lee.open_tab("/")
    tab.type("Model", "dyson v11")
    for key in ["enter", "j", "j", "j", "k"] { tab.press(key) }
    expect tab.is_focused("Borrow CH-01")
    tab.press("enter")
    tab.type("Return number", "R-1")
    for key in ["enter", "f4", "enter"] { tab.press(key) }
    expect words_in(tab, ".job header") == ["R-1 Dyson V11 Failed", "R-0 Dyson V11 No verdict"]

    for key in ["f9", "enter", "f2", "enter", "/"] { tab.press(key) }
    expect words_in(tab, ".job header") == ["R-0 Dyson V11 Passed"]
    expect tab.is_focused("Model") and tab.value("Model") == ""
  })
}

test "the keys go between screens, and list themselves" {
  play(() => {
    tab = lead_with_stock().open_tab("/")
    for key in ["enter", "g", "c"] { tab.press(key) }
    expect tab.address() == "/parts"
    for key in ["g", "t", "?"] { tab.press(key) }
    expect tab.address() == "/retests" and tab.is_visible("Start a new search")
  })
}
