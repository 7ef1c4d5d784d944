// The example in README.md, step by step.
import test_tabs { open_tab }
import server/scenarios
import ./account { sign_in_by_form }
import ./floor { answer_to, scan, words_in }
import ./main { play }

test "the README's example runs as it's shown" with scenarios, test_tabs {
  play(() => {
    tab = open_tab("/")
    sign_in_by_form(tab, "admin", "a-password")
    tab.click("Load sample stock")

    tab.type("Model", "Dyson V11")
    tab.click("Borrow CH-01")
    for number in ["R-1", "1"] { scan(tab, number) }
    expect tab.is_visible("CH-01 is yours for R-1.")

    for key in ["f4", "enter", "f9", "enter"] { tab.press(key) }
    expect tab.is_visible("R-1 is released. Put it on the scrap rack.")

    tab.click("Scrap")
    expect answer_to(tab, "R-1") == "Don't scrap R-1. It's quarantined, and waits on CH-01."

    for target in ["Check CH-01", "Faulty", "Condemn", "Bench"] { tab.click(target) }
    expect tab.is_visible("1 return has been sent back to you for a retest.")

    for target in ["Find a charger for R-1", "Borrow CH-02"] { tab.click(target) }
    for key in ["enter", "f2", "enter"] { tab.press(key) }

    tab.click("R-1")
    expect words_in(tab, "h1") == ["R-1 Passed"]
    expect words_in(tab, ".what")[0].starts_with("Failed with charger CH-01 Superseded")
  })
}
