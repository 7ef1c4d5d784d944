import calls { Edit }
import test_tabs
import server/scenarios { TestClient, becomes_true, kill, move_clock, start, wait }
import ./account { joined }
import ./bench
import ./floor {
  borrowing, grade_with, handing_back, checking, lead_with_stock, listed, refit, words_in,
}
import ./main { play }
import ./rows { Details }
import ./stock

with scenarios

fn outcomes(grader: TestClient) -> List<Outcome> {
  grader.send(Server.bench.mine()).jobs.sorted_by(job => copy job.number).map(job => job.outcome)
}

test "a part that's handed back is held for the first in its queue" with test_tabs {
  play(() => {
    (lee, ann, bo, cy) = (lead_with_stock(), joined("Ann"), joined("Bo"), joined("Cy"))
    _ = ann.send(borrowing("CH-01", "R-1"))
    _ = bo.send(borrowing("CH-01", "R-2", bench: 6))
    (anns_tab, bos_tab) = (ann.open_tab("/?model=v11"), bo.open_tab("/"))
    anns_tab.click("Fail with CH-01")
    expect anns_tab.is_visible("R-1 failed with CH-01")
    anns_tab.click("Record and hand back")
    expect words_in(anns_tab, ".job header") == ["R-1 Dyson V11 Failed"]
    expect words_in(anns_tab, ".where")[1] == "Shelf A1 Held for Bo"

    expect cy.send(borrowing("CH-01", "R-3")) == :queued(2)
    expect cy.send(borrowing("CH-01", "R-3")) == :queued(2)
    expect becomes_true(15s, () => bos_tab.is_visible("Your turn, on shelf A1"))
    expect bos_tab.is_visible("Pick up CH-01")
    bos_tab.click("Pick up CH-01 for R-2")
    part = listed(lee, "CH-01")
    expect part.loan?.bench == 6 and part.queue.map(place => place.grader) == ["Cy"]

    bos_tab.click("Hand back CH-01 with no verdict")
    bos_tab.click("Hand back")
    expect words_in(bos_tab, ".job .badge") == ["No verdict"]
  })
}

test "the newest verdict with each kind of part is the one that counts" {
  play(() => {
    ann = lead_with_stock()
    grade_with(ann, "CH-01", "R-1", :failed)
    grade_with(ann, "BA-01", "R-1", :passed)
    expect outcomes(ann) == [:failed]
    grade_with(ann, "CH-02", "R-1", :passed)
    expect outcomes(ann) == [:passed]
    grade_with(ann, "BA-01", "R-1", :failed)
    expect outcomes(ann) == [:failed]
  })
}

test "the newest verdict still counts when the clock has been put back" {
  play(() => {
    ann = lead_with_stock()
    grade_with(ann, "CH-01", "R-1", :passed)
    move_clock(-1h)
    if each(false, true) {
      kill()
      start([])
    }

    grade_with(ann, "CH-02", "R-1", :failed)
    expect outcomes(ann) == [:failed]
  })
}

test "nobody records another's verdict, though a lead can take the part back" {
  play(() => {
    (lee, ann, bo) = (lead_with_stock(), joined("Ann"), joined("Bo"))
    _ = ann.send(borrowing("CH-01", "R-1"))
    for other in [copy lee, copy bo] {
      expect other.send(handing_back(other, "CH-01", :passed)) fails e
        and e.message == "Only the grader who borrowed CH-01 can record a verdict with it."
    }

    expect bo.send(handing_back(bo, "CH-01", none)) fails e and e.kind is :forbidden
    lee.send(handing_back(lee, "CH-01", none))
    expect listed(lee, "CH-01").loan is none and outcomes(ann) == [:untested]
  })
}

test "a verdict from a screen that's behind doesn't land on the next loan" {
  play(() => {
    ann = lead_with_stock()
    _ = ann.send(borrowing("CH-01", "R-1"))
    late = handing_back(ann, "CH-01", :failed)
    ann.send(handing_back(ann, "CH-01", :passed))
    _ = ann.send(borrowing("CH-01", "R-2"))
    expect ann.send(late) fails e and e.message.starts_with("That loan has already ended")
    expect outcomes(ann) == [:passed, :untested]
  })
}

test "a part that no longer fits gives no verdict, and ends no retest" with test_tabs {
  play(() => {
    (lee, ann) = (lead_with_stock(), joined("Ann"))
    grade_with(ann, "CH-02", "R-1", :failed)
    lee.send(checking(lee, "CH-02", :faulty))
    _ = ann.send(borrowing("CH-01", "R-1"))
    refit(lee, "CH-01", ["Dyson V10"])
    expect ann.send(handing_back(ann, "CH-01", each(:failed, :passed))) fails e
      and e.message == "CH-01 no longer fits the Dyson V11. Test with another part."

    tab = ann.open_tab("/")
    expect tab.is_visible("No longer fits. Hand it back.") and not tab.is_visible("Fail with CH-01")
    for key in ["enter", "f4"] { tab.press(key) }
    expect words_in(tab, "dialog").is_empty()
    tab.click("Hand back CH-01 with no verdict")
    tab.click("Hand back")
    expect words_in(tab, ".job header") == ["R-1 Dyson V11 Retest"]
  })
}

test "a part that's condemned while it's being handed back isn't sent to its shelf" with test_tabs {
  play(() => {
    (lee, ann) = (lead_with_stock(), joined("Ann"))
    _ = ann.send(borrowing("CH-01", "R-1"))
    tab = ann.open_tab("/")
    tab.click("Hand back CH-01 with no verdict")
    lee.send(checking(lee, "CH-01", :faulty))
    tab.click("Hand back")
    expect tab.is_visible("Leave CH-01 with a lead.")
  })
}

type Meanwhile = nothing | reshelved | condemned

test "a grader is told where a part belongs now, whether or not her screen had heard"
    with test_tabs {
  play(() => {
    (lee, ann) = (lead_with_stock(), joined("Ann"))
    _ = ann.send(borrowing("CH-01", "R-1"))
    (tab, meanwhile, has_verdict) = (ann.open_tab("/"), each(Meanwhile.all), each(false, true))
    if has_verdict and meanwhile is :condemned { return }  // That's refused.

    tab.click(if has_verdict { "Pass with CH-01" } else { "Hand back CH-01 with no verdict" })
    seen = listed(lee, "CH-01").details
    match meanwhile {
      :nothing => {}
      :reshelved =>
        _ = lee.send(Server.stock.update("CH-01", Edit.of(seen, Details { ..seen, shelf: "Z9" })))
      :condemned => lee.send(checking(lee, "CH-01", :faulty))
    }

    wait(each(0s, 20s))
    tab.click(if has_verdict { "Record and hand back" } else { "Hand back" })
    expect tab.is_visible(match meanwhile {
      :nothing => "Leave CH-01 on shelf A1."
      :reshelved => "Leave CH-01 on shelf Z9."
      :condemned => "Leave CH-01 with a lead."
    })
  })
}
