import tasks
import server/scenarios { TestClient, kill, move_clock, start }
import ./account { joined }
import ./bench
import ./catalog
import ./floor {
  all_returns, any_head_start, borrowing, carrying_on, checking, grade_with, handing_back,
  lead_with_stock, listed, on_bench, put_on_rack, refit, releasing, verdicts_of, waiting_for,
}
import ./main { play }
import ./rack
import ./returns

with scenarios

// Everything that a refusal could have changed.
fn all_that_shows(viewer: TestClient) -> (catalog.Listing, List<returns.Summary>, bench.Workbench) {
  (listed(viewer, "CH-01"), viewer.send(Server.returns.list("")), viewer.send(Server.bench.mine()))
}

test "the verdict goes on the return just tested, and the part to the next, at the same bench" {
  play(() => {
    (lee, ann) = (lead_with_stock(), joined("Ann"))
    _ = ann.send(borrowing("CH-01", "R-1", bench: 4))
    _ = ann.send(borrowing("BA-01", "R-0", bench: 7))
    expect ann.send(carrying_on(ann, "CH-01", :failed, " r-2 ", note: "No light")) is :lent
    expect verdicts_of(lee, "R-1") == ["failed CH-01 No light"] and verdicts_of(lee, "R-2") == []
    loan = listed(lee, "CH-01").loan else panic("she keeps it")
    expect (loan.return_number, loan.grader, loan.bench) == ("R-2", "Ann", 4)
    next = lee.send(Server.returns.story("R-2")).summary
    expect next.grader == "Ann" and next.job.model == "Dyson V11"
  })
}

test "a next return that can't have the part is refused at its box, and nothing changes" {
  play(() => {
    (lee, ann, bo) = (lead_with_stock(), joined("Ann"), joined("Bo"))
    grade_with(bo, "CH-02", "BOS", :passed)
    grade_with(ann, "CH-02", "V10", :passed, model: "Dyson V10")
    for number in ["GONE", "SCRAP"] { put_on_rack(ann, number, ["CH-02"]) }
    lee.send(checking(lee, "CH-02", :good))
    lee.send(Server.rack.scrap(["SCRAP"]))
    _ = ann.send(borrowing("CH-01", "R-1"))
    before = all_that_shows(ann)
    for (next, reason) in [
      (" r-1", "R-1 is the return that you've just tested."),
      ("bos", "Bo is grading BOS. If it's yours now, ask a lead to move it."),
      ("GONE", "GONE has been released. To test it again, reopen it under Returns."),
      ("SCRAP", "SCRAP has been scrapped, which is final."),
      ("V10", "V10 is recorded as Dyson V10, not Dyson V11. Check its number."),
    ] {
      expect ann.send(carrying_on(ann, "CH-01", :failed, next)) fails e
        and e.message == reason
        and e.field == "next"
      expect all_that_shows(ann) == before
    }
  })
}

type Hitch = condemned | misfit | not_hers

test "if the verdict is refused, no next return is made" {
  play(() => {
    (lee, ann) = (lead_with_stock(), joined("Ann"))
    _ = ann.send(borrowing("CH-01", "R-1"))
    hitch = each(Hitch.all)
    if hitch is :condemned { lee.send(checking(lee, "CH-01", :faulty)) }
    if hitch is :misfit { refit(lee, "CH-01", ["Dyson V10"]) }
    reason = match hitch {
      :condemned => "CH-01 has been found faulty. Test with another part."
      :misfit => "CH-01 no longer fits the Dyson V11. Test with another part."
      :not_hers => "Only the grader who borrowed CH-01 can record a verdict with it."
    }

    (before, caller) = (all_that_shows(ann), if hitch is :not_hers { lee } else { ann })
    expect caller.send(carrying_on(caller, "CH-01", :passed, "R-2")) fails e
      and e.message == reason
      and e.field is none
    expect all_that_shows(ann) == before
  })
}

test "a verdict from a screen that's behind doesn't land on the next return" {
  play(() => {
    ann = lead_with_stock()
    _ = ann.send(borrowing("CH-01", "R-1"))
    (late, late_too) =
      (carrying_on(ann, "CH-01", :failed, "R-3"), handing_back(ann, "CH-01", :failed))
    _ = ann.send(carrying_on(ann, "CH-01", :passed, "R-2"))
    before = all_that_shows(ann)
    expect ann.send(late) fails e and e.message.starts_with("That loan has already ended")
    expect ann.send(late_too) fails e and e.message.starts_with("That loan has already ended")
    expect all_that_shows(ann) == before and verdicts_of(ann, "R-2") == []
  })
}

test "the same request again, after a crash, gets the same answer and records nothing more" {
  play(() => {
    (lee, ann) = (lead_with_stock(), joined("Ann"))
    _ = ann.send(borrowing("CH-01", "R-15"))
    (request, retrying) =
      (carrying_on(ann, "CH-01", :failed, "R-16"), ann.with_header("idempotency-key", "k1"))
    expect retrying.send(request) is :lent
    kill()
    start([])
    expect retrying.send(request) is :lent
    expect verdicts_of(lee, "R-15") == ["failed CH-01"] and verdicts_of(lee, "R-16") == []
    expect listed(lee, "CH-01").loan?.return_number == "R-16"
  })
}

test "a return of the same model may be spelled another way" {
  play(() => {
    ann = lead_with_stock()
    refit(ann, "CH-02", ["dyson v-11"])
    grade_with(ann, "CH-02", "R-2", :passed)
    _ = ann.send(borrowing("CH-01", "R-1"))
    expect ann.send(carrying_on(ann, "CH-01", :passed, "R-2")) is :lent
  })
}

test "the next return takes its turn in the part's queue" {
  play(() => {
    (lee, ann, bo) = (lead_with_stock(), joined("Ann"), joined("Bo"))
    for number in ["R-1", "R-2"] { _ = ann.send(borrowing("CH-01", number)) }
    _ = bo.send(borrowing("CH-01", "R-3"))
    _ = ann.send(borrowing("CH-01", "R-4"))
    (next, placing, lent_to, waiting): (Text, Placing, Text?, Text) = each(
      ("R-2", :lent, "R-2", "R-3 R-4"),
      ("R-4", :queued(3), none, "R-2 R-3 R-4"),
      ("R-5", :queued(4), none, "R-2 R-3 R-4 R-5"),
    )

    expect ann.send(carrying_on(ann, "CH-01", :passed, next)) == placing
    expect listed(lee, "CH-01").loan?.return_number == lent_to
    expect waiting_for(lee, "CH-01").join(" ") == waiting
    expect verdicts_of(lee, "R-1") == ["passed CH-01"] and verdicts_of(lee, next) == []
  })
}

test "the next return comes first on the bench, whatever its number, and even if it has to wait" {
  play(() => {
    (_, ann, bo) = (lead_with_stock(), joined("Ann"), joined("Bo"))
    grade_with(ann, "CH-02", "R-9", :passed)

    // The server's time then stands still, so everything below happens at the same moment.
    if each(false, true) { move_clock(-30s) }
    for tag in ["BA-01", "CH-01"] { _ = ann.send(borrowing(tag, "R-5")) }
    if each(false, true) { _ = bo.send(borrowing("CH-01", "R-0")) }
    next = each("R-1", "R-6", "R-9")
    _ = ann.send(carrying_on(ann, "CH-01", :passed, next))
    expect on_bench(ann)[..2] == [Text(next), "R-5"]
  })
}

test "when two screens go on from one loan as Bo asks for the part, there's one verdict and one loan" {
  play(() => {
    (lee, ann, bo) = (lead_with_stock(), joined("Ann"), joined("Bo"))
    _ = ann.send(borrowing("CH-01", "R-1"))
    requests = [
      carrying_on(ann, "CH-01", :passed, "R-2"),
      carrying_on(ann, "CH-01", :passed, "R-3"),
      borrowing("CH-01", "R-4"),
    ]

    head_start = any_head_start(3)
    simulate(only: [], () => {
      placings = tasks.map_index(3, i => {
        head_start.hold_back(i)
        some((if i < 2 { ann } else { bo }).send(requests[i])) catch e {
          expect e.message.starts_with("That loan has already ended")
          none
        }
      })

      expect placings[..2].count(it => it is none) == 1 and placings[2] == some(:queued(1))
      (next, placing) = if placings[0] is none {
        ("R-3", placings[1])
      } else {
        ("R-2", placings[0])
      }

      expect verdicts_of(lee, "R-1") == ["passed CH-01"] and verdicts_of(lee, next) == []
      expect all_returns(lee) == ["R-1", next, "R-4"]
      (lent_to, waiting) = (listed(lee, "CH-01").loan?.return_number, waiting_for(lee, "CH-01"))
      if placing == some(:lent) {
        expect lent_to == next and waiting == ["R-4"]
      } else {
        expect placing == some(:queued(2)) and lent_to is none and waiting == ["R-4", next]
      }
    })
  })
}
