import server/scenarios { TestClient, kill, start }
import ./account { joined }
import ./bench
import ./floor {
  borrowing, checking, grade_with, handing_back, lead_with_stock, listed, race, releasing,
}
import ./main { play }
import ./retests

with scenarios

fn to_retest(grader: TestClient) -> List<Text> {
  jobs = grader.send(Server.bench.mine()).jobs
  jobs.filter(job => not job.retests.is_empty()).map(job => job.number).sorted()
}

test "condemning a part sends back just the returns that failed with it since its last good check" {
  play(() => {
    (lee, ann, bo) = (lead_with_stock(), joined("Ann"), joined("Bo"))
    grade_with(ann, "CH-01", "BEFORE", :failed)
    lee.send(checking(lee, "CH-01", :good))
    grade_with(ann, "CH-01", "FAILED", :failed)
    grade_with(ann, "CH-01", "PASSED", :passed)
    grade_with(ann, "CH-02", "OTHER-PART", :failed)
    grade_with(bo, "CH-01", "RELEASED", :failed)
    bo.send(releasing(bo, "RELEASED", :failed))
    grade_with(bo, "CH-01", "PASSED-LATER", :failed)
    grade_with(bo, "CH-02", "PASSED-LATER", :passed)
    lee.send(checking(lee, "CH-01", :retired))  // This isn't a good check, so it hides nothing.

    lee.send(checking(lee, "CH-01", :faulty))
    kill()
    start([])
    expect to_retest(ann) == ["FAILED"] and to_retest(bo) == ["PASSED-LATER", "RELEASED"]
    expect lee.send(checking(lee, "CH-01", each(:good, :faulty))) fails e
      and e.message == "CH-01 has already been condemned."
  })
}

test "a return is held until it's retested with the same kind of part" {
  play(() => {
    (lee, ann) = (lead_with_stock(), joined("Ann"))
    for _ in 0..2 { grade_with(ann, "CH-01", "R-1", :failed) }
    lee.send(checking(lee, "CH-01", :faulty))
    grade_with(ann, "BA-01", "R-1", :passed)
    _ = ann.send(borrowing("CH-02", "R-1"))
    ann.send(handing_back(ann, "CH-02", none))
    for person in [copy ann, copy lee] {
      expect person.send(releasing(person, "R-1", :failed)) fails e
        and e.message.contains("retested first")
    }

    grade_with(ann, "CH-02", "R-1", :failed)
    ann.send(releasing(ann, "R-1", :failed))

    // The retest's own part can turn out to be faulty too.
    lee.send(checking(lee, "CH-02", :faulty))
    expect to_retest(ann) == ["R-1"]
  })
}

test "a part that's condemned on loan gives no verdict, and still has to come back" {
  play(() => {
    (lee, ann) = (lead_with_stock(), joined("Ann"))
    _ = ann.send(borrowing("CH-01", "R-1"))
    lee.send(checking(lee, "CH-01", :faulty))
    expect ann.send(handing_back(ann, "CH-01", each(:passed, :failed))) fails e
      and e.message == "CH-01 has been found faulty. Test with another part."
    expect ann.send(releasing(ann, "R-1", :untested)) fails e and e.message.contains("on loan")
    ann.send(handing_back(ann, "CH-01", none))
    expect ann.send(borrowing("CH-01", "R-2")) fails e and e.message.contains("found faulty")
  })
}

test "a fail that races a condemnation is either refused or retested" {
  play(() => {
    (lee, ann) = (lead_with_stock(), joined("Ann"))
    _ = ann.send(borrowing("CH-01", "R-1"))
    (failing, condemning) = (handing_back(ann, "CH-01", :failed), checking(lee, "CH-01", :faulty))
    race(ann, failing, lee, condemning, (is_recorded, _) => {
      if listed(lee, "CH-01").standing.condition is :good {
        lee.send(checking(lee, "CH-01", :faulty))
      }

      expect (to_retest(ann) == ["R-1"]) == is_recorded
    })
  })
}

test "a crash doesn't leave a part condemned with its fails untraced" {
  play(() => {
    lee = lead_with_stock()
    for number in ["R-1", "R-2"] { grade_with(lee, "CH-01", number, :failed) }
    condemning = checking(lee, "CH-01", :faulty)
    _ = simulate(() => lee.post_call(condemning))
    is_condemned = listed(lee, "CH-01").standing.condition is :faulty
    expect to_retest(lee).size == if is_condemned { 2 } else { 0 }
  })
}

test "only a lead waives a retest, and only once" {
  play(() => {
    (lee, ann) = (lead_with_stock(), joined("Ann"))
    grade_with(ann, "CH-01", "R-1", :failed)
    lee.send(checking(lee, "CH-01", :faulty))
    waiving = Server.retests.waive(ann.send(Server.bench.mine()).jobs[0].retests[0].id, "Crushed")
    expect ann.send(waiving) fails e and e.message == "Only a lead can waive a retest."
    lee.send(waiving)
    expect lee.send(waiving) fails e and e.message == "That retest has already ended."
    ann.send(releasing(ann, "R-1", :failed))
  })
}
