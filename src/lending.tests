import tasks
import server/scenarios { kill, start }
import ./account { joined }
import ./floor {
  any_head_start, borrowing, handing_back, lead_with_stock, listed, refit, waiting_for,
}
import ./main { play }
import ./people { id_of }

with scenarios

test "graders who claim one part at once get one loan, and a place each" {
  play(() => {
    lee = lead_with_stock()
    graders = ["Ann", "Bo", "Cy"].map(name => joined(name))
    head_start = any_head_start(3)
    simulate(only: [], () => {
      placings = tasks.map_index(3, i => {
        head_start.hold_back(i)
        graders[i].send(borrowing("CH-01", "R-{i}"))
      })

      part = listed(lee, "CH-01")
      expect placings.count(placing => placing is :lent) == 1 and part.queue.size == 2
      for i, placing in placings {
        match placing {
          :lent => expect part.loan?.return_number == "R-{i}"
          :queued(place) => expect part.queue[place - 1].return_number == "R-{i}"
        }
      }
    })
  })
}

test "asking twice for one return gives no second place, however its number is typed" {
  play(() => {
    (lee, ann, bo) = (lead_with_stock(), joined("Ann"), joined("Bo"))
    expect ann.send(borrowing("CH-01", "R-1")) is :lent
    expect ann.send(borrowing("CH-01", " r-1")) fails e
      and e.message == "You already have CH-01 for R-1."
    expect bo.send(borrowing("CH-01", "R-2")) == :queued(1)
    expect ann.send(borrowing("CH-01", "R-3")) == :queued(2)
    expect bo.send(borrowing("CH-01", "r-2")) == :queued(1)
    expect waiting_for(lee, "CH-01") == ["R-2", "R-3"]
  })
}

test "a part is lent only for a model that it fits, and for the grader's own return" {
  play(() => {
    (lee, ann) = (lead_with_stock(), joined("Ann"))
    expect ann.send(borrowing("CH-03", "R-1")) fails e
      and e.message == "This part doesn't fit the Dyson V11."
    expect ann.send(Server.lending.borrow("CH-01", "R-1", none, 1)) fails e and e.field == "model"
    expect ann.send(borrowing("CH-99", "R-1")) fails e and e.kind is :not_found

    _ = ann.send(borrowing("CH-01", "R-1"))
    expect ann.send(Server.lending.borrow("CH-03", "R-1", none, 1)) fails e
      and e.message == "This part doesn't fit the Dyson V11."
    expect ann.send(Server.lending.borrow("CH-03", "R-1", "Dyson V8", 1)) fails e
      and e.message == "R-1 is recorded as Dyson V11. Check its number."
    expect lee.send(borrowing("BA-01", "R-1")) fails e
      and e.message.starts_with("Ann is grading R-1.")
    expect ann.send(Server.lending.borrow("BA-01", "R-1", none, 1)) is :lent
  })
}

test "a part that no longer fits isn't lent, even to the first in its queue" {
  play(() => {
    lee = lead_with_stock()
    for number in ["R-1", "R-2"] { _ = lee.send(borrowing("CH-01", number)) }
    refit(lee, "CH-01", ["Dyson V1"])
    lee.send(handing_back(lee, "CH-01", none))
    expect lee.send(borrowing("CH-01", "R-2")) fails e
      and e.message == "This part doesn't fit the Dyson V11."
  })
}

test "a part isn't held for a return that it no longer fits" {
  play(() => {
    (lee, ann, bo) = (lead_with_stock(), joined("Ann"), joined("Bo"))
    _ = lee.send(borrowing("CH-01", "R-1"))
    _ = ann.send(borrowing("CH-01", "R-2"))
    _ = bo.send(Server.lending.borrow("CH-01", "R-3", "Dyson V10", 1))
    refit(lee, "CH-01", ["dyson v-10"])
    lee.send(handing_back(lee, "CH-01", none))
    expect bo.send(Server.lending.borrow("CH-01", "R-3", none, 1)) is :lent
  })
}

test "a part isn't held for a grader who can no longer sign in" {
  play(() => {
    (lee, ann, bo) = (lead_with_stock(), joined("Ann"), joined("Bo"))
    for number in ["R-1", "R-2"] { _ = ann.send(borrowing("CH-01", number)) }
    _ = bo.send(borrowing("CH-01", "R-3"))
    lee.send(Server.people.set_disabled(id_of(lee, "Ann"), true))
    lee.send(handing_back(lee, "CH-01", none))  // Her loan stays until a lead has the part.
    expect bo.send(borrowing("CH-01", "R-3")) is :lent
  })
}

test "only its grader or a lead gives up a place" {
  play(() => {
    (lee, ann, bo) = (lead_with_stock(), joined("Ann"), joined("Bo"))
    for number in ["R-1", "R-2", "R-3", "R-4"] { _ = ann.send(borrowing("CH-01", number)) }
    leaving = listed(lee, "CH-01").queue.map(place => Server.lending.leave_queue("CH-01", place.id))
    expect bo.send(leaving[1]) fails e and e.kind is :forbidden
    ann.send(leaving[1])
    expect waiting_for(lee, "CH-01") == ["R-2", "R-4"]
    lee.send(leaving[0])
    expect lee.send(leaving[0]) fails e and e.message == "That place in the queue has already gone."
    expect waiting_for(lee, "CH-01") == ["R-4"]
  })
}

test "when the first in a queue leaves, the rest keep their order" {
  play(() => {
    lee = lead_with_stock()
    for n in 1..=5 { _ = lee.send(borrowing("CH-01", "R-{n}")) }
    lee.send(Server.lending.leave_queue("CH-01", listed(lee, "CH-01").queue[0].id))
    expect waiting_for(lee, "CH-01") == ["R-3", "R-4", "R-5"]
  })
}

test "a loan outlives a crash, and the same request again doesn't make another" {
  play(() => {
    (lee, ann) = (lead_with_stock(), joined("Ann").with_header("idempotency-key", "k1"))
    expect ann.send(borrowing("CH-01", "R-1", bench: 7)) is :lent
    kill()
    start([])
    expect ann.send(borrowing("CH-01", "R-1", bench: 7)) is :lent
    expect listed(lee, "CH-01").loan?.bench == 7 and waiting_for(lee, "CH-01").is_empty()
  })
}
