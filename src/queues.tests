// Whatever is done to those who are waiting, a queue has to keep moving.
import server/scenarios { TestClient }
import ./floor {
  borrowing, checking, discarding, handing_back, lead_with_stock, listed, moving, refit, releasing,
  waiting_for,
}
import ./lending
import ./main { play }
import ./people { id_of, invited }

// Each of these could keep Ann from picking up CH-01 for R-2, which is a Dyson V11.
type Upset = drop_model | respell_model | disable | enable | retire | move | release | discard

// One upset may rule out the next, so a refusal is fine.
fn cause(lee: TestClient, upset: Upset) {
  ann_id = id_of(lee, "Ann")
  call = match upset {
    :drop_model => return refit(lee, "CH-01", ["Dyson V10"])
    :respell_model => return refit(lee, "CH-01", ["DYSON V-11", "dysonv10"])
    :disable | :enable => Server.people.set_disabled(ann_id, upset is :disable)
    :retire => {
      lee.send(checking(lee, "CH-01", :retired))
      checking(lee, "CH-01", :good)
    }
    :move => moving(lee, "R-2", id_of(lee, "Bo"))
    :release => releasing(lee, "R-2", :untested)
    :discard => discarding(lee, "R-2")
  }

  expect lee.post_call(call).status() < 500
}

test "whoever a part is held for can pick it up, and a bystander keeps her place" with scenarios {
  set_time_limit(2m)
  play(() => {
    (lee, ann, bo) = (lead_with_stock(), invited("Ann").0, invited("Bo").0)
    _ = lee.send(borrowing("CH-01", "R-1"))
    _ = ann.send(borrowing("CH-01", "R-2"))
    _ = bo.send(Server.lending.borrow("CH-01", "R-3", "Dyson V10", 1))
    lee.send(handing_back(lee, "CH-01", none))
    upsets = [each(Upset.all), each(Upset.all)]
    for upset in upsets { cause(lee, upset) }

    is_harmless = upsets.all(it => it is :respell_model | :enable | :retire)
    expect waiting_for(lee, "CH-01").has("R-3")
    if is_harmless { expect waiting_for(lee, "CH-01") == ["R-2", "R-3"] }
    for place in listed(lee, "CH-01").queue {
      grader = if place.grader == "Ann" { ann } else { bo }
      expect grader.send(Server.lending.borrow("CH-01", place.return_number, none, 1)) is :lent
      lee.send(handing_back(lee, "CH-01", none))
    }
  })
}
