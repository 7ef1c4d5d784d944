// Plays a long shift of random steps against the real server, and against a plain model of the
// brief. The model has no rounds or indexes, and traces a part by reading its diary backward.
import random { Rng }
import server/scenarios { Reply, TestClient }
import ../share/labels { Grade, Kind, Outcome }
import ./account { joined }
import ./bench
import ./catalog
import ./floor { borrowing, checking, handing_back, releasing }
import ./main { play }
import ./people { invited }
import ./rows { Details }
import ./stock { NewPart }

type Entry = good_check | verdict(number: Int, grade: Grade)

data ModelPart {
  tag: Text,
  kind: Kind,
  is_condemned: Bool = false,
  loan: Int? = none,
  queue: List<Int> = [],
  diary: List<Entry> = [],
}

data ModelReturn {
  latest: Map<Kind, Grade> = Map(),
  doubts: List<Kind> = [],
  is_released: Bool = false,
}

// A return's number also picks its grader.
data Model { parts: List<ModelPart> = [], returns: Map<Int, ModelReturn> = Map() }

fn ModelReturn.outcome(self) -> Outcome {
  if @latest.is_empty() { return :untested }
  if @latest.values().has(:failed) { :failed } else { :passed }
}

// Each step returns whether the server should accept it.

fn Model.borrow(edit self, index: Int, number: Int) -> Bool {
  edit part = @parts[index]
  if part.is_condemned or part.loan == number or @returns.get(number)?.is_released == true {
    return false
  }

  _ = @returns.get_or_insert(number, ModelReturn {})
  if part.loan is none and (part.queue.first() else number) == number {
    part.loan = number
    part.queue.retain(it => it != number)
  } else if not part.queue.has(number) {
    part.queue.push(number)
  }

  true
}

fn Model.hand_back(edit self, index: Int, number: Int, grade: Grade?) -> Bool {
  edit part = @parts[index]
  if part.is_condemned and grade is not none { return false }
  part.loan = none
  given = grade else return true
  part.diary.push(:verdict(number: number, grade: given))
  edit item = @returns.get_or_insert(number, ModelReturn {})
  item.latest[part.kind] = given
  item.doubts.retain(kind => kind != part.kind)
  true
}

fn Model.approve(edit self, index: Int) -> Bool {
  edit part = @parts[index]
  if part.is_condemned or part.loan is not none { return false }
  part.diary.push(:good_check)
  true
}

fn Model.condemn(edit self, index: Int) -> Bool {
  edit part = @parts[index]
  if part.is_condemned { return false }
  part.is_condemned = true
  for entry in part.diary.reversed() {
    :verdict(number, grade) = entry else break
    if grade is :passed { continue }
    edit item = @returns.get_or_insert(number, ModelReturn {})
    item.is_released = false
    item.doubts.push(part.kind)
  }

  true
}

fn Model.release(edit self, number: Int) -> Bool {
  edit item = @returns.get(number) else return false
  if item.is_released or not item.doubts.is_empty() or @parts.any(it => it.loan == number) {
    return false
  }

  item.is_released = true
  for edit part in @parts { part.queue.retain(it => it != number) }
  true
}

// ## The shift

type Shift { lead: TestClient, graders: List<TestClient>, model: Model = Model {} }

fn Shift.grader_of(self, number: Int) -> TestClient { @graders[number % @graders.size] }

fn Shift.add_part(edit self, kind: Kind) {
  details = Details { name: "Part", fits: ["Dyson V11"], shelf: "A1" }
  tag = @lead.send(Server.stock.add(NewPart {
    tag: "P-{@model.parts.size.zero_pad(2)}",
    kind,
    details,
  }))

  @model.parts.push(ModelPart { tag, kind })
}

// Returns the server's reply, and whether the model accepts the step. `number` is any return.
fn Shift.step(edit self, edit rng: Rng, number: Int) -> (Reply, Bool) {
  index = @model.parts.size - 1 - rng.below(3)
  part = copy @model.parts[index]
  roll = rng.below(100)
  if roll < 5 {
    return (@lead.post_call(checking(@lead, part.tag, :faulty)), @model.condemn(index))
  }

  if roll < 12 {
    return (@lead.post_call(checking(@lead, part.tag, :good)), @model.approve(index))
  }

  if roll < 27 {
    outcome = @model.returns.get(number).map(it => it.outcome()) else :untested
    return (@grader_of(number).post_call(releasing("R-{number}", outcome)), @model.release(number))
  }

  if roll < 85 and part.loan is some(holder) {
    grade: Grade? = if roll < 33 { none } else if roll < 50 { :passed } else { :failed }
    reply = @grader_of(holder).post_call(handing_back(@lead, part.tag, grade))
    return (reply, @model.hand_back(index, holder, grade))
  }

  asker = if roll < 75 { part.queue.first() else number } else { number }
  (@grader_of(asker).post_call(borrowing(part.tag, "R-{asker}")), @model.borrow(index, asker))
}

fn Shift.compare(self) {
  listed = @lead.send(Server.catalog.list())
  for index, part in @model.parts {
    expect listed[index].loan?.return_number == part.loan.map(number => "R-{number}")
    expect listed[index].queue.map(it => it.return_number) == part.queue.map(number => "R-{number}")
  }

  benches = @graders.map(grader => grader.send(Server.bench.mine()).jobs)
  for number, item in @model.returns {
    job = benches[number % benches.size].first_where(it => it.number == "R-{number}")
    expect (job is none) == item.is_released
    open = job else continue
    expect open.outcome == item.outcome()
    expect open.doubts.map(it => Int(it.kind)).sorted()
      == item.doubts.map(kind => Int(kind)).sorted()
  }
}

test "through a long shift, the server does just what a plain model does" with scenarios {
  set_time_limit(5m)
  var rng = random.new(each(1, 2, 3))
  play(() => {
    var shift = Shift { lead: invited("Lee", :lead).0, graders: [joined("Ann"), joined("Bo")] }
    var most_doubts = 0
    for step in 0..240 {
      while shift.model.parts.size < 3 + step / 25 {
        shift.add_part(if shift.model.parts.size % 3 == 0 { :battery } else { :charger })
      }

      (reply, is_accepted) = shift.step(edit rng, step / 20 + rng.below(4))
      expect reply.status() < 500 and (reply.status() < 300) == is_accepted
      if step % 4 == 3 { shift.compare() }
      most_doubts = max(most_doubts, shift.model.returns.values().sum(it => it.doubts.size))
    }

    expect most_doubts >= 2  // Otherwise the shift has hardly tried the trace.
  })
}
