// Plays a long shift of random steps against the real server, and against plain_model.tests.
import calls { Edit, ExportCall }
import random { Rng }
import server/scenarios { Reply, TestClient, checkpoint, kill, move_clock, start }
import ../share/labels { Grade, Use }
import ./bench
import ./catalog
import ./floor { checking, discarding, listed, moving, releasing }
import ./lending
import ./main { play }
import ./next_return
import ./people { invited }
import ./plain_model { Model, ModelPart, ModelReturn, Person, Product, Sort, Step }
import ./rack
import ./release
import ./retests
import ./returns
import ./rows { Details }
import ./stock { Fate, NewPart }
import ./verdicts

// The time between steps, so that a part's date shows which step set it.
const pace = 5m

// `clients` and `ids` are by Person. `tried` has the kinds of step that have come up so far.
type Shift {
  clients: List<TestClient>,
  ids: List<Text>,
  model: Model = Model {},
  tried: Set<Text> = Set(),
}

fn Shift.new() -> Shift {
  staff = Person.all.map(who => invited(who.label, if who is :lee { :lead } else { :grader }))
  Shift { clients: staff.map(it => it.0), ids: staff.map(it => it.1) }
}

fn Shift.lead(self) -> TestClient { @clients[Int(Person.lee)] }

fn now() -> Moment { Moment.epoch() + Duration.from_ms(checkpoint().at) }

fn details_for(fits: [Product]) -> Details {
  Details { name: "Part", fits: fits.map(it => labels.Model(it.label)), shelf: "A1" }
}

fn Shift.add_part(edit self, sort: Sort, fits: [Product]) {
  part = ModelPart { tag: "P-{@model.parts.size.zero_pad(2)}", sort, fits, checked_at: now() }
  use = Use.of(if @model.parts.size % 2 == 0 { sort.use } else { sort.sloppy })
  _ = @lead().send(Server.stock.add(NewPart {
    tag: part.tag,
    kind: sort.kind,
    use,
    details: details_for(fits),
  }))

  @model.parts.push(part)
}

// ## Choosing a step

fn one_of<T: Copy>(edit rng: Rng, choices: [T]) -> T {
  rng.choice(choices) else panic("there's always a choice")
}

fn any_fits(edit rng: Rng) -> List<Product> {
  match rng.below(6) {
    0 => [:v1]
    1 => [:v11]
    else => [:v1, :v11]
  }
}

// A condemned part mostly comes back with no verdict, so that it doesn't hold up the shift.
fn any_grade(edit rng: Rng, part: ModelPart) -> Grade? {
  if part.condition is :faulty and rng.chance(0.5) { return none }
  one_of<Grade?>(edit rng, [none, :passed, :passed, :failed, :failed, :failed])
}

fn any_choice(edit rng: Rng) -> Bool? { one_of<Bool?>(edit rng, [none, false, true, true]) }

fn Model.parts_where(self, is_wanted: fn(ModelPart) -> Bool) -> List<Int> {
  List.filled_by(@parts.size, index => index).filter(index => is_wanted(@parts[index]))
}

fn Model.returns_where(self, is_wanted: fn(ModelReturn) -> Bool) -> List<Int> {
  @returns.filter((_, item) => is_wanted(item)).keys()
}

// Usually one of those that suit the step, so that it can succeed, and otherwise `other`.
fn usually(edit rng: Rng, suitable: [Int], other: Int) -> Int {
  if rng.chance(0.8) { rng.choice(suitable) else other } else { other }
}

// `number` is a recent return, or a new one.
fn Model.any_step(self, edit rng: Rng, number: Int) -> Step {
  recent = @parts.size - 1 - rng.below(3)
  good = usually(edit rng, @parts_where(it => it.condition is :good), recent)
  lent = usually(edit rng, @parts_where(it => it.loan is not none), recent)
  wanted = usually(edit rng, @parts_where(it => not it.queue.is_empty()), recent)
  retired = usually(edit rng, @parts_where(it => it.condition is :retired), recent)
  suspects = @parts_where(it => it.condition is not :faulty and it.unchecked().size > 2)
  failed_v11 = @parts_where(_ => true).filter(index => not @to_decide(index, [:v1]).is_empty())
  waiting = usually(edit rng, @parts[wanted].queue, number)
  sent_back = usually(edit rng, @returns_where(it => not it.open_retests().is_empty()), number)
  released = usually(edit rng, @returns_where(it => it.released_by is not none), number)
  untested = usually(edit rng, @returns_where(it => it.verdicts.is_empty()), waiting)
  racked = @returns_where(it => it.is_on_rack())
  cleared = usually(edit rng, racked.filter(it => @is_cleared(it)), released)
  failed = usually(
    edit rng,
    @returns_where(it => it.released_by is none and it.outcome() is :failed),
    number,
  )
  awaited = @parts_where(part => racked.any(it => @waits_on(it).has(part.tag)))
  scrapped_v11 = @parts_where(_ => true)
    .filter(index => not @to_decide(index, [:v1], of_scrapped: true).is_empty())
  match rng.below(144) {
    0..=2 => :check(usually(edit rng, suspects, recent), :faulty)
    3..=6 => :check(one_of(edit rng, [good, retired]), :good)
    7..=9 => :check(good, :retired)
    10..=12 => :refit(one_of(edit rng, [good, retired]), any_fits(edit rng), any_choice(edit rng))
    13..=21 => :release(one_of(edit rng, [number, number, waiting, sent_back]))
    22..=24 => :reopen(released)
    25..=28 => :discard(one_of(edit rng, [number, untested]))
    29..=32 => :move(one_of(edit rng, [number, waiting, sent_back]), one_of(edit rng, Person.all))
    33..=35 => :waive(sent_back, rng.below(2))
    36..=43 => :leave_queue(wanted, waiting)
    44..=66 => :hand_back(lent, any_grade(edit rng, @parts[lent]))
    67..=78 => :borrow(wanted, @parts[wanted].queue.first() else number, none)
    79..=84 => :borrow(good, one_of(edit rng, [sent_back, waiting]), none)
    85..=88 => :refit(usually(edit rng, failed_v11, recent), [:v1], any_choice(edit rng))
    89..=94 => :borrow(lent, number, :v11)
    95..=100 => :release(failed)
    101..=104 => :check(usually(edit rng, awaited, recent), :good)
    105..=110 => :scrap([cleared, one_of(edit rng, [cleared, usually(edit rng, racked, number)])])
    111..=122 => {
      next = one_of(edit rng, [number, number, sent_back, @parts[lent].queue.first() else number])
      :carry_on(lent, one_of(edit rng, Grade.all), next)
    }
    123..=124 => :refit(usually(edit rng, scrapped_v11, recent), [:v1], true)
    else => :borrow(good, number, one_of<Product?>(edit rng, [none, :v1, :v11, :v11, :v11, :v11]))
  }
}

// Whose step it would be: its return's grader's, or the lead's. Anyone may ask for a new return.
fn Model.owner_of(self, step: Step) -> Person? {
  number = match step {
    :borrow(_, it, _) | :leave_queue(_, it) | :release(it) | :reopen(it) | :discard(it) => it
    :hand_back(index, _) | :carry_on(index, _, _) => try @parts[index].loan
    :check(..) | :refit(..) | :move(..) | :waive(..) | :scrap(_) => return :lee
  }

  @returns.get(number)?.grader
}

// ## Taking a step

fn Shift.tag(self, index: Int) -> Text { @model.parts[index].tag }

fn Shift.verdict_id(self, number: Int, position: Int) -> Text {
  copy @lead().send(Server.returns.story("R-{number}")).steps[position].entry.id
}

fn Shift.post(self, who: Person, step: Step) -> Reply {
  client = @clients[Int(who)]
  match step {
    :borrow(index, number, product) => client.post_call(
      Server.lending.borrow(
        @tag(index),
        "r-{number}",
        product.map(it => labels.Model(it.sloppy)),
        Int(who) + 1,
      )
    )
    :leave_queue(index, number) => {
      place = listed(client, @tag(index)).queue.first_where(it => it.return_number == "R-{number}")
      client.post_call(Server.lending.leave_queue(@tag(index), place?.id else "none"))
    }
    :hand_back(index, grade) => {
      loan_id = listed(client, @tag(index)).loan?.id else "none"
      client.post_call(Server.verdicts.hand_back(@tag(index), loan_id, grade, ""))
    }
    :carry_on(index, grade, next) => {
      loan_id = listed(client, @tag(index)).loan?.id else "none"
      client.post_call(Server.next_return.carry_on(@tag(index), loan_id, grade, "", "r-{next}"))
    }
    :check(index, finding) => client.post_call(checking(client, @tag(index), finding))
    :refit(index, fits, sends_back) => {
      change = Edit.of(details_for(@model.parts[index].fits), details_for(fits))
      shown =
        @model.to_decide(index, fits).map(((number, position)) => @verdict_id(number, position))
      fate = sends_back.map(it => if it { Fate.sent_back } else { Fate.left_standing })
      scrapped = @model.to_decide(index, fits, of_scrapped: true)
        .map(((number, position)) => @verdict_id(number, position))
      client.post_call(Server.stock.update(@tag(index), change, shown, fate, scrapped))
    }
    :release(number) => {
      outcome = @model.returns.get(number)?.outcome() else :untested
      client.post_call(releasing(client, "R-{number}", outcome))
    }
    :reopen(number) => client.post_call(Server.release.reopen("R-{number}"))
    :discard(number) => client.post_call(discarding(client, "R-{number}"))
    :move(number, to) => client.post_call(moving(client, "R-{number}", @ids[Int(to)]))
    :waive(number, position) => {
      has_verdict = position < (@model.returns.get(number)?.verdicts.size else 0)
      id = if has_verdict { @verdict_id(number, position) } else { "none" }
      client.post_call(Server.retests.waive(id, "Scrapped"))
    }
    :scrap(numbers) => client.post_call(Server.rack.scrap(numbers.map(it => "R-{it}")))
  }
}

table kind_of(step: Step) -> Str {
  :borrow(..)         => "borrow"
  :leave_queue(..)    => "leave"
  :hand_back(_, none) => "hand back"
  :hand_back(..)      => "verdict"
  :carry_on(..)       => "carry on"
  :check(_, :good)    => "approve"
  :check(_, :retired) => "retire"
  :check(_, :faulty)  => "condemn"
  :refit(..)          => "edit"
  :release(_)         => "release"
  :reopen(_)          => "reopen"
  :discard(_)         => "discard"
  :move(..)           => "move"
  :waive(..)          => "waive"
  :scrap(_)           => "scrap"
}

fn Shift.take_step(edit self, edit rng: Rng, number: Int) {
  step = @model.any_step(edit rng, number)
  owner = @model.owner_of(step) else one_of(edit rng, [Person.ann, :ann, :bo, :bo, :lee])
  is_for_lead_too =
    step is :release(_) | :reopen(_) | :discard(_) | :leave_queue(..) | :hand_back(_, none)
  who = match rng.below(10) {
    0..=2 => one_of(edit rng, Person.all)
    3..=5 if is_for_lead_too => Person.lee
    else => owner
  }

  if who is :lee
      and step is :refit(index, fits, some(true))
      and not @model.to_decide(index, fits).is_empty() {
    _ = @tried.add("an edit sends back")
  }

  if who is :lee
      and step is :refit(index, fits, some(true))
      and not @model.to_decide(index, fits, of_scrapped: true).is_empty() {
    _ = @tried.add("an edit finds a scrapped return")
  }

  began = now()
  status = @post(who, step).status()
  is_accepted = @model.apply(who, step, began)
  expect status < 500 and (status < 300) == is_accepted
  if is_accepted and step is :carry_on(index, _, next) {
    _ = @tried.add(
      if @model.parts[index].loan == next { "a part is kept" } else { "a next return queues" }
    )
  }

  verb = if is_accepted { "does" } else { "can't" }
  _ = @tried.add("{if who == owner { "owner" } else { "other" }} {verb} {kind_of(step)}")
}

// ## Comparing

// Each return in a loan or a queue, as "R-1 Ann".
fn Model.holders(self, numbers: [Int]) -> List<Text> {
  numbers.map(number => "R-{number} {@returns.get(number)?.grader.label else "nobody"}")
}

fn Shift.compare_parts(self) {
  catalog = @lead().send(Server.catalog.list())
  expect catalog.size == @model.parts.size
  for index, part in @model.parts {
    shown = catalog[index]
    expect shown.standing.condition == part.condition and shown.details == details_for(part.fits)
    expect part.checked_at <= shown.checked_at < part.checked_at + pace
    expect shown.verdict_count == part.unchecked().size
    expect shown.standing.fail_count == part.unchecked().count(it => it.2 is :failed)
    expect shown.loan.map(it => "{it.return_number} {it.grader}")
      == part.loan.map(number => copy @model.holders([number])[0])
    expect shown.queue.map(it => "{it.return_number} {it.grader}") == @model.holders(part.queue)
  }
}

fn Shift.compare_benches(self) {
  for who in Person.all {
    jobs = @clients[Int(who)].send(Server.bench.mine()).jobs
    own = @model.returns.filter((_, item) => item.grader == who and item.released_by is none)
    expect jobs.size == own.size
    for number, item in own {
      job = jobs.first_where(it => it.number == "R-{number}") else panic("it's not on the bench")
      expect job.model == item.product.label and job.outcome == item.outcome()
      expect job.retests.map(it => it.tag) == item.open_retests()
      expect job.loans.map(it => it.tag)
        == @model.parts.filter(it => it.loan == number).map(it => it.tag)
      expect job.waits.map(it => (it.part.tag, it.place))
        == @model.parts.filter_map(it => it.queue.find(number).map(at => (it.tag, at + 1)))
    }
  }
}

fn Shift.compare_rack(self) {
  shown = @lead().send(Server.rack.list())
  racked = @model.returns_where(it => it.is_on_rack())
  expect shown.map(it => (it.number, it.waits_on)).sorted()
    == racked.map(number => ("R-{number}", @model.waits_on(number))).sorted()
  expect shown.map(it => it.released_at) == shown.map(it => it.released_at).sorted()
  for part in @model.parts {
    if part.condition is :faulty { continue }
    stakes = @lead().send(Server.rack.stakes(part.tag))
    expect stakes.waiting == racked.count(number => @model.waits_on(number).has(part.tag))
    expect stakes.would_clear == racked.count(number => @model.waits_on(number) == [part.tag])
  }
}

fn Shift.compare_stories(self) {
  expect @lead().send(Server.returns.list("")).size == @model.returns.size
  for number, item in @model.returns {
    story = @lead().send(Server.returns.story("R-{number}"))
    expect story.summary.grader == item.grader.label
    expect story.summary.job.model == item.product.label
    expect story.released?.name == item.released_by.map(who => Text(who.label))
    waits_on = if item.is_on_rack() { @model.waits_on(number) } else { [] }
    expect story.summary.waits_on == waits_on
    expect (story.summary.status is :quarantined) == not waits_on.is_empty()
    expect (story.summary.status is :cleared) == (item.is_on_rack() and waits_on.is_empty())
    expect (story.summary.status is :scrapped) == item.is_scrapped
    expect story.steps.size == item.verdicts.size
    for position, verdict in item.verdicts {
      entry = story.steps[position].entry
      expect entry.tag == verdict.tag and entry.grade == verdict.grade
      expect entry.by.name == verdict.by.label
      expect story.steps[position].counts
        == (item.verdicts.find_last_where(it => it.sort == verdict.sort) == position)
      expect entry.retest.map(it => Text(it.stage.name)) == verdict.retest.map(it => Text(it.name))
    }
  }
}

// Unless all of these come up, the shift has tried too little.
fn expected_steps() -> List<Text> {
  shared: List<Text> = ["leave", "hand back", "release", "reopen", "discard"]
  all = shared
    + ["borrow", "verdict", "approve", "retire", "condemn", "edit", "move", "waive", "scrap"]
  all.flat_map(kind => ["owner does {kind}", "other can't {kind}"])
    + shared.map(kind => "other does {kind}")
    + ["a part is kept", "a next return queues", "owner can't carry on", "other can't carry on"]
    + ["an edit sends back", "an edit finds a scrapped return"]
    + ["borrow", "approve", "retire", "release", "discard", "move", "scrap"].map(
      it => "owner can't {it}"
    )
}

// The sorts of part that a shift adds, in turn.
const powering: List<Sort> = [:battery, :charger, :charger]
const with_uses: List<Sort> = [:dock, :dock, :brush, :dock_lead, :dock, :brush, :charger]

test "through a long shift, the server does just what a plain model does" with scenarios {
  set_time_limit(5m)
  seed = each(1..=5)
  sorts = if seed <= 3 { powering } else { with_uses }
  var rng = random.new(seed)
  play(() => {
    var shift = Shift.new(), most_retests = 0
    for step in 0..1000 {
      while shift.model.parts.count(it => it.condition is :good) < 3 {
        shift.add_part(sorts[shift.model.parts.size % sorts.size], any_fits(edit rng))
      }

      move_clock(pace)
      shift.take_step(edit rng, step / 20 + rng.below(4))
      if step == 450 {
        kill()
        start([])
      }

      if step % 4 == 3 {
        shift.compare_parts()
        shift.compare_benches()
        shift.compare_rack()
      }

      if step % 100 == 99 { shift.compare_stories() }
      most_retests =
        max(most_retests, shift.model.returns.values().sum(it => it.open_retests().size))
    }

    expect most_retests >= 2  // Otherwise the shift has hardly tried the trace.
    expect expected_steps().filter(it => not shift.tried.has(it)) == []
  })
}
