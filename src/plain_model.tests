// A plain model of SPEC.md and NOTES.md, which shift.tests compares with the server. It has no
// rounds or indexes, calls none of the server's code, and traces a part by reading its diary
// backward. Parts are known by their position, and returns by a whole number.
import ../share/labels { Condition, Grade, Kind, Outcome }

// Lee is the lead, and grades returns too.
pub table Person | label: Str {
  lee            | "Lee"
  ann            | "Ann"
  bo             | "Bo"
}

// One's name begins with the other's.
pub table Product | label: Str  | sloppy: Str {
  v1              | "Dyson V1"  | "DYSON V-1"
  v11             | "Dyson V11" | "dysonv11"
}

// What a part is for. Only parts of one sort stand in for each other, however its use is spelled.
pub table Sort | kind: Kind | use: Str    | sloppy: Str {
  charger      | :charger   | ""          | ""
  battery      | :battery   | ""          | ""
  dock         | :accessory | "Wall dock" | "wall-DOCK"
  brush        | :accessory | "Brush"     | "brush "
  dock_lead    | :cable     | "Wall dock" | "walldock"
}

// `verdict` is a position among the return's verdicts. `sends_back` is none if the lead hasn't
// chosen.
pub type Step =
  | borrow(part: Int, number: Int, product: Product?)
  | leave_queue(part: Int, number: Int)
  | hand_back(part: Int, grade: Grade?)
  | carry_on(part: Int, grade: Grade, next: Int)
  | check(part: Int, finding: Condition)
  | refit(part: Int, fits: List<Product>, sends_back: Bool?)
  | release(number: Int)
  | reopen(number: Int)
  | discard(number: Int)
  | move(number: Int, to: Person)
  | waive(number: Int, verdict: Int)
  | scrap(numbers: List<Int>)

pub type Entry = good_check | verdict(number: Int, position: Int, grade: Grade)

pub data ModelPart {
  tag: Text,
  sort: Sort,
  fits: List<Product>,
  checked_at: Moment,
  condition: Condition = :good,
  loan: Int? = none,
  queue: List<Int> = [],
  diary: List<Entry> = [],
}

pub type Retest = open | passed | failed | waived
pub data ModelVerdict { tag: Text, sort: Sort, grade: Grade, by: Person, retest: Retest? = none }

pub data ModelReturn {
  product: Product,
  grader: Person,
  verdicts: List<ModelVerdict> = [],
  released_by: Person? = none,
  is_scrapped: Bool = false,
}

pub data Model { parts: List<ModelPart> = [], returns: Map<Int, ModelReturn> = Map() }

pub fn ModelReturn.outcome(self) -> Outcome {
  var latest = Map<Sort, Grade>()
  for verdict in @verdicts { latest[verdict.sort] = verdict.grade }
  if latest.is_empty() { return :untested }
  if latest.values().has(:failed) { :failed } else { :passed }
}

// The part behind each retest that it's waiting for.
pub fn ModelReturn.open_retests(self) -> List<Text> {
  @verdicts.filter(it => it.retest == :open).map(it => it.tag)
}

// The parts that it failed with and that haven't passed a check since, apart from fails that were
// sent back.
pub fn Model.waits_on(self, number: Int) -> List<Text> {
  item = @returns.get(number) else return []
  @parts
    .filter(part => part.unchecked().any(((tested, position, grade)) => {
      tested == number and grade is :failed and item.verdicts[position].retest is none
    }))
    .map(part => part.tag)
}

pub fn ModelReturn.is_on_rack(self) -> Bool {
  @released_by is not none and @outcome() is :failed and not @is_scrapped
}

pub fn Model.is_cleared(self, number: Int) -> Bool {
  @returns.get(number) is some(item) and item.is_on_rack() and @waits_on(number).is_empty()
}

// The verdicts since the part's last good check, newest first.
pub fn ModelPart.unchecked(self) -> List<(Int, Int, Grade)> {
  var found = List<(Int, Int, Grade)>()
  for entry in @diary.reversed() {
    :verdict(number, position, grade) = entry else break
    found.push((number, position, grade))
  }

  found
}

// Returns whether the server should accept the step. One that's refused changes nothing.
pub fn Model.apply(edit self, who: Person, step: Step, now: Moment) -> Bool {
  match step {
    :borrow(part, number, product) => @borrow(who, part, number, product)
    :leave_queue(part, number) => @leave_queue(who, part, number)
    :hand_back(part, grade) => @hand_back(who, part, grade)
    :carry_on(part, grade, next) => @carry_on(who, part, grade, next)
    :check(part, finding) => who is :lee and @check(part, finding, now)
    :refit(part, fits, sends_back) => who is :lee and @refit(part, fits, sends_back)
    :release(number) => @may_manage(who, number) and @release(who, number)
    :reopen(number) => @may_manage(who, number) and @reopen(number)
    :discard(number) => @may_manage(who, number) and @discard(number)
    :move(number, to) => who is :lee and @move(number, to)
    :waive(number, verdict) => who is :lee and @waive(number, verdict)
    :scrap(numbers) => who is :lee and @scrap(numbers)
  }
}

fn Model.may_manage(self, who: Person, number: Int) -> Bool {
  who is :lee or @returns.get(number)?.grader == who
}

fn Model.has_loan(self, number: Int) -> Bool { @parts.any(it => it.loan == number) }

fn Model.give_up_places(edit self, number: Int) {
  for edit part in @parts { part.queue.retain(it => it != number) }
}

// ## Lending

fn Model.borrow(edit self, who: Person, index: Int, number: Int, typed: Product?) -> Bool {
  product = typed else @returns.get(number)?.product else return false
  item = copy (@returns.get(number) else ModelReturn { product, grader: who })
  if item.grader != who or item.product != product or item.released_by is not none { return false }
  edit part = @parts[index]
  if part.condition is not :good or not part.fits.has(product) or part.loan == number {
    return false
  }

  if part.loan is none and (part.queue.first() else number) == number {
    part.loan = number
    part.queue.retain(it => it != number)
  } else if not part.queue.has(number) {
    part.queue.push(number)
  }

  @returns[number] = item
  true
}

fn Model.leave_queue(edit self, who: Person, index: Int, number: Int) -> Bool {
  if not @parts[index].queue.has(number) or not @may_manage(who, number) { return false }
  @parts[index].queue.retain(it => it != number)
  true
}

fn Model.hand_back(edit self, who: Person, index: Int, grade: Grade?) -> Bool {
  number = copy (@parts[index].loan else return false)
  if not @may_manage(who, number) { return false }
  edit part = @parts[index]
  if grade is some(given) {
    edit item = @returns.get(number) else panic("a return with a loan is kept")
    if item.grader != who or part.condition is not :good { return false }
    if not part.fits.has(item.product) { return false }
    for edit earlier in item.verdicts {
      if earlier.retest == :open and earlier.sort == part.sort {
        earlier.retest = if given is :passed { :passed } else { :failed }
      }
    }

    part.diary.push(:verdict(number: number, position: item.verdicts.size, grade: given))
    item.verdicts.push(ModelVerdict { tag: part.tag, sort: part.sort, grade: given, by: who })
  }

  part.loan = none
  true
}

// A verdict, and then a request for the same part for another return of that model, or neither.
fn Model.carry_on(edit self, who: Person, index: Int, grade: Grade, next: Int) -> Bool {
  tested = copy (@parts[index].loan else return false)
  product = @returns.get(tested)?.product
  var after = copy self
  if next == tested or not after.hand_back(who, index, grade) { return false }
  if not after.borrow(who, index, next, product) { return false }
  self = after
  true
}

// ## Parts

fn Model.check(edit self, index: Int, finding: Condition, now: Moment) -> Bool {
  edit part = @parts[index]
  if part.condition is :faulty or (part.loan is not none and finding is not :faulty) {
    return false
  }

  part.condition = finding
  if finding is :good {
    part.diary.push(:good_check)
    part.checked_at = now
  }

  if finding is not :faulty { return true }
  for (number, position, grade) in part.unchecked() {
    if grade is :failed { @send_back(number, position) }
  }

  true
}

// A fail is sent back once at most.
fn Model.send_back(edit self, number: Int, position: Int) {
  edit item = @returns.get(number) else panic("a return with a verdict is kept")
  if item.verdicts[position].retest is not none { return }
  expect not item.is_scrapped
  item.released_by = none
  item.verdicts[position].retest = :open
}

// The fails that a lead has to decide on before the part fits only `fits`, oldest first. With
// `of_scrapped`, it's those that she's only shown.
pub fn Model.to_decide(
  self,
  index: Int,
  fits: [Product],
  of_scrapped: Bool = false,
) -> List<(Int, Int)> {
  var found = List<(Int, Int)>()
  for entry in @parts[index].diary {
    :verdict(number, position, :failed) = entry else continue
    item = @returns.get(number) else panic("a return with a verdict is kept")
    if item.is_scrapped != of_scrapped { continue }
    is_removed = @parts[index].fits.has(item.product) and not fits.has(item.product)
    if is_removed and item.verdicts[position].retest is none { found.push((number, position)) }
  }

  found
}

fn Model.refit(edit self, index: Int, fits: [Product], sends_back: Bool?) -> Bool {
  for (number, position) in @to_decide(index, fits) {
    is_sent = sends_back else return false
    if is_sent { @send_back(number, position) }
  }

  edit part = @parts[index]
  part.fits = fits
  part.queue.retain(number => @returns.get(number) is some(item) and fits.has(item.product))
  true
}

// ## Returns

fn Model.release(edit self, who: Person, number: Int) -> Bool {
  if @has_loan(number) { return false }
  edit item = @returns.get(number) else return false
  if item.released_by is not none or not item.open_retests().is_empty() { return false }
  item.released_by = who
  @give_up_places(number)
  true
}

fn Model.reopen(edit self, number: Int) -> Bool {
  edit item = @returns.get(number) else return false
  if item.is_scrapped { return false }
  item.released_by = none
  true
}

fn Model.discard(edit self, number: Int) -> Bool {
  item = @returns.get(number) else return false
  if @has_loan(number) or not item.verdicts.is_empty() { return false }
  _ = @returns.swap_remove(number)
  @give_up_places(number)
  true
}

fn Model.move(edit self, number: Int, to: Person) -> Bool {
  has_loan = @has_loan(number)
  edit item = @returns.get(number) else return false
  if item.released_by is not none { return false }
  if item.grader == to { return true }
  if has_loan { return false }
  item.grader = to
  @give_up_places(number)
  true
}

fn Model.waive(edit self, number: Int, position: Int) -> Bool {
  edit item = @returns.get(number) else return false
  if item.verdicts.get(position)?.retest != :open { return false }
  item.verdicts[position].retest = :waived
  true
}

fn Model.scrap(edit self, numbers: [Int]) -> Bool {
  if not numbers.all(number => @is_cleared(number)) { return false }
  for number, edit item in @returns {
    if numbers.has(number) { item.is_scrapped = true }
  }

  true
}
