// These tests break each rule on purpose. The mutations never do, so nothing else would notice if a
// rule were weakened or removed.
import server/saved_state
import ./roles { Role }
import ./rows { Details, Part }

fn charger() -> Part {
  Part { kind: :charger, details: Details { name: "Charger", fits: ["V11"], shelf: "A1" } }
}

fn sample_state() -> State {
  var sample = State {}
  sample.parts.put("CH-1", charger())
  sample
}

// Returns the name of the rule that this edit breaks, or "" if it's allowed. Lee is the lead.
fn broken_by(user_id: Str, make_edit: fn(edit State)) -> Text {
  before = sample_state()
  role = if user_id == "lee" { Role.lead } else { Role.grader }
  var after = copy before, tx = saved_state.fake_tx(user_id, Moment.epoch(), role.rank())
  make_edit(edit after)
  saved_state.run_rules(before, after, edit tx)
  tx.broken_rule.map(it => "{it.text()}") else ""
}

test "only a lead names someone else" {
  expect broken_by(each("ann", "lee"), db => db.names.put("ann", "Ann")) == ""
  expect broken_by("bo", db => db.names.put("ann", "Ann")) == "only a lead names someone else"
}

test "only a lead changes the catalog" {
  expect broken_by("lee", db => db.parts.put("CH-9", charger())) == ""
  expect broken_by("ann", db => db.parts.put("CH-9", charger()))
    == "only a lead changes the catalog"
}
