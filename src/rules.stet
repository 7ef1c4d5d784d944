// What every change has to obey. Each function compares the State before a change with the State
// after it, and `State.rules` refuses the change unless all of them are true.
import ./access { Actor }
import ./state { State }

pub fn names_are_own(before: State, after: State, actor: Actor) -> Bool {
  actor.is_lead or after.names.all_changes(before.names, (id, _, _) => id == actor.id)
}

// ## Parts

pub fn leads_keep_parts(before: State, after: State, actor: Actor) -> Bool {
  actor.is_lead or after.parts.all_changes(before.parts, (_, _, _) => false)
}
