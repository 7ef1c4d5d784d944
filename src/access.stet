// Who may do what. Everyone who is signed in may read everything but the accounts, so these
// functions are about changes. Mutations get their rows here, and don't test the caller themselves.
import calls
import server/backend { User }
import server/saved_state { Tx }
import ./roles { Role }
import ./rows { Part }
import ./state { State }

// Whoever is asking.
pub type Actor { pub readonly id: Text, pub readonly is_lead: Bool }

pub fn Actor.of(tx: Tx) -> Actor {
  Actor { id: tx.user_id, is_lead: tx.role >= Role.lead.rank() }
}

// A query has no Tx.
pub fn Actor.of_user(user: User) -> Actor {
  Actor { id: user.id, is_lead: user.role >= Role.lead.rank() }
}

// `deed` finishes the refusal's sentence.
pub fn Actor.check_is_lead(self, deed: Str) {
  claim succeeds == @is_lead

  if not @is_lead { fail calls.forbidden("Only a lead can {deed}.") }
}

pub fn part(db: State, tag: Str) -> Part {
  db.parts.get(tag) else fail calls.not_found("There's no part with that tag.")
}
