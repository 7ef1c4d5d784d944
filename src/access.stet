// Who may do what. Everyone who is signed in may read everything but the accounts, so these
// functions are about changes. Mutations get their rows here, and don't test the caller themselves.
import server/backend { User }
import server/saved_state { Tx }
import ./roles { Role }

// Whoever is asking.
pub type Actor { pub readonly id: Text, pub readonly is_lead: Bool }

pub fn Actor.of(tx: Tx) -> Actor {
  Actor { id: tx.user_id, is_lead: tx.role >= Role.lead.rank() }
}

// A query has no Tx.
pub fn Actor.of_user(user: User) -> Actor {
  Actor { id: user.id, is_lead: user.role >= Role.lead.rank() }
}
