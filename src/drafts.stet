// A lead designer's drafts, which nobody else sees.
import calls { Edit, Seen }
import server/backend { Tx, User }
import server/private_rows { Private }
import ../share/plan { first_plan, Plan }
import ./access
import ./state { State }

pub data SavedDraft { key id: Text, plan: Plan }

export query mine(user: User, db: State) -> List<SavedDraft> {
  access.draft_ids(db, user).map(id => SavedDraft { id, plan: access.draft(db, user, id) })
}

export query one(user: User, db: State, id: Text) -> Plan { access.draft(db, user, id) }

// Returns the new draft's id.
export mutation start(user: User, edit db: State, edit tx: Tx) -> Text {
  access.check_is_lead(user)
  id = tx.new_id()
  db.drafts.insert(id, Private(user.id, first_plan()))
  id
}

// allow(mass-assignment): a lead sets all of a plan, and its owner is saved outside it.
export mutation save(user: User, edit db: State, id: Text, change: Edit<Plan>) -> Plan {
  edited = change.over(access.draft(db, user, id))
  db.drafts.put(id, Private(user.id, edited))
  edited
}

// allow(mass-assignment): the plan is only compared.
export mutation delete(user: User, edit db: State, id: Text, seen: Seen<Plan>) {
  seen.check_unchanged(access.draft(db, user, id))
  db.drafts.remove(id)
}
