// A lead designer's drafts, which nobody else sees.
import calls { Edit, Seen }
import server/backend { Tx, User }
import server/private_rows { Private }
import ../share/plan { first_plan, Plan }
import ./access
import ./state { State }

pub data SavedDraft { key id: Text, plan: Plan }

export query mine(user: User, db: State) -> List<SavedDraft> {
  claim if succeeds {
    every it in result { db.drafts.row(it.id) == Private(user.id, it.plan) }
  }

  access.draft_ids(db, user).map(id => SavedDraft { id, plan: access.draft(db, user, id) })
}

export query one(user: User, db: State, id: Text) -> Plan {
  claim succeeds == (access.is_lead(user) and db.drafts.row(id)?.owner == user.id)
  claim if succeeds { db.drafts.row(id) == Private(user.id, result) }

  access.draft(db, user, id)
}

// Returns the new draft's id.
export mutation start(user: User, edit db: State, edit tx: Tx) -> Text {
  add(user, edit db, edit tx, first_plan())
}

// Copies a closed ballot into a new draft, as for a second round with bigger differences.
export mutation start_from(user: User, edit db: State, edit tx: Tx, number: Int) -> Text {
  claim if succeeds {
    db.ballots.row(number) is some(closed)
      and closed.outcome is some(saved)
      and db.drafts.row(result)
        == Private(user.id, Plan { question: closed.question, versions: saved.seal.versions })
  }

  earlier = access.find_ballot(db, number)
  outcome = earlier.outcome else fail calls.forbidden("Its versions are sealed until it closes.")
  add(user, edit db, edit tx, Plan { question: earlier.question, versions: outcome.seal.versions })
}

fn add(user: User, edit db: State, edit tx: Tx, wanted: Plan) -> Text {
  access.check_is_lead(user)
  id = tx.new_id()
  db.drafts.insert(id, Private(user.id, wanted))
  id
}

// allow(mass-assignment): a lead sets all of a plan, and its owner is saved outside it.
export mutation save(user: User, edit db: State, id: Text, change: Edit<Plan>) -> Plan {
  edited = change.over(access.draft(db, user, id))
  db.drafts.put(id, Private(user.id, edited))
  edited
}

// allow(mass-assignment): the plan is only compared.
export mutation delete(user: User, edit db: State, id: Text, seen: Seen<Plan>) {
  seen.check_unchanged(access.draft(db, user, id))
  db.drafts.remove(id)
}
