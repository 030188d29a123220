// Closing a ballot, by hand or at its deadline.
import calls
import server/backend { Tx, User }
import server/jobs
import ./access
import ./roles { Role }
import ./state { State, database }
import ./teller

export mutation close(user: User, edit db: State, edit tx: Tx, number: Int) {
  // The store's rules would hold if no ballot ever closed, so this claims exactly when one does.
  claim succeeds
    == ((old db).ballots.row(number) is some(was)
      and was.outcome is none
      and (user.role >= Role.admin.rank()
        or (user.role >= Role.lead.rank() and user.id == was.lead_id)))
  claim if succeeds { db.ballots.row(number)?.outcome?.closed_at == tx.now }
  claim db.ballots.differs_only_at(old db.ballots, number)

  saved = access.find_ballot(db, number)
  if not access.may_close(user, saved) {
    fail calls.forbidden("Only the ballot's lead designer or an admin can close it.")
  }

  if saved.outcome is not none { fail calls.invalid("This ballot has already closed.") }
  teller.close(edit db, number, tx.now)
}

// This runs until the server stops. It may be late, as after a restart, but voting doesn't rely on
// it to end.
pub fn watch_deadlines() {
  jobs.when_due(database, db => db.ballots.times(it => it.deadline), close_if_due)
}

fn close_if_due(edit db: State, edit tx: Tx, number: Int) {
  claim if (old db).ballots.row(number)?.deadline is some(due) and due <= tx.now {
    db.ballots.row(number)?.outcome is not none
  }

  claim db.ballots.differs_only_at(old db.ballots, number)

  saved = db.ballots.get(number) else return
  if saved.outcome is none and saved.deadline is some(deadline) and deadline <= tx.now {
    teller.close(edit db, number, deadline)
  }
}
