// Reminding those who haven't voted.
import calls
import server/backend { After, Tx, User }
import ./access
import ./account_mail
import ./reminder_mail
import ./state { State }

const shortest_gap = 24h

// Checking the mail settings needs a port, which a transaction can't use.
export mutation send(_user: User, number: Int) -> After<Reminder, ()> {
  account_mail.check_can_send()
  After(Reminder { number })
}

data Reminder { number: Int }

Reminder is backend.Change {
  fn save(self, user: User, edit db: State, edit tx: Tx) {
    saved = access.find_ballot(db, @number)
    if not access.may_close(user, saved) {
      fail calls.forbidden("Only the ballot's lead designer or an admin can send a reminder.")
    }

    if not saved.is_open(tx.now) { fail calls.invalid("This ballot has already closed.") }
    roll =
      saved.roll else fail calls.invalid("This ballot has no roll, so there's nobody to remind.")
    if db.reminders.get(@number) is some(last) and tx.now < last + shortest_gap {
      fail too_soon(last + shortest_gap)
    }

    db.reminders.put(@number, tx.now)
    reminder_mail.queue(edit tx, @number, roll)
  }
}

// The time is rounded up to a whole second, so that it isn't still too soon then.
fn too_soon(allowed_from: Moment) -> calls.CallError {
  shown = reminder_mail.in_utc(allowed_from + 999ms)
  calls.invalid(
    "This ballot has had a reminder in the last 24 hours. Another is allowed from {shown}."
  )
}
