// Reminding those who haven't voted.
import calls
import server/backend { After, Tx, User }
import ./access
import ./account_mail
import ./reminder_mail
import ./state { State }

// Checking the mail settings needs a port, which a transaction can't use.
export mutation send(_user: User, number: Int) -> After<Reminder, ()> {
  account_mail.check_can_send()
  After(Reminder { number })
}

data Reminder { number: Int }

Reminder is backend.Change {
  fn save(self, user: User, edit db: State, edit tx: Tx) {
    saved = access.find_ballot(db, @number)
    if not access.may_close(user, saved) {
      fail calls.forbidden("Only the ballot's lead designer or an admin can send a reminder.")
    }

    if not saved.is_open(tx.now) { fail calls.invalid("This ballot has already closed.") }
    roll =
      saved.roll else fail calls.invalid("This ballot has no roll, so there's nobody to remind.")
    reminder_mail.queue(edit tx, @number, roll)
  }
}
