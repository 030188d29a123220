// Reminding those who haven't voted.
import calls
import server/backend { After, Tx, User }
import ../share/plan { Sheet }
import ./access
import ./ballot { Ballot, Voter }
import ./mail_settings
import ./reminder_mail
import ./roles { Role }
import ./state { State }

const shortest_gap = 24h

// What those who may close a ballot are told, so that they know whether to wait.
pub data Progress { reminded_at: Moment?, sheets: List<Outstanding> }

// Each sheet has its own number. One for both would tell how many had cast both.
pub data Outstanding { key sheet: Sheet, still_to_vote: Int }

// The claims use these, and share no test of the user or count with the code.
spec fn is_in_charge(user: User, saved: Ballot) -> Bool {
  user.role >= Role.admin.rank() or (user.role >= Role.lead.rank() and user.id == saved.lead_id)
}

spec fn roll_less_turnout(db: State, number: Int, roll: [Voter], sheet: Sheet) -> Int {
  roll.count(it => db.names.has(it.id)) - db.rankings.count_in(:under((number, sheet.name)))
}

// It's none unless they may close the ballot, and it has a roll.
export query progress(user: User, db: State, number: Int) -> Progress? {
  claim succeeds == db.ballots.has(number)
  claim if succeeds and db.ballots.row(number) is some(found) {
    (result is not none)
      == (is_in_charge(user, found) and found.outcome is none and found.roll is not none)
  }

  // This settles every field, so it can't tell anything else.
  claim if succeeds
      and result is some(told)
      and db.ballots.row(number) is some(found)
      and found.roll is some(voters) {
    told.reminded_at == db.reminders.row(number)
      and told.sheets.map(it => it.sheet) == found.question.sheets()
      and every it in told.sheets {
        it.still_to_vote == roll_less_turnout(db, number, voters, it.sheet)
      }
  }

  saved = access.find_ballot(db, number)
  if saved.outcome is not none or not access.may_close(user, saved) { return none }
  roll = try saved.roll
  Progress {
    reminded_at: db.reminders.get(number),
    sheets: saved.question.sheets()
      .map(sheet => Outstanding { sheet, still_to_vote: still_to_vote(db, number, roll, sheet) }),
  }
}

// An invitation can only be deleted before its owner can vote. Someone who is disabled still
// counts, or else an admin could disable a member to see if they had voted.
fn still_to_vote(db: State, number: Int, roll: [Voter], sheet: Sheet) -> Int {
  roll.count(voter => not db.was_deleted(voter)) - access.turnout(db, number, sheet)
}

// Checking the mail settings needs a port, which a transaction can't use.
export mutation send(_user: User, number: Int) -> After<Reminder, ()> {
  claim if succeeds {
    mail_settings.check_can_send() returned _ and result.value.number == number
  }

  mail_settings.check_can_send()
  After(Reminder { number })
}

data Reminder { number: Int }

Reminder is backend.Change {
  fn save(self, user: User, edit db: State, edit tx: Tx) {
    // The store's rules would hold if every reminder were refused, so this claims exactly when one
    // is accepted. That depends on how many have voted, and not on who has.
    claim succeeds
      == ((old db).ballots.row(@number) is some(was)
        and is_in_charge(user, was)
        and was.outcome is none
        and (if was.deadline is some(due) { old tx.now < due })
        and (if (old db).reminders.row(@number) is some(sent_at) { sent_at + 24h <= old tx.now })
        and was.roll is some(voters)
        and any sheet in was.question.sheets() {
          roll_less_turnout(old db, @number, voters, sheet) != 0
        })

    // It saves its time, and changes no ranking, roll, deadline or result.
    claim if succeeds { db.reminders.row(@number) == old tx.now }
    claim db.reminders.differs_only_at(old db.reminders, @number)
    claim identical(db, State { ..old db, reminders: db.reminders })

    saved = access.find_ballot(db, @number)
    if not access.may_close(user, saved) {
      fail calls.forbidden("Only the ballot's lead designer or an admin can send a reminder.")
    }

    if not saved.is_open(tx.now) { fail calls.invalid("This ballot has already closed.") }
    roll =
      saved.roll else fail calls.invalid("This ballot has no roll, so there's nobody to remind.")
    if saved.question.sheets().all(sheet => still_to_vote(db, @number, roll, sheet) == 0) {
      fail calls.invalid("Nobody is left to vote.")
    }

    if db.reminders.get(@number) is some(last) and tx.now < last + shortest_gap {
      fail too_soon(last + shortest_gap)
    }

    db.reminders.put(@number, tx.now)
    reminder_mail.queue(edit tx, @number, roll)
  }
}

// The time is rounded up to a whole second, so that it isn't still too soon then.
fn too_soon(allowed_from: Moment) -> calls.CallError {
  shown = reminder_mail.in_utc(allowed_from + 999ms)
  calls.invalid(
    "This ballot has had a reminder in the last 24 hours. Another is allowed from {shown}."
  )
}
