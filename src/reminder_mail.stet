// A reminder's emails. Each is written as it goes out, since a mail outage may have held it up.
import error
import json { Json }
import smtp
import time
import server/jobs
import server/mail
import server/members { Member }
import server/saved_state { Tx }
import ../share/plan { Sheet }
import ./ballot { Ballot, Voter }
import ./mail_settings { Mailer }
import ./state { State, database }

data Addressee { number: Int, member_id: Text }
Addressee is Json { is_saved = true }

data Outbox {}

Outbox is jobs.Queue {
  name = "reminders"
  Value = Addressee
}

// Everyone on the roll gets a job, so nothing that the sender waits for depends on who has voted.
pub fn queue(edit tx: Tx, number: Int, roll: [Voter]) {
  Outbox {}.remove_for(edit tx, "{number}")  // Or else two could come together, after an outage.
  for voter in roll {
    Outbox {}.add(edit tx, "{number}", Addressee { number, member_id: voter.id })
  }
}

// This runs until the server stops. If mail can't be sent, account_mail.send_links logs why.
pub fn send_queued() {
  (mailer, site_url) = mail_settings.load() catch _ { return }
  Outbox {}.run_calls(database, :one_peer, job => deliver(job, mailer, site_url))
}

fn deliver(job: jobs.Job<Addressee>, mailer: Mailer, site_url: Href) {
  // An email is only sent if its reader has a sheet to cast, and is written from just those sheets.
  claim mail.try_send_smtp.calls.size <= 1
  claim before mail.try_send_smtp(_, _, sent) {
    any sheets_to_ask_for(_, asked, reader, _) returned uncast {
      asked == job.value.number
        and not uncast.is_empty()
        and sent.to.size == 1
        and smtp.Address.parse_international(reader.name) == sent.to[0].address
        and any email_text(_, named, _) returned written {
          named == uncast and sent.text == written
        }
    }
  }

  number = job.value.number
  member = database.members().get(job.value.member_id) else return  // Their invitation was deleted.
  sheets = sheets_to_ask_for(database.state(), number, member, Clock.now())
  if sheets.is_empty() { return }

  saved = database.state().ballots.get(number) else panic("a ballot is never deleted")
  address = smtp.Address.parse_international(member.name)
    else fail jobs.give_up(error.other("a member's address can't be mailed"))
  email = smtp.Mail {
    sender: smtp.Mailbox { name: "", address: mailer.sender },
    to: [smtp.Mailbox { name: "", address }],
    subject: "Ballot No. {number} needs your vote",
    text: email_text(saved, sheets, "{site_url}/ballots/{number}"),
  }

  // A later try may name fewer sheets. It's still the same reminder, so a mailbox may hide it.
  jobs.require_sent(mail.try_send_smtp(mailer.relay, job.idempotency_key, email))
}

// This tells whether someone has voted, so it's only for an email to them.
fn sheets_to_ask_for(db: State, number: Int, member: Member, now: Moment) -> List<Sheet> {
  // A ranking is never removed, so this covers all that were cast before the button was pressed.
  claim every sheet in result { not db.rankings.has((number, sheet.name, member.id)) }
  claim every sheet: Sheet {
    result.has(sheet)
      == (db.ballots.row(number) is some(found)
        and found.is_open(now)
        and found.question.sheets().has(sheet)
        and not member.disabled
        and not db.rankings.has((number, sheet.name, member.id)))
  }

  saved = db.ballots.get(number) else return []
  if member.disabled or not saved.is_open(now) { return [] }
  saved.question.sheets().filter(sheet => not db.rankings.has((number, sheet.name, member.id)))
}

fn email_text(saved: Ballot, sheets: [Sheet], link: Href) -> Text {
  var text: Text = "{saved.question.title}\n\n{link}\n"
  for sheet in sheets {
    match sheet {
      :both => {}
      :text => text.add("\nThe Text sheet needs your vote.")
      :display => text.add("\nThe Display sheet needs your vote.")
    }
  }

  if saved.deadline is some(deadline) { text.add("\nVoting closes on {in_utc(deadline)}.") }
  "{text.trim()}\n"
}

// As in "5 March 2027 at 17:00 UTC". It has seconds only if there are some.
pub fn in_utc(at: Moment) -> Text {
  (day, clock) = (time.date(at), time.time_of_day(at))
  seconds: Text = if clock.second == 0 { "" } else { ":{clock.second.zero_pad(2)}" }
  "{day.day} {time.month_names[day.month - 1]} {day.year} at {clock.hour.zero_pad(2)}:{clock.minute.zero_pad(2)}{seconds} UTC"
}
