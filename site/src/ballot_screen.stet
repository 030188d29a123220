// One ballot.
import locale
import router
import widgets/dialog
import widgets/relative_time { RelativeTime }
import ../../share/plan { Sheet }
import ../../src/account
import ../../src/ballots { Summary }
import ../../src/closing
import ../../src/drafts
import ../../src/reminders { Progress }
import ../../src/results
import ../../src/rolls
import ../../src/voting
import ./layout { Shell }
import ./result { BallotResult }
import ./roll { RollList }
import ./sheets { Sheets }
import ./wording { about, isolated, sheet_name, turnouts }

// The sheet is in the address, so that a reload stays on it.
view BallotScreen(number: Int, edit sheet: Sheet = :both) at "/ballots/{number}" in Shell {
  live me = await Server.account.me()
  live ballot = await Server.ballots.summary(number)
  live figures = await Server.voting.figures(number)
  live saved = await Server.voting.my_rankings(number)
  live report = await Server.results.report(number)
  live roll = await Server.rolls.of_ballot(number)
  live progress = await Server.reminders.progress(number)

  <title>"Ballot No. {number}"</title>
  <header tabindex="-1">
    <Heading ballot={@ballot} progress={@progress}/>
    if @progress is some(progress) and progress.sheets.any(it => it.still_to_vote > 0) {
      <button on.click={await Server.reminders.send(number)}>"Send a reminder"</button>
    }
    if @ballot.may_close {
      <button on.click={await ask_to_close(@ballot)}>"Close the ballot…"</button>
    }
    if @me.is_lead and @report is not none {
      <button
        on.click={
          id = await Server.drafts.start_from(number)
          router.push("/drafts/{id}")
        }
      >
        "Draft another round"
      </button>
    }
  </header>
  if @report is some(report) {
    <BallotResult question={@ballot.question} quorum={@ballot.quorum} report={report}/>
  } else {
    <Sheets key={number} ballot={@ballot} figures={@figures} saved={@saved} chosen={edit @sheet}/>
  }
  if @roll is some(roll) {
    <section id="roll">
      <hgroup>
        <h2>"The roll"</h2>
        <p>
          "Everyone who was a member or was invited when this ballot opened, by the name that they had then. It doesn't say who voted."
        </p>
      </hgroup>
      <RollList roll={roll}/>
    </section>
  }
}

view Heading(ballot: Summary, progress: Progress?) {
  <hgroup>
    <p class="caption" id="facts">
      "Ballot No. {ballot.number} · Set by {isolated(ballot.lead_name)} · {turnouts(ballot)}"
      if ballot.closed_at is some(closed_at) {
        " · Closed {locale.date_time(closed_at)}"
      } else if ballot.deadline is some(deadline) {
        " · Closes {locale.date_time(deadline)}"
      }
    </p>
    <h1>{ballot.question.title}</h1>
    if not ballot.question.note.is_blank() { <p class="note">{ballot.question.note}</p> }
    if progress is some(known) { <ReminderLine progress={known}/> }
  </hgroup>
}

// It's there while it's empty, so that a screen reader announces the first reminder.
view ReminderLine(progress: Progress) {
  <p id="reminder" role="status">
    if progress.reminded_at is some(sent_at) {
      "Reminder sent " <RelativeTime at={sent_at} is_past={true} aria-live="off"/>
      for it in progress.sheets { " · {about(it.sheet, "{it.still_to_vote} still to vote")}" }
    }
  </p>
}

fn ask_to_close(ballot: Summary) {
  short = ballot.sheets.filter(it => it.turnout < ballot.quorum).map(it => sheet_name(it.sheet))
  detail: Text = match short {
    [] => "Voting ends, and everyone sees the labels and the result."
    [_] if ballot.sheets.size == 1 => "Fewer than {ballot.quorum} members have voted, so there will be no result: it would give their rankings away."
    [size] => "Fewer than {ballot.quorum} members have voted on {size}, so that size will have no result: it would give their rankings away."
    else => "Fewer than {ballot.quorum} members have voted on each sheet, so there will be no result: it would give their rankings away."
  }

  is_sure = await dialog.confirm(
    "Close this ballot for good?",
    detail: detail,
    accept: "Close it",
    decline: "Keep it open",
    is_destructive: not short.is_empty(),
  )
  if is_sure { await Server.closing.close(ballot.number) }
}
