// One ballot.
import locale
import ../../src/ballots
import ../../src/voting
import ./ballot_paper { BallotPaper }
import ./layout { Shell }

view BallotScreen(number: Int) at "/ballots/{number}" in Shell {
  live ballot = await Server.ballots.summary(number)
  live figures = await Server.voting.figures(number)
  live saved = await Server.voting.my_ranking(number)

  <title>"Ballot No. {number}"</title>
  <hgroup>
    <p class="caption" id="facts">
      "Ballot No. {number} · Set by {@ballot.lead_name} · {@ballot.turnout} voted"
      if @ballot.deadline is some(deadline) { " · Closes {locale.date_time(deadline)}" }
    </p>
    <h1>{@ballot.question.title}</h1>
    if not @ballot.question.note.is_blank() { <p class="note">{@ballot.question.note}</p> }
  </hgroup>
  <BallotPaper ballot={@ballot} figures={@figures} saved={@saved}/>
}
