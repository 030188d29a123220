// A ballot as it's saved. Its secrets are in other tables until it closes.
import calls
import server/store
import ../share/plan { Question, Sheet }
import ./counting { Proof, Tally }
import ./judging { Mark, Ruling, Verdict }
import ./seal { Seal }

const old_quorum = 3

pub data Ballot {
  lead_id: Text,
  question: Question,
  figure_count: Int,
  opened_at: Moment,
  deadline: Moment?,
  outcome: Outcome? = none,

  // A ballot from before there were rolls has none, and keeps the rules that it was opened under.
  roll: List<Voter>? = none,
}

// Someone on a roll, as they were at opening.
pub data Voter { id: Text, name: Text, was_invited: Bool }

// Closing breaks the seal. A sheet on which too few voted isn't counted.
pub data Outcome { closed_at: Moment, seal: Seal, counted: Map<Sheet, Counted> }

pub data Counted { tally: Tally, ruling: Ruling } where tally.voters >= old_quorum

pub data BallotIndexes { deadline: store.Due }

pub BallotIndexes is store.Indexes<Int, Ballot> {
  fn add_keys(edit self, _number: Int, ballot: Ballot) {
    if ballot.outcome is none { @deadline.add(ballot.deadline) }
  }
}

pub fn Ballot.is_open(self, now: Moment) -> Bool {
  if @outcome is not none { return false }
  if @deadline is some(deadline) { now < deadline } else { true }
}

// The fewest rankings on a sheet that are counted.
pub fn Ballot.quorum(self) -> Int {
  if @roll is none { old_quorum } else { plan.quorum }
}

pub fn Ballot.rule(self, totals: Tally, rankings: [List<Proof>]) -> Ruling {
  claim result.follows_gap(totals)
  claim if @roll is none {
    result.ignores_guessing()
  } else {
    result.follows_guessing(totals, rankings)
  }

  judging.rule(totals, rankings, must_beat_guessing: @roll is not none)
}

pub fn Ballot.admits(self, member_id: Str) -> Bool {
  claim result
    == (if @roll is some(voters) {
      any it in voters { it.id == member_id }
    })

  if @roll is some(voters) { voters.any(it => it.id == member_id) } else { true }
}

pub fn Ballot.is_complete(self, ranking: [Int]) -> Bool {
  if ranking.size != @figure_count { return false }
  for figure in 1..=ranking.size {
    if not ranking.has(figure) { return false }
  }

  true
}

// The store's rules would hold if every vote were refused, so this claims exactly when one is
// accepted.
pub fn Ballot.check_vote(self, sheet: Sheet, ranking: [Int], now: Moment) {
  claim succeeds
    == ((if @deadline is some(deadline) { now < deadline })
      and @outcome is none
      and (sheet is :both) == (@question.sizes is :together)
      and ranking.size == @figure_count
      and every figure in 1..=@figure_count { ranking.has(figure) })

  if not @is_open(now) {
    fail calls.invalid("This ballot has closed, so that ranking wasn't saved.")
  }

  if not @question.sheets().has(sheet) {
    fail calls.invalid(match @question.sizes {
      :together => "This ballot has one ranking for both sizes."
      :apart => "This ballot has a ranking for each size, so name a sheet."
    })
  }

  if not @is_complete(ranking) { fail calls.invalid("Rank every figure exactly once.") }
}

// ## Outcomes from before there were sheets

pub Outcome is store.Row {
  version = 3

  fn upgrade(take was: OutcomeV2) -> Outcome {
    var counted = Map<Sheet, Counted>()
    if was.tally is some(tally) and was.ruling is some(ruling) {
      counted[:both] = Counted { tally, ruling }
    }

    Outcome { closed_at: was.closed_at, seal: was.seal, counted }
  }
}

data OutcomeV2 { closed_at: Moment, seal: Seal, tally: Tally?, ruling: Ruling? }
  where (tally?.voters else old_quorum) >= old_quorum and (tally is none) == (ruling is none)

// ## Outcomes that were saved without a ruling

pub OutcomeV2 is store.Row {
  version = 2

  fn upgrade(take was: OutcomeV1) -> OutcomeV2 {
    ruling = was.tally.map(totals => ruling_as_first_shown(totals))
    OutcomeV2 { closed_at: was.closed_at, seal: was.seal, tally: was.tally, ruling }
  }
}

data OutcomeV1 { closed_at: Moment, seal: Seal, tally: Tally? } where (tally?.voters else 3) >= 3
pub OutcomeV1 is store.Row

// This is a record of how those were judged, so it must never change. That's why it shares no code
// with judging.stet, which may.
fn ruling_as_first_shown(tally: Tally) -> Ruling {
  claim result.follows_gap(tally) and result.ignores_guessing()

  totals = tally.place_totals
  best = totals.min() else return Ruling { verdict: :clear, marks: [] }
  marks = List.filled_by(totals.size, version => {
    is_close = i128(totals[version]) - best < max(tally.gap_total, 1)
    if is_close and totals.find(best) != version { Mark.too_close } else { Mark.unmarked }
  })

  verdict: Verdict = if totals.find_last(best) != totals.find(best) {
    :tied
  } else if marks.has(:too_close) {
    :too_close
  } else {
    :clear
  }

  Ruling { verdict, marks }
}
