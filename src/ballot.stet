// A ballot as it's saved. Every member may know all of this.
import calls
import ../share/plan { Question }

pub data Ballot {
  lead_id: Text,
  question: Question,
  figure_count: Int,
  opened_at: Moment,
  deadline: Moment?,
}

pub fn Ballot.is_open(self, now: Moment) -> Bool {
  if @deadline is some(deadline) { now < deadline } else { true }
}

pub fn Ballot.is_complete(self, ranking: [Int]) -> Bool {
  if ranking.size != @figure_count { return false }
  for figure in 1..=ranking.size {
    if not ranking.has(figure) { return false }
  }

  true
}

// The store's rules would hold if every vote were refused, so this claims exactly when one is
// accepted.
pub fn Ballot.check_vote(self, ranking: [Int], now: Moment) {
  claim succeeds
    == ((if @deadline is some(deadline) { now < deadline })
      and ranking.size == @figure_count
      and every figure in 1..=@figure_count { ranking.has(figure) })

  if not @is_open(now) {
    fail calls.invalid("This ballot has closed, so that ranking wasn't saved.")
  }

  if not @is_complete(ranking) { fail calls.invalid("Rank every figure exactly once.") }
}
