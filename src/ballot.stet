// A ballot as it's saved. Every member may know all of this.
import ../share/plan { Question }

pub data Ballot {
  lead_id: Text,
  question: Question,
  figure_count: Int,
  opened_at: Moment,
  deadline: Moment?,
}
