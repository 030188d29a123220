// What every member can see of a ballot, whether it's open or closed.
import server/backend { User }
import ../share/plan { Question }
import ./access
import ./account
import ./results { Count, count_of }
import ./state { State }

pub data Summary {
  key number: Int,
  question: Question,
  lead_name: Text,
  deadline: Moment?,
  closed_at: Moment?,
  may_close: Bool,
  turnout: Int,
  has_voted: Bool,
  count: Count?,
}

// The newest come first.
export query list(user: User, db: State) -> List<Summary> {
  db.ballots.all().reversed().keys().map(number => summary(user, db, number))
}

export query summary(user: User, db: State, number: Int) -> Summary {
  claim succeeds == db.ballots.has(number)
  claim if succeeds {
    if db.ballots.row(number)?.outcome is some(outcome) { result.count == count_of(outcome) } else { result.count is none }
  }

  saved = access.find_ballot(db, number)
  Summary {
    number,
    question: saved.question,
    lead_name: account.name_of(db, saved.lead_id),
    deadline: saved.deadline,
    closed_at: saved.outcome?.closed_at,
    may_close: saved.outcome is none and access.may_close(user, saved),
    turnout: access.turnout(db, number),
    has_voted: not access.own_ranking(db, user, number).is_empty(),
    count: if saved.outcome is some(outcome) { count_of(outcome) } else { none },
  }
}
