// What every member can see of a ballot, whether it's open or closed.
import server/backend { User }
import ../share/plan { Question, Sheet }
import ./access
import ./account
import ./results { Count, count_of }
import ./state { State }

pub data Summary {
  key number: Int,
  question: Question,
  lead_name: Text,
  deadline: Moment?,
  closed_at: Moment?,
  may_close: Bool,
  is_admitted: Bool,
  quorum: Int,
  sheets: List<SheetSummary>,
}

pub data SheetSummary { key sheet: Sheet, turnout: Int, has_voted: Bool, count: Count? }

// This settles every field, so a summary can't tell anything else.
spec fn Summary.is_true_to(self, db: State, user: User) -> Bool {
  saved = db.ballots.row(@number) else return false
  @question == saved.question
    and @lead_name == (db.names.row(saved.lead_id) else "")
    and @deadline == saved.deadline
    and @closed_at == saved.outcome?.closed_at
    and @may_close == (saved.outcome is none and access.may_close(user, saved))
    and @is_admitted == saved.admits(user.id)
    and @quorum == saved.quorum()
    and @sheets.map(it => it.sheet) == saved.question.sheets()
    and every it in @sheets {
      it.turnout == db.rankings.count_in(:under((@number, it.sheet.name)))
        and it.has_voted == (db.ranking_of(@number, it.sheet, user.id).size > 0)
        and if saved.outcome is some(outcome) {
          it.count == count_of(outcome, it.sheet)
        } else {
          it.count is none
        }
    }
}

// The newest come first.
export query list(user: User, db: State) -> List<Summary> {
  claim succeeds and result.map(it => it.number) == db.ballots.all().reversed().keys()
  claim succeeds and every it in result { it.is_true_to(db, user) }

  access.ballot_numbers(db).map(number => summary(user, db, number))
}

export query summary(user: User, db: State, number: Int) -> Summary {
  claim succeeds == db.ballots.has(number)
  claim if succeeds { result.number == number and result.is_true_to(db, user) }

  saved = access.find_ballot(db, number)
  Summary {
    number,
    question: saved.question,
    lead_name: account.name_of(db, saved.lead_id),
    deadline: saved.deadline,
    closed_at: saved.outcome?.closed_at,
    may_close: saved.outcome is none and access.may_close(user, saved),
    is_admitted: access.is_admitted(user, saved),
    quorum: saved.quorum(),
    sheets: saved.question.sheets().map(sheet => SheetSummary {
      sheet,
      turnout: access.turnout(db, number, sheet),
      has_voted: not access.own_ranking(db, user, number, sheet).is_empty(),
      count: if saved.outcome is some(outcome) { count_of(outcome, sheet) } else { none },
    }),
  }
}
