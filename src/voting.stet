// A member's own figures and their own rankings.
import calls { Seen }
import server/backend { Tx, User }
import server/private_rows { Private }
import ../share/face { Face }
import ../share/plan { Sheet }
import ./access
import ./state { State }
import ./teller

export query figures(user: User, db: State, number: Int) -> Map<Sheet, List<Face>> {
  claim succeeds == db.ballots.has(number)

  teller.figures(db, user, number)
}

// Figure numbers, best first. A sheet's is empty until they cast it.
export query my_rankings(user: User, db: State, number: Int) -> Map<Sheet, List<Int>> {
  claim succeeds == db.ballots.has(number)
  claim if succeeds and db.ballots.row(number) is some(saved) {
    result.keys() == saved.question.sheets()
      and every sheet, ranking in result { ranking == db.ranking_of(number, sheet, user.id) }
  }

  sheets = access.find_ballot(db, number).question.sheets()
  Map.of(sheets.map(sheet => (sheet, access.own_ranking(db, user, number, sheet))), it => it)
}

// `replaces` is the ranking that their screen had, so that a request which arrives late can't undo
// a newer one.
export mutation cast(
  user: User,
  edit db: State,
  edit tx: Tx,
  number: Int,
  ranking: List<Int>,
  replaces: Seen<List<Int>>,
  sheet: Sheet = :both,
) {
  // Every valid ranking from someone on the roll is accepted, and saved just as it was sent.
  claim succeeds
    == ((old db).ballots.row(number) is some(saved)
      and saved.admits(user.id)
      and saved.check_vote(sheet, ranking, old tx.now) succeeds
      and replaces.value == (old db).ranking_of(number, sheet, user.id))
  claim if succeeds {
    db.rankings.row((number, sheet.name, user.id)) == Private(user.id, ranking)
  }

  claim db.rankings.differs_only_at(old db.rankings, (number, sheet.name, user.id))

  access.ballot_to_vote_in(db, user, number).check_vote(sheet, ranking, tx.now)
  replaces.check_unchanged(
    access.own_ranking(db, user, number, sheet),
    message: "You've changed your ballot somewhere else. Press again to replace it with this one.",
  )

  db.rankings.put((number, sheet.name, user.id), Private(user.id, ranking))
}

// Each place in a member's ranking is counted for the version whose drawing they put there on
// that sheet.
pub proof fn vote_counts_for_what_was_seen(
  user: User,
  db: State,
  number: Int,
  sheet: Sheet,
  ranking: List<Int>,
  at: Size,
) {
  require at < ranking.size
  claim if figures(user, db, number) returns sheets and sheets.get(sheet) is some(seen) {
    db.ballots.row(number) is some(saved)
      and db.sealed(number) is some(sealed)
      and if sealed.unshuffle(sheet, user.id, ranking) returns counted {
        seen.get(ranking[at] - 1) == Face(
          saved.question.letter,
          sealed.version_in(counted[at]).settings,
          scale: teller.first_scale(sheet) + ranking[at] - 1,
        )
      }
  }
}
