// A member's own figures and their own ranking.
import calls { Seen }
import server/backend { Tx, User }
import server/private_rows { Private }
import ../share/face { Face }
import ../share/plan { Sheet }
import ./access
import ./state { State }
import ./teller

export query figures(user: User, db: State, number: Int) -> List<Face> {
  claim succeeds == db.ballots.has(number)

  teller.figures(db, user, number)
}

// Figure numbers, best first. It's empty until they vote.
export query my_ranking(user: User, db: State, number: Int) -> List<Int> {
  claim succeeds and result == db.ranking_of(number, :both, user.id)

  access.own_ranking(db, user, number, :both)
}

// `replaces` is the ranking that their screen had, so that a request which arrives late can't undo
// a newer one.
export mutation cast(
  user: User,
  edit db: State,
  edit tx: Tx,
  number: Int,
  ranking: List<Int>,
  replaces: Seen<List<Int>>,
) {
  // Every valid ranking from someone on the roll is accepted, and saved just as it was sent.
  claim succeeds
    == ((old db).ballots.row(number) is some(saved)
      and saved.admits(user.id)
      and saved.check_vote(ranking, old tx.now) succeeds
      and replaces.value == (old db).ranking_of(number, :both, user.id))
  claim if succeeds {
    db.rankings.row((number, Sheet.both.name, user.id)) == Private(user.id, ranking)
  }

  claim db.rankings.differs_only_at(old db.rankings, (number, Sheet.both.name, user.id))

  access.ballot_to_vote_in(db, user, number).check_vote(ranking, tx.now)
  replaces.check_unchanged(
    access.own_ranking(db, user, number, :both),
    message: "You've changed your ballot somewhere else. Press again to replace it with this one.",
  )

  db.rankings.put((number, Sheet.both.name, user.id), Private(user.id, ranking))
}

// Each place in a member's ranking is counted for the version whose drawing they put there.
pub proof fn vote_counts_for_what_was_seen(
  user: User,
  db: State,
  number: Int,
  ranking: List<Int>,
  at: Size,
) {
  require at < ranking.size
  claim if figures(user, db, number) returns seen {
    db.ballots.row(number) is some(saved)
      and db.sealed(number) is some(sealed)
      and if sealed.unshuffle(:both, user.id, ranking) returns counted {
        seen.get(ranking[at] - 1) == Face(
          saved.question.letter,
          sealed.version_in(counted[at]).settings,
          scale: 10 + ranking[at],
        )
      }
  }
}
