// A member's own figures and their own ranking.
import calls { Seen }
import server/backend { Tx, User }
import server/private_rows { Private }
import ../share/face { Face }
import ./access
import ./state { State }
import ./teller

export query figures(user: User, db: State, number: Int) -> List<Face> {
  teller.figures(db, user, number)
}

// Figure numbers, best first. It's empty until they vote.
export query my_ranking(user: User, db: State, number: Int) -> List<Int> {
  access.own_ranking(db, user, number)
}

// `replaces` is the ranking that their screen had, so that a request which arrives late can't undo
// a newer one.
export mutation cast(
  user: User,
  edit db: State,
  edit tx: Tx,
  number: Int,
  ranking: List<Int>,
  replaces: Seen<List<Int>>,
) {
  access.find_ballot(db, number).check_vote(ranking, tx.now)
  replaces.check_unchanged(
    access.own_ranking(db, user, number),
    message: "You've changed your ballot somewhere else. Press again to replace it with this one.",
  )

  db.rankings.put((number, user.id), Private(user.id, ranking))
}
