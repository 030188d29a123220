// Proofs that the queries about a ballot keep its secrets. Nothing calls these. Each one asks as
// any user, changes a secret, asks again, and claims that the answers are the same.
import server/backend { User }
import server/private_rows { Private }
import ./ballots
import ./results
import ./seal { Seal }
import ./state { State }
import ./voting

// A refusal could give a secret away too.
type Answer<T, E> = replied(T) | refused(E)

fn answer<T, E>(ask: fn() -> T fails E) -> Answer<T, E> {
  :replied(ask() catch failure { return :refused(failure) })
}

// No answer depends on what's in another member's saved ranking. So there's no running tally, and
// afterward there are only the totals that closing saved.
pub fn rankings_stay_private(
  edit db: State,
  user: User,
  asked: Int,
  key: (Int, Text),
  other_ranking: Private<List<Int>>,
) -> ProofOnly<Bool> fails nothing {
  claim result

  if key.1 == user.id or not db.rankings.has(key) { return proof_only(true) }
  before = (
    answer(() => ballots.summary(user, db, asked)),
    answer(() => voting.figures(user, db, asked)),
    answer(() => results.report(user, db, asked)),
    answer(() => voting.my_ranking(user, db, asked)),
  )

  db.rankings.put(key, other_ranking)
  after = (
    answer(() => ballots.summary(user, db, asked)),
    answer(() => voting.figures(user, db, asked)),
    answer(() => results.report(user, db, asked)),
    answer(() => voting.my_ranking(user, db, asked)),
  )

  proof_only(identical(before, after))
}

// Apart from the outlines of the figures, no answer depends on the sealed labels, settings, twin or
// seed. They only show once closing has copied them into the ballot.
pub fn seals_stay_sealed(
  edit db: State,
  user: User,
  asked: Int,
  number: Int,
  other_seal: Private<Seal>,
) -> ProofOnly<Bool> fails nothing {
  claim result

  before = (
    answer(() => ballots.summary(user, db, asked)),
    answer(() => results.report(user, db, asked)),
    answer(() => voting.my_ranking(user, db, asked)),
  )

  db.seals.put(number, other_seal)
  after = (
    answer(() => ballots.summary(user, db, asked)),
    answer(() => results.report(user, db, asked)),
    answer(() => voting.my_ranking(user, db, asked)),
  )

  proof_only(identical(before, after))
}
