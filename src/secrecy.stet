// Proofs that the calls about a ballot keep its secrets. Nothing calls these. Each one asks as
// any user, changes a secret, asks again, and claims that the answers are the same.
import calls { CallError }
import error
import server/backend { User }
import server/private_rows { Private }
import ../share/face { Face }
import ./ballots { Summary }
import ./results { Report }
import ./seal { Seal }
import ./state { State }
import ./voting

// A refusal could give a secret away too.
type Answer<T> = replied(T) | refused(CallError) | failed(error.Error)

fn answer<T>(ask: fn() -> T fails CallError | error.Error) -> Answer<T> {
  :replied(ask() catch failure {
    return match failure {
      CallError(refusal) => :refused(refusal)
      error.Error(fault) => :failed(fault)
    }
  })
}

// Add a field for each new query about ballots.
data Answers {
  list: Answer<List<Summary>>,
  summary: Answer<Summary>,
  report: Answer<Report?>,
  my_ranking: Answer<List<Int>>,
  figures: Answer<List<Face>>,
}

fn ask_everything(user: User, db: State, number: Int) -> Answers fails nothing {
  Answers {
    list: answer(() => ballots.list(user, db)),
    summary: answer(() => ballots.summary(user, db, number)),
    report: answer(() => results.report(user, db, number)),
    my_ranking: answer(() => voting.my_ranking(user, db, number)),
    figures: answer(() => voting.figures(user, db, number)),
  }
}

// No answer depends on what's in another member's saved ranking. So there's no running tally, and
// afterward there are only the totals that closing saved.
pub fn rankings_stay_private(
  edit db: State,
  user: User,
  asked: Int,
  key: (Int, Text),
  other_ranking: Private<List<Int>>,
) -> ProofOnly<Bool> fails nothing {
  claim result

  if key.1 == user.id or not db.rankings.has(key) { return proof_only(true) }
  before = ask_everything(user, db, asked)
  db.rankings.put(key, other_ranking)
  after = ask_everything(user, db, asked)
  proof_only(identical(before, after))
}

// No answer depends on which of the other members have voted, but only on how many.
pub fn voters_stay_unnamed(
  edit db: State,
  user: User,
  asked: Int,
  number: Int,
  voter: Text,
  abstainer: Text,
  other_ranking: Private<List<Int>>,
) -> ProofOnly<Bool> fails nothing {
  claim result

  if voter == user.id or not db.rankings.has((number, voter)) { return proof_only(true) }
  if abstainer == user.id or db.rankings.has((number, abstainer)) { return proof_only(true) }
  before = ask_everything(user, db, asked)
  db.rankings.remove((number, voter))
  db.rankings.put((number, abstainer), other_ranking)
  prove every n: Int {
    db.rankings.count_in(:under(n)) == (old db).rankings.count_in(:under(n))
  }

  after = ask_everything(user, db, asked)
  proof_only(identical(before, after))
}

// Apart from the outlines of the figures, no answer depends on the sealed labels, settings, twin or
// seed. They only show once closing has copied them into the ballot.
pub fn seals_stay_sealed(
  edit db: State,
  user: User,
  asked: Int,
  number: Int,
  other_seal: Private<Seal>,
) -> ProofOnly<Bool> fails nothing {
  claim result

  before = ask_everything(user, db, asked)
  db.seals.put(number, other_seal)
  after = ask_everything(user, db, asked)
  proof_only(identical(before, Answers { ..after, figures: before.figures }))
}
