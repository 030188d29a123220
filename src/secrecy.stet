// Proofs that the calls about a ballot keep its secrets. Nothing calls these. Each one asks as
// any user, changes a secret, asks again, and claims that the answers are the same.
import calls { CallError }
import error
import server/backend { Now, Staff, Tx, User }
import server/private_rows { Private }
import ../share/face { Face }
import ../share/plan { Sheet }
import ./ballots { Summary }
import ./counting { Proof }
import ./drafts
import ./people
import ./reminders { Progress }
import ./results { Report }
import ./rolls { Listing }
import ./seal { Seal }
import ./state { State }
import ./voting

// A refusal could give a secret away too.
type Answer<T> = replied(T) | refused(CallError) | failed(error.Error)

fn answer<T>(ask: fn() -> T fails CallError | error.Error) -> Answer<T> {
  :replied(ask() catch failure {
    return match failure {
      CallError(refusal) => :refused(refusal)
      error.Error(fault) => :failed(fault)
    }
  })
}

// Add a field for each new query about ballots.
data Answers {
  list: Answer<List<Summary>>,
  summary: Answer<Summary>,
  report: Answer<Report?>,
  roll: Answer<List<Listing>?>,
  progress: Answer<Progress?>,
  at_stake: Answer<List<Int>>,
  my_rankings: Answer<Map<Sheet, List<Int>>>,
  figures: Answer<Map<Sheet, List<Face>>>,
}

// The ballot that's asked about, and the person whom an admin asks about.
pub data Inquiry { number: Int, admin: Staff, now: Now, person_id: Text }

fn ask_everything(user: User, db: State, asked: Inquiry) -> Answers fails nothing {
  number = asked.number
  Answers {
    list: answer(() => ballots.list(user, db)),
    summary: answer(() => ballots.summary(user, db, number)),
    report: answer(() => results.report(user, db, number)),
    roll: answer(() => rolls.of_ballot(user, db, number)),
    progress: answer(() => reminders.progress(user, db, number)),
    at_stake: answer(() => people.votes_at_stake(asked.admin, db, asked.now, asked.person_id)),
    my_rankings: answer(() => voting.my_rankings(user, db, number)),
    figures: answer(() => voting.figures(user, db, number)),
  }
}

// No answer depends on what's in another member's saved ranking. So there's no running tally, and
// afterward there are only the totals that closing saved.
pub fn rankings_stay_private(
  edit db: State,
  user: User,
  asked: Inquiry,
  key: (Int, Text, Text),
  other_ranking: Private<List<Int>>,
) -> ProofOnly<Bool> fails nothing {
  claim result

  proof maps_go_by_entries()
  if key.2 == user.id or not db.rankings.has(key) { return proof_only(true) }
  before = ask_everything(user, db, asked)
  db.rankings.put(key, other_ranking)
  after = ask_everything(user, db, asked)

  // The proof is quicker if it takes the queries one at a time.
  prove identical(before.list, after.list)
  prove identical(before.summary, after.summary)
  prove identical(before.report, after.report)
  prove identical(before.my_rankings, after.my_rankings)
  prove identical(before.figures, after.figures)
  proof_only(identical(before, after))
}

// No answer depends on which of the other members have voted on a sheet, but only on how many.
pub fn voters_stay_unnamed(
  edit db: State,
  user: User,
  asked: Inquiry,
  number: Int,
  sheet: Sheet,
  voter: Text,
  abstainer: Text,
  other_ranking: Private<List<Int>>,
) -> ProofOnly<Bool> fails nothing {
  claim result

  proof maps_go_by_entries()
  if voter == user.id or not db.rankings.has((number, sheet.name, voter)) {
    return proof_only(true)
  }

  if abstainer == user.id or db.rankings.has((number, sheet.name, abstainer)) {
    return proof_only(true)
  }

  before = ask_everything(user, db, asked)
  db.rankings.remove((number, sheet.name, voter))
  db.rankings.put((number, sheet.name, abstainer), other_ranking)
  prove every n: Int {
    every it: Sheet {
      db.rankings.count_in(:under((n, it.name))) == (old db).rankings.count_in(:under((n, it.name)))
    }
  }

  prove every it: Sheet {
    db.ranking_of(asked.number, it, user.id) == (old db).ranking_of(asked.number, it, user.id)
  }

  after = ask_everything(user, db, asked)

  // The proof is quicker if it takes the queries one at a time.
  prove identical(before.my_rankings, after.my_rankings)
  prove identical(before.list, after.list)
  prove identical(before.summary, after.summary)
  prove identical(before.report, after.report)
  prove identical(before.figures, after.figures)
  proof_only(identical(before, after))
}

// Apart from the outlines of its own figures, no answer depends on a seal's labels, settings, twin
// or seed. They only show once closing has copied them into the ballot.
pub fn seals_stay_sealed(
  edit db: State,
  user: User,
  asked: Inquiry,
  number: Int,
  other_seal: Private<Seal>,
) -> ProofOnly<Bool> fails nothing {
  claim result

  proof maps_go_by_entries()
  before = ask_everything(user, db, asked)
  db.seals.put(number, other_seal)
  after = ask_everything(user, db, asked)

  // The proof is quicker if it takes the queries one at a time.
  prove identical(before.list, after.list)
  prove identical(before.summary, after.summary)
  prove identical(before.report, after.report)
  prove identical(before.my_rankings, after.my_rankings)
  proof_only(
    identical(before, Answers { ..after, figures: before.figures })
      and (asked.number == number or identical(before.figures, after.figures))
  )
}

// Drafting another round is the one call that copies versions to where a user can read them. What
// it answers and what it saves don't depend on any seal.
// allow(lost-edit): the second run is only compared with the first.
pub fn no_draft_copies_a_seal(
  edit db: State,
  edit tx: Tx,
  user: User,
  copied_number: Int,
  number: Int,
  other_seal: Private<Seal>,
) -> ProofOnly<Bool> fails nothing {
  claim result

  var other_db = copy db, other_tx = copy tx
  other_db.seals.put(number, other_seal)
  before = answer(() => drafts.start_from(user, edit db, edit tx, copied_number))
  after = answer(() => drafts.start_from(user, edit other_db, edit other_tx, copied_number))
  proof_only(
    identical(before, after) and every id: Text { db.drafts.row(id) == other_db.drafts.row(id) }
  )
}

// ## The figures
// These compare two stores that have the same ballot, and may differ in everything else.

// A member's figures are the same whatever the versions' labels and ids are.
pub proof fn figures_carry_no_labels(
  user: User,
  db: State,
  other_db: State,
  number: Int,
  sheet: Sheet,
  sealed: Seal,
  other: Seal,
) {
  require db.ballots.row(number) == other_db.ballots.row(number)
  require db.sealed(number) == sealed and other_db.sealed(number) == other
  require other.twin == sealed.twin and other.seed == sealed.seed
  require other.versions.map(it => it.settings) == sealed.versions.map(it => it.settings)
  require sealed.shuffle(sheet, user.id) returns _  // as it does whenever `figures` returns
  claim if voting.figures(user, db, number) returns seen
      and voting.figures(user, other_db, number) returns other_seen {
    seen.get(sheet) == other_seen.get(sheet)
  }

  prove sealed.versions.size == other.versions.size
  prove every i, it in sealed.versions { it.settings == other.versions[i].settings }
  prove sealed.shuffle(sheet, user.id) == other.shuffle(sheet, user.id)
  prove if voting.figures(user, db, number) returns seen
      and voting.figures(user, other_db, number) returns other_seen
      and seen.get(sheet) is some(a)
      and other_seen.get(sheet) is some(b) {
    a.size == b.size and every i, it in sealed.shuffle(sheet, user.id) {
      sealed.version_in(it).settings == other.version_in(it).settings and a[i] == b[i]
    }
  }
}

// They're also the same if the twins trade places, so they don't tell which one is counted.
pub proof fn figures_hide_the_counted_twin(
  user: User,
  db: State,
  other_db: State,
  number: Int,
  sheet: Sheet,
  sealed: Seal,
  other: Seal,
) {
  require db.ballots.row(number) == other_db.ballots.row(number)
  require db.sealed(number) == sealed and other_db.sealed(number) == other
  require other.twin == sealed.twin and other.versions == sealed.versions
  require other.shuffle(sheet, user.id)
    == sealed.shuffle(sheet, user.id).map(it => other_twin(it, sealed.twin))
  claim if voting.figures(user, db, number) returns seen
      and voting.figures(user, other_db, number) returns other_seen {
    seen.get(sheet) == other_seen.get(sheet)
  }
}

spec fn other_twin(shown: Proof, twin: Size) -> Proof {
  match shown {
    :duplicate => :version(twin)
    :version(version) => if version == twin { :duplicate } else { shown }
  }
}
