// These tests break each rule on purpose. The mutations never do, so nothing else would notice if a
// rule were weakened or removed.
import ../share/plan { first_plan }
import ./ballot { Counted, Voter }
import ./counting { Tally }
import ./helpers/samples { ranked }
import ./judging { Ruling }

const now = Moment.epoch() + 24h

fn ballot_by(lead_id: Str, deadline: Moment? = none) -> Ballot {
  Ballot {
    lead_id,
    question: first_plan().question,
    figure_count: 4,
    opened_at: Moment.epoch(),
    deadline,
    roll: roll_of(["ann", "bo", "cy", "di"]),
  }
}

fn roll_of(ids: [Str]) -> List<Voter> { ids.map(id => Voter { id, name: id, was_invited: false }) }

fn seal_with(twin: Size) -> Seal { Seal { versions: first_plan().versions, twin, seed: "seed" } }

fn open(edit db: State, number: Int, opened: Ballot, owner: Str = seal_owner) {
  db.ballots.insert(number, opened)
  db.seals.insert(number, Private(owner, seal_with(0)))
}

fn put_ranking(
  edit db: State,
  number: Int,
  member_id: Str,
  ranking: List<Int> = [1, 2, 3, 4],
  sheet: Sheet = :both,
) {
  db.rankings.put((number, sheet.name, member_id), Private(member_id, ranking))
}

// This is the ruling for the fourth ballot of the sample, below.
const honest_ruling = Ruling {
  verdict: :could_be_luck,
  marks: [:could_be_luck, :unmarked, :unmarked],
  needed: 4,
}

fn close(
  edit db: State,
  number: Int,
  twin: Size = 0,
  closed_at: Moment = now,
  tally: Tally? = none,
  ruling: Ruling = honest_ruling,
  sheet: Sheet = :both,
) {
  var closed = db.ballots.get(number) else never
  var counted = Map<Sheet, Counted>()
  if tally is some(totals) { counted[sheet] = Counted { tally: totals, ruling } }
  closed.outcome = ballot.Outcome { closed_at, seal: seal_with(twin), counted }
  db.ballots.put(number, closed)
}

fn figures_for(member_id: Str, letters: Str, sheet: Sheet = :both) -> List<Int> {
  ranked(letters).map(it => (seal_with(0).shuffle(sheet, member_id).find(it) else never) + 1)
}

// Lena has a draft and seven ballots. Ann has voted in the first, the second's deadline is now, the
// third has closed, the fourth has enough rankings to count, and the fifth is one short. The sixth
// is by size. On Text it has the fourth's rankings, and on Display it's one short. The seventh has
// no roll. The fourth had a reminder 24 hours ago, and the fifth just after that.
fn sample_state() -> State {
  var sample = State {}
  sample.drafts.insert("draft", Private("lena", first_plan()))
  open(edit sample, 1, ballot_by("lena"))
  open(edit sample, 2, ballot_by("lena", now))
  open(edit sample, 3, ballot_by("lena"))
  put_ranking(edit sample, 1, "ann")
  close(edit sample, 3)
  open(edit sample, 4, ballot_by("lena"))
  put_ranking(edit sample, 4, "ann")
  put_ranking(edit sample, 4, "bo")
  put_ranking(edit sample, 4, "cy", [4, 2, 3, 1])
  put_ranking(edit sample, 4, "di", figures_for("di", "CB*A"))
  open(edit sample, 5, ballot_by("lena"))
  for member_id in ["ann", "bo", "cy"] {
    put_ranking(edit sample, 5, member_id, figures_for(member_id, "A*BC"))
  }

  var by_size = ballot_by("lena")
  by_size.question.sizes = :apart
  open(edit sample, 6, by_size)
  for (member_id, letters) in [("ann", "C*BA"), ("bo", "AC*B"), ("cy", "CA*B"), ("di", "CB*A")] {
    put_ranking(edit sample, 6, member_id, figures_for(member_id, letters, :text), :text)
    if member_id != "di" { put_ranking(edit sample, 6, member_id, sheet: :display) }
  }

  open(edit sample, 7, Ballot { ..ballot_by("lena"), roll: none })
  sample.reminders.insert(4, now - 24h)
  sample.reminders.insert(5, now - 24h + 1ms)
  sample
}

// The first rule that the change breaks. A test names it, so that it can't pass by breaking
// another.
fn broken_by(user_id: Str, role: Role = :member, make_edit: fn(edit State)) -> Text? {
  before = sample_state()
  var after = copy before, tx = saved_state.fake_tx(user_id, now, role.rank())
  make_edit(edit after)
  saved_state.run_rules(before, after, edit tx)
  tx.broken_rule.map(it => "{it}")
}

test "only an admin can set someone else's name" {
  rule = "only an admin can set someone else's name"
  expect broken_by("ann", db => db.names.put("ann", "Ann")) is none
  expect broken_by("bo", :lead, db => db.names.put("ann", "Ann")) == rule
  expect broken_by("bo", :admin, db => db.names.put("ann", "Ann")) is none
}

test "only its lead can change a draft" {
  rule = "only its lead can change a draft"
  expect broken_by("lena", :lead, db => db.drafts.remove("draft")) is none
  expect broken_by("bo", :admin, db => db.drafts.remove("draft")) == rule
  expect broken_by("bo", :admin, db => db.drafts.put("new", Private("lena", first_plan()))) == rule
}

test "only a lead opens a ballot, in their own name" {
  rule = "only a lead opens a ballot, in their own name"
  expect broken_by("lena", :lead, db => open(edit db, 9, ballot_by("lena"))) is none
  expect broken_by("max", :lead, db => open(edit db, 9, ballot_by("lena"))) == rule
  expect broken_by("ann", db => open(edit db, 9, ballot_by("ann"))) == rule
}

test "a ballot is opened with a roll" {
  unlisted = Ballot { ..ballot_by("lena"), roll: none }
  expect broken_by("lena", :lead, db => open(edit db, 9, unlisted))
    == "a ballot is opened with a roll"
}

test "a ballot has a seal, and one more figure than that has versions" {
  rule = "a ballot has a seal, and one more figure than that has versions"
  expect broken_by("lena", :lead, db => db.ballots.put(9, ballot_by("lena"))) == rule
  expect broken_by("lena", :lead, db => db.seals.put(9, Private(seal_owner, seal_with(0)))) == rule
  expect broken_by("lena", :lead, db => open(edit db, 9, ballot_by("lena"), owner: "lena")) == rule

  miscounted = Ballot { ..ballot_by("lena"), figure_count: each(3, 5) }
  expect broken_by("lena", :lead, db => open(edit db, 9, miscounted)) == rule
}

test "all that can happen to a ballot is that it closes, once" {
  rule = "all that can happen to a ballot is that it closes, once"
  expect broken_by("lena", :admin, db => db.ballots.put(1, ballot_by("lena", now + 1h))) == rule
  expect broken_by("lena", :admin, db => db.ballots.remove(1)) == rule
  expect broken_by("lena", :admin, db => db.ballots.put(3, ballot_by("lena"))) == rule
  expect broken_by("lena", :admin, db => close(edit db, 3, closed_at: now + 1h)) == rule
  expect broken_by("lena", :admin, db => db.seals.put(1, Private(seal_owner, seal_with(1)))) == rule
  expect broken_by("lena", :admin, db => db.seals.put(1, Private("lena", seal_with(0)))) == rule

  var split = ballot_by("lena")
  split.question.sizes = :apart
  expect broken_by("lena", :admin, db => db.ballots.put(1, split)) == rule

  packed = Ballot { ..ballot_by("lena"), roll: roll_of(["ann", "bo", "cy", "di", "ed"]) }
  expect broken_by("lena", :admin, db => db.ballots.put(1, packed)) == rule
}

test "only its member can cast or change a ranking" {
  rule = "only its member can cast or change a ranking"
  expect broken_by("ann", db => put_ranking(edit db, 1, "ann", [4, 3, 2, 1])) is none
  expect broken_by("lena", :admin, db => put_ranking(edit db, 1, each("ann", "bo"), [4, 3, 2, 1]))
    == rule
  expect broken_by(each("ann", "lena"), :admin, db => db.rankings.remove((1, "both", "ann")))
    == rule
}

test "nobody votes after closing" {
  rule = "nobody votes after closing"
  expect broken_by("bo", db => put_ranking(edit db, each(2, 3), "bo")) == rule
}

test "nobody outside a ballot's roll votes in it" {
  rule = "nobody outside a ballot's roll votes in it"
  expect broken_by("di", db => put_ranking(edit db, 1, "di")) is none
  expect broken_by("ed", :admin, db => put_ranking(edit db, 1, "ed")) == rule
}

test "a ranking is for one of its ballot's sheets" {
  rule = "a ranking is for one of its ballot's sheets"
  sheet = each(Sheet.text, Sheet.display)
  expect broken_by("di", db => put_ranking(edit db, 6, "di", sheet: sheet)) is none
  expect broken_by("di", db => put_ranking(edit db, 6, "di", sheet: :both)) == rule
  expect broken_by("di", db => put_ranking(edit db, 1, "di", sheet: sheet)) == rule
}

test "a ranking places every figure once" {
  rule = "a ranking places every figure once"
  expect broken_by("bo", db => put_ranking(edit db, 1, "bo", [1, 1, 2, 3])) == rule
  expect broken_by("bo", db => put_ranking(edit db, 1, "bo", [1, 2, 3])) == rule
}

test "only its lead, an admin or its deadline closes a ballot" {
  rule = "only its lead, an admin or its deadline closes a ballot"
  expect broken_by("lena", :lead, db => close(edit db, 1)) is none
  expect broken_by("max", :admin, db => close(edit db, 1)) is none
  expect broken_by("", db => close(edit db, 2)) is none
  expect broken_by(each("max", ""), :lead, db => close(edit db, 1)) == rule
}

test "a result has the sealed versions" {
  rule = "a result has the sealed versions"
  expect broken_by("lena", :lead, db => close(edit db, 1, twin: 1)) == rule
}

test "a sheet is counted exactly if it has a quorum, and then with every voter" {
  rule = "a sheet is counted exactly if it has a quorum, and then with every voter"
  expect broken_by("lena", :lead, db => close(edit db, 4, tally: none)) == rule

  stuffed = Tally { voters: 3, place_totals: [3, 6, 9], gap_total: 0 }
  expect broken_by("lena", :lead, db => close(edit db, 1, tally: stuffed)) == rule
  expect broken_by("lena", :lead, db => close(edit db, 5, tally: stuffed)) == rule
  expect broken_by("lena", :lead, db => close(edit db, 5)) is none
}

// In their own shuffles, the four ranked C*BA, AC*B, CA*B and CB*A, where the star is A's
// duplicate.
test "a result's totals, verdict and marks are those of the saved rankings" {
  rule = "a result's totals, verdict and marks are those of the saved rankings"
  honest = Tally { voters: 4, place_totals: [9, 10, 5], gap_total: 2 }
  expect broken_by("lena", :lead, db => close(edit db, 4, tally: honest)) is none

  rigged = each(
    Tally { ..honest, place_totals: [5, 10, 9] },
    Tally { ..honest, place_totals: [9, 10] },
    Tally { ..honest, gap_total: 3 },
  )
  expect broken_by("lena", :lead, db => close(edit db, 4, tally: rigged)) == rule

  for ruling in [
    Ruling { ..honest_ruling, verdict: :too_close },
    Ruling { ..honest_ruling, verdict: :clear },
    Ruling { ..honest_ruling, marks: [:too_close, :unmarked, :unmarked] },
    Ruling { ..honest_ruling, needed: 3 },
    judging.rule(honest, [], must_beat_guessing: false),
  ] {
    expect broken_by("lena", :lead, db => close(edit db, 4, tally: honest, ruling: ruling)) == rule
  }
}

test "each sheet's count is of its own voters, and their rankings on it" {
  honest = Tally { voters: 4, place_totals: [9, 10, 5], gap_total: 2 }
  expect broken_by("lena", :lead, db => close(edit db, 6, tally: honest, sheet: :text)) is none

  rule = "a sheet is counted exactly if it has a quorum, and then with every voter"
  expect broken_by("lena", :lead, db => close(edit db, 6)) == rule
  for sheet in [Sheet.both, Sheet.display] {
    expect broken_by("lena", :lead, db => close(edit db, 6, tally: honest, sheet: sheet)) == rule
  }

  rigged = Tally { ..honest, place_totals: [5, 10, 9] }
  expect broken_by("lena", :lead, db => close(edit db, 6, tally: rigged, sheet: :text))
    == "a result's totals, verdict and marks are those of the saved rankings"
}

test "only its lead or an admin sends a reminder, of an open ballot with a roll" {
  rule = "only its lead or an admin sends a reminder, of an open ballot with a roll"
  expect broken_by("lena", :lead, db => db.reminders.put(1, now)) is none
  expect broken_by("max", :admin, db => db.reminders.put(1, now)) is none
  expect broken_by("max", :lead, db => db.reminders.put(1, now)) == rule
  expect broken_by("lena", db => db.reminders.put(1, now)) == rule
  expect broken_by("lena", :lead, db => db.reminders.put(each(2, 3, 7, 9), now)) == rule
}

test "a ballot's reminders are at least 24 hours apart" {
  rule = "a ballot's reminders are at least 24 hours apart"
  expect broken_by("lena", :lead, db => db.reminders.put(4, now)) is none
  expect broken_by("max", :admin, db => db.reminders.put(5, now)) == rule
  expect broken_by("lena", :lead, db => db.reminders.remove(5)) == rule
  expect broken_by("lena", :lead, db => db.reminders.put(1, now - 1h)) == rule
}
