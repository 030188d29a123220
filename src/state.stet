// What the server saves, and the rules that every change has to follow.
import server/members
import server/private_rows { Private, Reader }
import server/saved_state { Tx }
import server/store
import ../share/plan { Plan, Sheet }
import ./ballot { Ballot, BallotIndexes, Voter }
import ./counting
import ./roles { Role }
import ./seal { Seal }

// A form shows the message that follows each `where`.
pub type UserName = Text
  where not it.is_blank() and it.char_count() <= 100, "Enter a name of up to 100 characters."

// No account has this id, so no user owns a seal.
pub const seal_owner = "teller"

pub type State {
  // By user id. Show these to others, and not email addresses. Every account has one, so this is
  // also the record of which invitations were deleted (see `was_deleted`).
  pub names: store.Table<Text, UserName> = store.Table(),

  // By id. Each belongs to the lead who is working on it.
  pub drafts: store.Table<Text, Private<Plan>> = store.Table(),

  // These are both by the ballot's number.
  pub ballots: store.Table<Int, Ballot, store.InMemory, BallotIndexes> = store.Table(),
  pub seals: store.Table<Int, Private<Seal>> = store.Table(),

  // By ballot, sheet's name and member, so nobody can have two on a sheet. Each lists that member's
  // figure numbers, best first.
  pub rankings: store.Table<(Int, Text, Text), Private<List<Int>>> = store.Table(),

  // When each ballot's last reminder was sent, by the ballot's number.
  pub reminders: store.Table<Int, Moment> = store.Table(),
}

pub State is store.Tables { rankings as store.key_version(2, by: for_both_sizes) }

// Before there were sheets, a ranking's key was its ballot and its member.
fn for_both_sizes(was: (Int, Text)) -> (Int, Text, Text)? { (was.0, "both", was.1) }

// Whether someone on a roll has had their invitation deleted. Only that removes a name.
pub fn State.was_deleted(self, voter: Voter) -> Bool { not @names.has(voter.id) }

// A claim may look inside any private row. These are never compiled, so no query can.
pub spec fn State.sealed(self, number: Int) -> Seal? {
  (try @seals.row(number)).read(private_rows.read_as(seal_owner))
}

// It's empty if they haven't voted.
pub spec fn State.ranking_of(self, number: Int, sheet: Sheet, member_id: Text) -> [Int] {
  stored = @rankings.row((number, sheet.name, member_id)) else return []
  stored.read(private_rows.read_as(member_id)) else []
}

pub const database = saved_state.Database<State>.new()

// Users sign in with an email address that they've shown is theirs. Their session is in a cookie.
pub const store_options: saved_state.Options = saved_state.Options {
  members: members.Options {
    token_transport: :cookie,
    names: :confirmed_emails,
    top_role: Role.admin.rank(),  // so that an admin who leaves can be removed by another
  },
}

pub State is saved_state.Stored {
  keeps_members = true
  keeps_jobs = true
  staff_role = Role.admin.rank()  // The lowest rank for an export that takes `Staff`.

  // If a change breaks one of these, nothing is saved. Each is also proved for every mutation and
  // job.
  fn rules(before: State, after: State, edit tx: Tx) {
    // A new table won't compile until it's listed here.
    State { names: _, drafts: _, seals: _, ballots: _, rankings: _, reminders: _ } = after

    own_drafts =
      tx.keeps_rule("only its lead can change a draft", are_own_drafts(before, after, tx))
    proved require own_drafts

    opening = tx.keeps_rule(
      "only a lead opens a ballot, in their own name",
      is_opened_by_lead(before, after, tx),
    )
    proved require opening

    enrolling = tx.keeps_rule("a ballot is opened with a roll", is_opened_with_roll(before, after))
    proved require enrolling

    fixed = tx.keeps_rule(
      "all that can happen to a ballot is that it closes, once",
      only_closes(before, after),
    )
    proved require fixed

    closing = tx.keeps_rule(
      "only its lead, an admin or its deadline closes a ballot",
      is_closed_by_right(before, after, tx),
    )
    proved require closing

    own_rankings = tx.keeps_rule(
      "only its member can cast or change a ranking",
      are_own_rankings(before, after, tx),
    )
    proved require own_rankings

    in_time = tx.keeps_rule("nobody votes after closing", are_cast_in_time(before, after, tx))
    proved require in_time

    naming =
      tx.keeps_rule("only an admin can set someone else's name", may_set_names(before, after, tx))
    proved require naming

    reminding = tx.keeps_rule(
      "only its lead or an admin sends a reminder, of an open ballot with a roll",
      is_reminded_by_right(before, after, tx),
    )
    proved require reminding

    spaced = tx.keeps_rule(
      "a ballot's reminders are at least 24 hours apart",
      are_reminders_spaced(before, after, tx),
    )
    proved require spaced
  }

  // These say how the tables agree. A release that changes them, or any code that they call, also
  // tests the rows that are already saved, and doesn't start if one fails.
  fn invariants(before: State, after: State, edit checks: saved_state.Checks) {
    teller = private_rows.read_as(seal_owner)

    sealing = checks.keeps_rule(
      "a ballot has a seal, and one more figure than that has versions",
      are_sealed(before, after, teller),
    )
    proved require sealing

    complete = checks.keeps_rule(
      "a ranking places every figure once",
      are_complete(before, after, private_rows.read_as),
    )
    proved require complete

    on_sheets =
      checks.keeps_rule("a ranking is for one of its ballot's sheets", are_on_sheets(before, after))
    proved require on_sheets

    admitted =
      checks.keeps_rule("nobody outside a ballot's roll votes in it", are_admitted(before, after))
    proved require admitted

    unsealed = checks.keeps_rule("a result has the sealed versions", is_true_to_seal(before, after))
    proved require unsealed

    turned_out = checks.keeps_rule(
      "a sheet is counted exactly if it has a quorum, and then with every voter",
      is_true_to_turnout(before, after),
    )
    proved require turned_out

    counted = checks.keeps_rule(
      "a result's totals, verdict and marks are those of the saved rankings",
      is_true_to_rankings(before, after, private_rows.read_as),
    )
    proved require counted
  }
}

fn may_set_names(before: State, after: State, tx: Tx) -> Bool {
  tx.role >= Role.admin.rank()
    or after.names.all_changes(before.names, (id, _, _) => id == tx.user_id)
}

fn are_own_drafts(before: State, after: State, tx: Tx) -> Bool {
  after.drafts.all_old_rows(before.drafts, draft => draft.owner == tx.user_id)
    and after.drafts.all_new_values(before.drafts, draft => draft.owner, id => id == tx.user_id)
}

fn is_opened_by_lead(before: State, after: State, tx: Tx) -> Bool {
  after.ballots.all_new_values(
    before.ballots,
    it => it.lead_id,
    id => id == tx.user_id and tx.role >= Role.lead.rank(),
  )
}

// Otherwise it would be held under the old rules.
fn is_opened_with_roll(before: State, after: State) -> Bool {
  after.ballots.all_new_values(before.ballots, it => it.roll is not none, has_roll => has_roll)
}

fn only_closes(before: State, after: State) -> Bool {
  after.seals.all_old_rows(before.seals, _ => false)
    and after.ballots.all_changes(before.ballots, (_, old_ballot, new_ballot) => {
      was = old_ballot else return true
      was.outcome is none and new_ballot == Ballot { ..was, outcome: new_ballot?.outcome }
    })
}

fn is_closed_by_right(before: State, after: State, tx: Tx) -> Bool {
  after.ballots.all_changes(before.ballots, (_, _, new_ballot) => {
    saved = new_ballot else return true
    saved.outcome is none
      or saved.lead_id == tx.user_id
      or tx.role >= Role.admin.rank()
      or (saved.deadline is some(deadline) and deadline <= tx.now)
  })
}

fn is_reminded_by_right(before: State, after: State, tx: Tx) -> Bool {
  after.reminders.all_changes(before.reminders, (number, _, _) => {
    saved = after.ballots.get(number) else return false
    is_its_lead = saved.lead_id == tx.user_id and tx.role >= Role.lead.rank()
    (is_its_lead or tx.role >= Role.admin.rank())
      and saved.is_open(tx.now)
      and saved.roll is not none
  })
}

// Removing a reminder's time, or backdating it, would let the next one come sooner.
fn are_reminders_spaced(before: State, after: State, tx: Tx) -> Bool {
  after.reminders.all_changes(before.reminders, (_, last, latest) => {
    latest == tx.now and (if last is some(sent_at) { sent_at + 24h <= tx.now } else { true })
  })
}

fn is_true_to_seal(before: State, after: State) -> Bool {
  after.ballots.all_changes(before.ballots, (number, _, new_ballot) => {
    closed = new_ballot else return true
    outcome = closed.outcome else return true
    after.seals.get(number) == Private(seal_owner, outcome.seal)
  })
}

fn is_true_to_turnout(before: State, after: State) -> Bool {
  after.ballots.all_changes(before.ballots, (number, _, new_ballot) => {
    closed = new_ballot else return true
    outcome = closed.outcome else return true
    Sheet.all.all(sheet => {
      turnout = after.rankings.count_under((number, sheet.name))
      is_due = closed.question.sheets().has(sheet) and turnout >= closed.quorum()
      outcome.counted.get(sheet)?.tally.voters == (if is_due { some(turnout) } else { none })
    })
  })
}

fn are_own_rankings(before: State, after: State, tx: Tx) -> Bool {
  after.rankings.all_changes(before.rankings, (key, _, ranking) => {
    key.2 == tx.user_id and ranking?.owner == tx.user_id
  })
}

fn are_cast_in_time(before: State, after: State, tx: Tx) -> Bool {
  after.rankings.all_changes(before.rankings, (key, _, _) => {
    after.ballots.get(key.0) is some(voted_in) and voted_in.is_open(tx.now)
  })
}

fn are_on_sheets(before: State, after: State) -> Bool {
  after.rankings.all_changes(before.rankings, (key, _, _) => {
    after.ballots.get(key.0) is some(voted_in)
      and voted_in.question.sheets().any(it => it.name == key.1)
  })
}

fn are_admitted(before: State, after: State) -> Bool {
  after.rankings.all_changes(before.rankings, (key, _, _) => {
    after.ballots.get(key.0) is some(voted_in) and voted_in.admits(key.2)
  })
}

// Any query could call a function that made a Reader, so these are given theirs.
fn are_sealed(before: State, after: State, teller: Reader) -> Bool {
  after.ballots.all_changes(before.ballots, (number, old_ballot, new_ballot) => {
    old_ballot?.figure_count == new_ballot?.figure_count or fits_its_seal(after, number, teller)
  })
    and after.seals.all_changes(
      before.seals,
      (number, _, _) => fits_its_seal(after, number, teller),
    )
}

fn fits_its_seal(db: State, number: Int, teller: Reader) -> Bool {
  (some(saved), some(stored)) = (db.ballots.get(number), db.seals.get(number)) else return false
  stored.read(teller) is some(sealed) and saved.figure_count == sealed.versions.size + 1
}

fn are_complete(before: State, after: State, read_as: fn(Str) -> Reader) -> Bool {
  after.rankings.all_changes(before.rankings, (key, _, ranking) => {
    (some(stored), some(voted_in)) = (ranking, after.ballots.get(key.0)) else return false
    stored.read(read_as(stored.owner)) is some(figures) and voted_in.is_complete(figures)
  })
}

fn is_true_to_rankings(before: State, after: State, read_as: fn(Str) -> Reader) -> Bool {
  after.ballots.all_changes(before.ballots, (number, _, new_ballot) => {
    closed = new_ballot else return true
    outcome = closed.outcome else return true
    Sheet.all.all(sheet => {
      counted = outcome.counted.get(sheet) else return true
      cast = after.rankings.all().under((number, sheet.name)).values()
      rankings = outcome.seal.unshuffle_all(sheet, cast, read_as)
      counted.tally == counting.tally(rankings, outcome.seal.versions.size, outcome.seal.twin)
        and counted.ruling == closed.rule(counted.tally, rankings)
    })
  })
}
