// What the server saves, and the rules that every change has to follow.
import server/members
import server/private_rows { Private }
import server/saved_state { Tx }
import server/store
import ../share/plan { Plan }
import ./ballot { Ballot, BallotIndexes }
import ./roles { Role }
import ./seal { Seal }

// A form shows the message that follows each `where`.
pub type UserName = Text
  where not it.is_blank() and it.char_count() <= 100, "Enter a name of up to 100 characters."

// No account has this id, so no user owns a seal.
pub const seal_owner = "teller"

pub type State {
  // By user id. Show these to others, and not email addresses.
  pub names: store.Table<Text, UserName> = store.Table(),

  // By id. Each belongs to the lead who is working on it.
  pub drafts: store.Table<Text, Private<Plan>> = store.Table(),

  // These are both by the ballot's number.
  pub ballots: store.Table<Int, Ballot, store.InMemory, BallotIndexes> = store.Table(),
  pub seals: store.Table<Int, Private<Seal>> = store.Table(),

  // By ballot and member, so nobody can have two. Each lists that member's figure numbers, best
  // first.
  pub rankings: store.Table<(Int, Text), Private<List<Int>>> = store.Table(),
}

pub State is store.Tables

pub const database = saved_state.Database<State>.new()

// Users sign in with an email address that they've shown is theirs. Their session is in a cookie.
pub const store_options: saved_state.Options = saved_state.Options {
  members: members.Options {
    token_transport: :cookie,
    names: :confirmed_emails,
    top_role: Role.admin.rank(),  // so that an admin who leaves can be removed by another
  },
}

pub State is saved_state.Stored {
  keeps_members = true
  keeps_jobs = true
  staff_role = Role.admin.rank()  // The lowest rank for an export that takes `Staff`.

  // These run after every change, and are proved for every mutation and job.
  fn rules(before: State, after: State, edit tx: Tx) {
    State { names, drafts, ballots, seals, rankings } = after

    only_own_name = names.all_changes(before.names, (member_id, _, _) => member_id == tx.user_id)
    tx.guard_rule(
      "only an admin can set someone else's name",
      only_own_name or tx.role >= Role.admin.rank(),
    )

    only_own_drafts = drafts.all_old_rows(before.drafts, draft => draft.owner == tx.user_id)
      and drafts.all_new_values(before.drafts, draft => draft.owner, id => id == tx.user_id)
    kept_drafts = tx.keeps_rule("only its lead can change a draft", only_own_drafts)
    proved require kept_drafts

    opened_by_lead = ballots.all_new_values(
      before.ballots,
      it => it.lead_id,
      id => id == tx.user_id and tx.role >= Role.lead.rank(),
    )
    kept_opening = tx.keeps_rule("only a lead opens a ballot, in their own name", opened_by_lead)
    proved require kept_opening

    is_fixed = seals.all_old_rows(before.seals, _ => false)
      and ballots.all_changes(before.ballots, (_, old_ballot, new_ballot) => {
        was = old_ballot else return true
        was.outcome is none and new_ballot == Ballot { ..was, outcome: new_ballot?.outcome }
      })

    kept_fixed = tx.keeps_rule("all that can happen to a ballot is that it closes, once", is_fixed)
    proved require kept_fixed

    closed_by_right = ballots.all_changes(before.ballots, (_, _, new_ballot) => {
      saved = new_ballot else return true
      saved.outcome is none
        or saved.lead_id == tx.user_id
        or tx.role >= Role.admin.rank()
        or (saved.deadline is some(deadline) and deadline <= tx.now)
    })

    kept_closing =
      tx.keeps_rule("only its lead, an admin or its deadline closes a ballot", closed_by_right)
    proved require kept_closing

    only_own_ranking = rankings.all_changes(before.rankings, (key, _, ranking) => {
      key.1 == tx.user_id and ranking?.owner == tx.user_id
    })

    kept_own = tx.keeps_rule("only its member can cast or change a ranking", only_own_ranking)
    proved require kept_own

    in_time = rankings.all_changes(before.rankings, (key, _, _) => {
      ballots.get(key.0) is some(voted_in) and voted_in.is_open(tx.now)
    })

    kept_in_time = tx.keeps_rule("nobody votes after closing", in_time)
    proved require kept_in_time

    are_complete = rankings.all_changes(before.rankings, (key, _, ranking) => {
      (some(stored), some(voted_in)) = (ranking, ballots.get(key.0)) else return false
      stored.read(private_rows.read_as(stored.owner)) is some(figures)
        and voted_in.is_complete(figures)
    })

    tx.guard_rule("a ranking places every figure once", are_complete)
  }
}
