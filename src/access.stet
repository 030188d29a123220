// Who may see and do what. Queries and mutations look up drafts, ballots and the user's own
// rankings through these functions. Seals, and everyone else's rankings, are for teller.stet.
import calls
import server/backend { User }
import server/private_rows { Private }
import ../share/plan { Plan, Sheet }
import ./ballot { Ballot }
import ./roles { Role }
import ./state { State }

pub fn is_lead(user: User) -> Bool { user.role >= Role.lead.rank() }
pub fn is_admin(user: User) -> Bool { user.role >= Role.admin.rank() }

pub fn check_is_lead(user: User) {
  if not is_lead(user) {
    fail calls.forbidden("Only a lead designer can prepare a ballot.")
  }
}

// Returns none if the row is someone else's.
pub fn own<T>(user: User, stored: Private<T>) -> read T? {
  from stored

  claim (result is not none) == (stored.owner == user.id)

  stored.read(private_rows.read_as(user.id))
}

// ## Drafts

pub fn draft(db: State, user: User, id: Str) -> Plan {
  check_is_lead(user)
  if db.drafts.get(id) is some(stored) and own(user, stored) is some(found) { return found }
  fail calls.not_found("That draft isn't here. It may have been opened as a ballot, or deleted.")
}

// The newest come first.
pub fn draft_ids(db: State, user: User) -> List<Text> {
  if not is_lead(user) { return [] }
  db.drafts.all().reversed().keys().filter(id => db.drafts.get(id)?.owner == user.id)
}

// ## Ballots

// Every member may see every ballot.
pub fn find_ballot(db: State, number: Int) -> Ballot {
  db.ballots.get(number) else fail calls.not_found("There's no ballot with that number.")
}

// The newest come first.
pub fn ballot_numbers(db: State) -> List<Int> { db.ballots.all().reversed().keys() }

pub fn may_close(user: User, saved: Ballot) -> Bool {
  is_admin(user) or (is_lead(user) and saved.lead_id == user.id)
}

// ## Rankings

pub fn is_admitted(user: User, saved: Ballot) -> Bool { saved.admits(user.id) }

// The open ballots that have this person on their roll, oldest first. One with no roll isn't
// listed, since it would take their vote under a new invitation too.
pub fn open_with_place(db: State, id: Str, now: Moment) -> List<Int> {
  db.ballots.all().keys().filter(number => {
    db.ballots.get(number) is some(saved)
      and saved.is_open(now)
      and saved.roll is not none
      and saved.admits(id)
  })
}

pub fn ballot_to_vote_in(db: State, user: User, number: Int) -> Ballot {
  saved = find_ballot(db, number)
  if not is_admitted(user, saved) {
    fail calls.forbidden("You aren't on this ballot's roll, which was fixed when it opened.")
  }

  saved
}

// It's empty if they haven't voted.
pub fn own_ranking(db: State, user: User, number: Int, sheet: Sheet) -> List<Int> {
  stored = db.rankings.get((number, sheet.name, user.id)) else return []
  own(user, stored) else panic("a ranking is saved under its owner's id")
}

// Everyone may know how many have voted on each sheet. With the number who voted on either, they
// could tell how many voted on both.
pub fn turnout(db: State, number: Int, sheet: Sheet) -> Int {
  db.rankings.count_under((number, sheet.name))
}
