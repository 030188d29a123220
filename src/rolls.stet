// A ballot's roll, which is who may vote in it.
import unicode
import extra/text_order
import server/backend { User }
import server/members { Member }
import ./access
import ./account
import ./ballot { Voter }
import ./state { State, database }

// The roll of a ballot that opened now. It's saved in this order, so that it always reads the same.
pub fn draw_up(db: State, everyone: [Member]) -> List<Voter> {
  claim is_permutation(result, everyone
    .filter(it => not it.disabled)
    .map(it => Voter { id: it.id, name: db.names.row(it.id) else "", was_invited: it.invited }))

  var voters = List<Voter>()
  for member in everyone {
    if member.disabled { continue }
    name = account.name_of(db, member.id)
    voters.push(Voter { id: member.id, name, was_invited: member.invited })
  }

  // A page doesn't show extra spaces, so they don't affect the order.
  voters.sort_by(it => text_order.sort_key(unicode.words(it.name).join(" ")))
  voters
}

// All that members are shown of a voter.
pub data Listing { name: Text, was_invited: Bool }

fn listings(voters: [Voter]) -> List<Listing> {
  voters.map(it => Listing { name: it.name, was_invited: it.was_invited })
}

// It's none if the ballot is from before there were rolls.
export query of_ballot(_user: User, db: State, number: Int) -> List<Listing>? {
  claim succeeds == db.ballots.has(number)
  claim if succeeds { (result is none) == (db.ballots.row(number)?.roll is none) }
  claim if succeeds and result is some(shown) and db.ballots.row(number)?.roll is some(saved) {
    shown.size == saved.size and every i, it in saved {
      shown[i].name == it.name and shown[i].was_invited == it.was_invited
    }
  }

  listings(try access.find_ballot(db, number).roll)
}

// For a lead who is about to open a ballot.
export query upcoming(user: User) -> List<Listing> {
  access.check_is_lead(user)
  listings(draw_up(database.state(), database.members().list().items))
}
