// Proofs that a ballot by size keeps its two sheets apart, in the count and in the figures. Nothing
// calls these.
import server/backend { User }
import ../share/plan { Sheet }
import ./state { State }
import ./teller
import ./voting

// If two stores have the same ballot, and the same rankings on one of its sheets, closing saves the
// same count for that sheet. They may differ in everything else, such as who ranked the other, and
// how.
pub fn sizes_are_counted_apart(
  edit db: State,
  edit other_db: State,
  number: Int,
  closed_at: Moment,
  sheet: Sheet,
) -> ProofOnly<Bool> fails nothing {
  proved require identical(db.ballots.row(number), other_db.ballots.row(number))
  proved require identical(db.seals.row(number), other_db.seals.row(number))
  proved require identical(
    db.rankings.all().under((number, sheet.name)).values(),
    other_db.rankings.all().under((number, sheet.name)).values(),
  )
  claim result

  teller.close(edit db, number, closed_at)
  teller.close(edit other_db, number, closed_at)
  proof_only(
    db.ballots.row(number)?.outcome?.counted.get(sheet)
      == other_db.ballots.row(number)?.outcome?.counted.get(sheet)
  )
}

// No text figure is sent at the scale of a display figure, at which one version's numbers would
// match.
pub proof fn sizes_share_no_scale(user: User, db: State, number: Int) {
  claim if voting.figures(user, db, number) returns seen
      and seen.get(:text) is some(text)
      and seen.get(:display) is some(display) {
    every small in text {
      every large in display { small.scale != large.scale }
    }
  }
}
