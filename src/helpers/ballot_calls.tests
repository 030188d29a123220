// Opening a ballot and voting in it, by calls to the server.
import calls { Edit, Seen }
import server/scenarios { TestClient }
import ../../share/face { ink_of }
import ../../share/plan { Plan, Sheet, first_plan }
import ../ballots
import ../drafts
import ../opening
import ../voting

// ## Opening

// Returns the draft's id.
pub fn save_draft(designer: TestClient, wanted: Plan) -> Text {
  id = designer.send(Server.drafts.start())
  _ = designer.send(Server.drafts.save(id, Edit.of(first_plan(), wanted)))
  id
}

// Returns the ballot's number. The usual plan's versions are Flat, House and Generous.
pub fn open_ballot(
  designer: TestClient,
  wanted: Plan = first_plan(),
  deadline: Moment? = none,
) -> Int {
  designer.send(Server.opening.open(save_draft(designer, wanted), Seen.of(wanted), deadline))
}

// ## Voting

// The call that casts these figure numbers, best first.
pub fn casting(
  number: Int,
  ranking: List<Int>,
  replaces: List<Int> = [],
  sheet: Sheet = :both,
) -> calls.ExportCall<()> {
  Server.voting.cast(number, ranking, Seen.of(replaces), sheet)
}

pub fn cast_by(member: TestClient, number: Int, sheet: Sheet = :both) -> List<Int> {
  member.send(Server.voting.my_rankings(number))[sheet]
}

// How many have voted on each sheet.
pub fn turnouts(member: TestClient, number: Int) -> List<Int> {
  member.send(Server.ballots.summary(number)).sheets.map(it => it.turnout)
}

// A member with a ruler. In the usual plan, Flat overshoots by 0, House by 10 and Generous by 22.
pub fn overshoots(member: TestClient, number: Int, sheet: Sheet = :both) -> List<Int> {
  member.send(Server.voting.figures(number))[sheet]
    .map(it => -ink_of(it.set("o").glyphs[0].path).bottom / it.scale)
}

// Ranks the figures that have these overshoots, best first. The twins go side by side, unless
// theirs is listed twice.
pub fn vote_by_eye(member: TestClient, number: Int, wanted: [Int], sheet: Sheet = :both) {
  measured = overshoots(member, number, sheet)
  var ranking = List<Int>()
  for overshoot in wanted {
    for i, seen in measured {
      if seen != overshoot or ranking.has(i + 1) { continue }
      ranking.push(i + 1)
      if wanted.count(it => it == overshoot) > 1 { break }
    }
  }

  member.send(casting(number, ranking, cast_by(member, number, sheet), sheet))
}
