// The teller is the only code that looks inside an open ballot's seal, or at everyone's rankings.
// A claim in main.stet names these two functions. They share no helper that opens a seal, since any
// query could then call it.
import server/backend { User }
import server/private_rows { Private, Reader }
import ../share/design { Letter }
import ../share/face { Face }
import ../share/plan { Sheet }
import ./access
import ./ballot { Ballot, Counted, Outcome }
import ./counting { tally }
import ./seal { Seal }
import ./state { State, seal_owner }

// The figures on each of the user's sheets, starting with the first. These are bare outlines, and
// each figure's are at a different scale from any other's on either sheet. So the numbers in a
// reply or in the page's source match neither for the twins, nor for one version at its two sizes.
pub fn figures(db: State, user: User, number: Int) -> Map<Sheet, List<Face>> {
  claim if succeeds {
    db.ballots.row(number) is some(saved)
      and db.sealed(number) is some(sealed)
      and result.keys() == saved.question.sheets()
      and every sheet, faces in result {
        are_drawn(faces, sealed, saved.question.letter, sheet, user.id)
      }
  }

  question = access.find_ballot(db, number).question
  stored = db.seals.get(number) else panic("a ballot is opened with its seal")
  seal = stored.read(private_rows.read_as(seal_owner)) else panic("the teller owns every seal")
  Map.of(question.sheets(), sheet => (sheet, draw(seal, question.letter, sheet, user.id)))
}

fn draw(seal: Seal, letter: Letter, sheet: Sheet, member_id: Str) -> List<Face> {
  claim are_drawn(result, seal, letter, sheet, member_id)

  var faces = List<Face>()
  for i, shown in seal.shuffle(sheet, member_id) {
    faces.push(Face(letter, seal.version_in(shown).settings, scale: first_scale(sheet) + i))
  }

  faces
}

spec fn are_drawn(faces: [Face], seal: Seal, letter: Letter, sheet: Sheet, member_id: Str) -> Bool {
  faces.size == seal.versions.size + 1
    and every i, shown in seal.shuffle(sheet, member_id) {
      faces[i] == Face(letter, seal.version_in(shown).settings, scale: first_scale(sheet) + i)
    }
    and every i, it in faces { it.scale == first_scale(sheet) + i }
}

pub table first_scale(sheet: Sheet) -> Int {
  :both or :text => 11
  :display       => 21
}

// Counts each sheet's rankings, and saves only their totals and the ruling with the ballot. So no
// query ever has to read another member's ranking, or to judge anything.
pub fn close(edit db: State, number: Int, closed_at: Moment) {
  claim db.ballots.row(number) is some(closed)
    and closed.outcome is some(outcome)
    and db.seals.row(number) == Private(seal_owner, outcome.seal)
    and every sheet in Sheet.all {
      outcome.counted.get(sheet)?.tally.voters == voters_to_count(db, number, closed, sheet)
    }

  var ballot = db.ballots.get(number) else panic("the caller has found this ballot")
  stored = db.seals.get(number) else panic("a ballot is opened with its seal")
  seal = stored.read(private_rows.read_as(seal_owner)) else panic("the teller owns every seal")

  var outcome = Outcome { closed_at, seal, counted: Map() }
  match ballot.question.sizes {
    :together => count(edit outcome, db, number, ballot, :both, private_rows.read_as)
    :apart => {
      count(edit outcome, db, number, ballot, :text, private_rows.read_as)
      count(edit outcome, db, number, ballot, :display, private_rows.read_as)
    }
  }

  prove every sheet: Sheet {
    outcome.counted.get(sheet)?.tally.voters == voters_to_count(db, number, ballot, sheet)
  }

  ballot.outcome = outcome
  db.ballots.put(number, ballot)
}

// The numbers are written out, so that lowering a quorum breaks the claim.
spec fn voters_to_count(db: State, number: Int, ballot: Ballot, sheet: Sheet) -> Int? {
  turnout = db.rankings.count_in(:under((number, sheet.name)))
  if not ballot.question.sheets().has(sheet) { return none }
  if turnout < (if ballot.roll is none { 3 } else { 4 }) { none } else { turnout }
}

// Adds a sheet's count to the outcome, unless too few voted on it. Any query could call a function
// that made a Reader, so this is given the means to.
fn count(
  edit outcome: Outcome,
  db: State,
  number: Int,
  ballot: Ballot,
  sheet: Sheet,
  read_as: fn(Str) -> Reader,
) {
  cast = db.rankings.all().under((number, sheet.name)).values()
  rankings = outcome.seal.unshuffle_all(sheet, cast, read_as)
  if rankings.size < ballot.quorum() { return }
  totals = tally(rankings, outcome.seal.versions.size, outcome.seal.twin)
  outcome.counted[sheet] = Counted { tally: totals, ruling: ballot.rule(totals, rankings) }
}
