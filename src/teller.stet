// The teller is the only code that looks inside an open ballot's seal, or at everyone's rankings.
// A claim in main.stet names these two functions. They share no helper that opens a seal, since any
// query could then call it.
import server/backend { User }
import server/private_rows
import ../share/face { Face }
import ../share/plan { Sheet }
import ./access
import ./ballot { Counted, Outcome }
import ./counting { tally }
import ./state { State, seal_owner }

// The figures on one of the user's sheets, starting with the first. These are bare outlines, and
// each figure's are at a different scale from any other's on either sheet. So the numbers in a
// reply or in the page's source match neither for the twins, nor for one version at its two sizes.
pub fn figures(db: State, user: User, number: Int, sheet: Sheet) -> List<Face> {
  claim if succeeds {
    db.ballots.row(number) is some(saved)
      and db.sealed(number) is some(sealed)
      and result.size == sealed.versions.size + 1
      and every i, shown in sealed.shuffle(sheet, user.id) {
        result[i] == Face(
          saved.question.letter,
          sealed.version_in(shown).settings,
          scale: first_scale(sheet) + i,
        )
      }
  }

  letter = access.find_ballot(db, number).question.letter
  stored = db.seals.get(number) else panic("a ballot is opened with its seal")
  seal = stored.read(private_rows.read_as(seal_owner)) else panic("the teller owns every seal")

  var faces = List<Face>()
  for i, shown in seal.shuffle(sheet, user.id) {
    faces.push(Face(letter, seal.version_in(shown).settings, scale: first_scale(sheet) + i))
  }

  faces
}

pub table first_scale(sheet: Sheet) -> Int {
  :both or :text => 11
  :display       => 21
}

// Counts each sheet's rankings, and saves only their totals and the ruling with the ballot. So no
// query ever has to read another member's ranking, or to judge anything.
pub fn close(edit db: State, number: Int, closed_at: Moment) {
  // The numbers are written out, so that lowering a quorum breaks this.
  claim db.ballots.row(number) is some(closed)
    and closed.outcome is some(outcome)
    and every sheet: Sheet {
      outcome.counted.has(sheet)
        == (closed.question.sheets().has(sheet)
          and db.rankings.count_under((number, sheet.name))
            >= if closed.roll is none { 3 } else { 4 })
    }

  var ballot = db.ballots.get(number) else panic("the caller has found this ballot")
  stored = db.seals.get(number) else panic("a ballot is opened with its seal")
  seal = stored.read(private_rows.read_as(seal_owner)) else panic("the teller owns every seal")

  var counted = Map<Sheet, Counted>()
  for sheet in ballot.question.sheets() {
    cast = db.rankings.all().under((number, sheet.name)).values()
    rankings = seal.unshuffle_all(sheet, cast, private_rows.read_as)
    if rankings.size < ballot.quorum() { continue }
    totals = tally(rankings, seal.versions.size, seal.twin)
    counted[sheet] = Counted { tally: totals, ruling: ballot.rule(totals, rankings) }
  }

  ballot.outcome = Outcome { closed_at, seal, counted }
  db.ballots.put(number, ballot)
}
