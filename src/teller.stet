// The teller is the only code that looks inside an open ballot's seal (see the claim in main.stet).
import server/backend { User }
import server/private_rows
import ../share/face { Face }
import ./access
import ./state { State, seal_owner }

// The user's figures, starting with Fig. 1. These are bare outlines, and each figure's are at a
// different scale, so the twins' numbers don't match in a reply or in the page's source.
pub fn figures(db: State, user: User, number: Int) -> List<Face> {
  letter = access.find_ballot(db, number).question.letter
  stored = db.seals.get(number) else panic("a ballot is opened with its seal")
  seal = stored.read(private_rows.read_as(seal_owner)) else panic("the teller owns every seal")

  var faces = List<Face>()
  for i, shown in seal.shuffle(user.id) {
    faces.push(Face(letter, seal.version_in(shown).settings, scale: 11 + i))
  }

  faces
}
