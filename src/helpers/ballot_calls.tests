// Opening a ballot and voting in it, by calls to the server.
import calls { Edit, Seen }
import server/scenarios { TestClient }
import ../../share/plan { Plan, first_plan }
import ../drafts
import ../opening

// Returns the draft's id.
pub fn save_draft(designer: TestClient, wanted: Plan) -> Text {
  id = designer.send(Server.drafts.start())
  _ = designer.send(Server.drafts.save(id, Edit.of(first_plan(), wanted)))
  id
}

// Returns the ballot's number. The usual plan's versions are Flat, House and Generous.
pub fn open_ballot(
  designer: TestClient,
  wanted: Plan = first_plan(),
  deadline: Moment? = none,
) -> Int {
  designer.send(Server.opening.open(save_draft(designer, wanted), Seen.of(wanted), deadline))
}
