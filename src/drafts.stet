// A lead designer's drafts, which nobody else sees.
import server/backend { Tx, User }
import server/private_rows { Private }
import ../share/plan { first_plan }
import ./access
import ./state { State }

// Returns the new draft's id.
export mutation start(user: User, edit db: State, edit tx: Tx) -> Text {
  access.check_is_lead(user)
  id = tx.new_id()
  db.drafts.insert(id, Private(user.id, first_plan()))
  id
}
