// These tests break each rule on purpose. The mutations never do, so nothing else would notice if a
// rule were weakened or removed.
import ../share/plan { first_plan }

// Lena has a draft.
fn sample_state() -> State {
  var sample = State {}
  sample.drafts.insert("draft", Private("lena", first_plan()))
  sample
}

fn is_allowed(user_id: Str, role: Role = :member, make_edit: fn(edit State)) -> Bool {
  before = sample_state()
  var after = copy before, tx = saved_state.fake_tx(user_id, Moment.epoch(), role.rank())
  make_edit(edit after)
  saved_state.run_rules(before, after, edit tx)
  tx.broken_rule is none
}

test "only an admin can set someone else's name" {
  expect is_allowed("ann", db => db.names.put("ann", "Ann"))
  expect not is_allowed("bo", :lead, db => db.names.put("ann", "Ann"))
  expect is_allowed("bo", :admin, db => db.names.put("ann", "Ann"))
}

test "only its lead can change a draft" {
  expect is_allowed("lena", :lead, db => db.drafts.remove("draft"))
  expect not is_allowed("bo", :admin, db => db.drafts.remove("draft"))
  expect not is_allowed("bo", :admin, db => db.drafts.put("new", Private("lena", first_plan())))
}
