// These tests break each rule on purpose. The mutations never do, so nothing else would notice if
// a rule were weakened or removed.

const elm = Building { name: "Elm Court", address: "" }

// Returns whether the rules let someone make this edit.
fn is_allowed(user_id: Str, role: Role, make_edit: fn(edit State)) -> Bool {
  var before = State {}
  before.buildings.insert("elm", elm)
  var after = copy before, tx = saved_state.fake_tx(user_id, Moment.epoch(), role.rank())
  make_edit(edit after)
  saved_state.run_rules(before, after, edit tx)
  tx.broken_rule is none
}

test "only a coordinator sets someone else's name" {
  expect is_allowed("ann", :resident, db => db.names.put("ann", "Ann"))
  expect not is_allowed("bo", each(Role.resident, Role.crew), db => db.names.put("ann", "Ann"))
  expect is_allowed("bo", :coordinator, db => db.names.put("ann", "Ann"))
}

test "only a coordinator changes the setup" {
  role = each(Role.resident, Role.crew, Role.coordinator)
  expect is_allowed("bo", role, db => db.buildings.put("oak", elm)) == (role is :coordinator)
}
