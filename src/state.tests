// These tests break each rule in `State.rules` on purpose. The mutations never do, so nothing else
// would notice if a rule were weakened or removed.

// Sam is the storekeeper.
fn is_allowed(user_id: Str, make_edit: fn(edit State)) -> Bool {
  role = if user_id == "sam" { Role.storekeeper } else { Role.ward_staff }
  before = State {}
  var after = copy before, tx = saved_state.fake_tx(user_id, Moment.epoch(), role.rank())
  make_edit(edit after)
  saved_state.run_rules(before, after, edit tx)
  tx.broken_rule is none
}

test "only a storekeeper can set someone else's name" {
  expect is_allowed(each("ann", "sam"), db => db.names.put("ann", "Ann"))
  expect not is_allowed("bo", db => db.names.put("ann", "Ann"))
}

test "only a storekeeper adds a ward" {
  expect is_allowed("sam", db => db.wards.put("oak", Ward { name: "Oak" }))
  expect not is_allowed("ann", db => db.wards.put("oak", Ward { name: "Oak" }))
}

test "only a storekeeper decides who is on which ward" {
  expect is_allowed("sam", db => db.postings.put("ann", "ash"))
  expect not is_allowed("ann", db => db.postings.put("ann", "ash"))
}
