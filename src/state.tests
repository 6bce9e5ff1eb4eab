// These tests break each rule on purpose. The mutations never do, so nothing else would notice if a
// rule were weakened or removed.

// Ann and Cy live on the odd side, and Bo and Di on the even one.
fn sample_street() -> State {
  var sample = State {}
  sample.players.insert("ann", Player { house: 1 })
  sample.players.insert("bo", Player { house: 2 })
  sample.players.insert("cy", Player { house: 3 })
  sample.players.insert("di", Player { house: 4 })
  sample
}

fn is_allowed(before: State, user_id: Str, role: Role, make_edit: fn(edit State)) -> Bool {
  var after = copy before, tx = saved_state.fake_tx(user_id, Moment.epoch(), role.rank())
  make_edit(edit after)
  saved_state.run_rules(before, after, edit tx)
  tx.broken_rule is none
}

test "only you and the hosts can change your details" {
  (user_id, role, may) =
    each(("ann", Role.resident, true), ("bo", Role.resident, false), ("bo", Role.host, true))
  before = sample_street()
  expect is_allowed(before, user_id, role, db => db.names.put("ann", "Annie")) == may
  expect is_allowed(before, user_id, role, db => db.players.put("ann", Player { house: 5 })) == may
}
