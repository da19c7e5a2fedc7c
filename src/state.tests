// These tests break each rule in `State.rules` on purpose. The routes never do, so nothing else
// would notice if a rule were weakened or removed.

// Returns the name of the rule that refuses this edit, or "" if none does.
fn broken_rule(before: State, member_id: Str, make_edit: fn(edit State)) -> Text {
  rank = if member_id == "admin" { roles.administrator_rank } else { 0 }
  var after = copy before, tx = saved_state.fake_tx(member_id, Moment.epoch(), rank)
  make_edit(edit after)
  saved_state.run_rules(before, after, edit tx)
  if tx.broken_rule is some(rule) { "{rule.text()}" } else { "" }
}

test "only an administrator gives roles" {
  expect broken_rule(State {}, "admin", state => state.roles.put("ann", :quality)) == ""
  expect broken_rule(State {}, "ann", state => state.roles.put("ann", :quality))
    == "only an administrator gives roles"
}
