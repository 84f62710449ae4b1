// These tests break each rule in `State.rules` on purpose. The mutations never do, so nothing else
// would notice if a rule were weakened or removed.
import ./school { sample_school }

// Returns whether the rules let this user make this edit. "office" is the secretary.
fn is_allowed(user_id: Str, make_edit: fn(edit State)) -> Bool {
  before = State { school: sample_school() }
  role: Role = if user_id == "office" { :secretary } else { :teacher }
  var after = copy before, tx = saved_state.fake_tx(user_id, Moment.epoch(), role.rank())
  make_edit(edit after)
  saved_state.run_rules(before, after, edit tx)
  tx.broken_rule is none
}

test "only a secretary sets someone else's name" {
  expect is_allowed(each("ann", "office"), current => current.names.put("ann", "Ann"))
  expect not is_allowed("bo", current => current.names.put("ann", "Ann"))
}

test "only a secretary changes the calendar or the periods" {
  var changed = sample_school()
  changed.calendar.cycle_length = 5
  expect is_allowed("office", current => { current.school = changed })
  expect not is_allowed(each("ann", ""), current => { current.school = changed })
}
