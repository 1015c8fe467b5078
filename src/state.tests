// These tests break each rule in `State.rules` on purpose. The routes never do, so nothing else
// would notice if a rule were weakened or removed.

// Returns whether the rules let `member` make this edit to `before`.
fn is_allowed(before: State, member: Str, make_edit: fn(edit State)) -> Bool {
  var after = copy before, tx = saved_state.fake_tx(member, Moment.epoch())
  make_edit(edit after)
  saved_state.run_rules(before, after, edit tx)
  tx.broken_rule is none
}

test "a member changes only their own profile" {
  var before = State {}
  before.profiles.put("ana", Profile { understands: ["quz"] })
  expect is_allowed(before, "ana", state => state.profiles.put("ana", Profile {}))
  expect not is_allowed(before, "beto", state => state.profiles.put("ana", Profile {}))
  expect not is_allowed(before, "beto", state => state.profiles.remove("ana"))
}

test "a removed member's profile is deleted, and nobody else's is" {
  var state = State {}, tx = saved_state.fake_tx("ana", Moment.epoch())
  for member in ["ana", "beto"] { state.profiles.put(member, Profile {}) }
  expect not state.remove_member(edit tx, "ana")
  expect state.profiles.all().keys() == ["beto"]
}
