// These tests break each rule in `State.rules` on purpose. The routes never do, so nothing else
// would notice if a rule were weakened or removed.

fn new_study() -> Study { Study { title: "Texting", history: History.new() } }

fn staffed() -> State {
  var state = State {}
  for role in Role.all { state.appoint(role.name, Person { name: role.name, role }) }
  state.studies.put("s", new_study())
  state
}

// Whether the rules let this user make the edit. Each user is named after their role.
fn is_allowed(user_id: Str, make_edit: fn(edit State)) -> Bool {
  before = staffed()
  role = if user_id == "office" { office_role } else { 0 }
  var after = copy before, tx = saved_state.fake_tx(user_id, Moment.epoch(), role)
  make_edit(edit after)
  saved_state.run_rules(before, after, edit tx)
  tx.broken_rule is none
}

test "only the ethics office gives out roles" {
  user = each("office", "chair", "researcher", "")
  expect is_allowed(user, state => state.appoint("bo", Person { name: "bo", role: :reviewer }))
    == (user == "office")
}

test "a new chair takes over from the last" {
  var state = staffed()
  state.appoint("bo", Person { name: "bo", role: :chair })
  expect state.role_of("bo") == :chair and state.role_of("chair") == :reviewer
}

test "a researcher adds a study, and nobody removes it" {
  user = each("researcher", "chair", "outsider", "office")
  expect is_allowed(user, state => state.studies.put("new", new_study())) == (user == "researcher")
  expect not is_allowed(user, state => state.studies.remove("s"))
}

test "there are at most 10,000 studies" {
  total = each(10_000, 10_001)
  expect is_allowed(
    "researcher",
    state => for i in 1..total { state.studies.put("{i}", new_study()) },
  ) == (total == 10_000)
}
