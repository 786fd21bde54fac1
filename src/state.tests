// These tests break each rule on purpose. The mutations never do, so nothing else would notice if a
// rule were weakened or removed.

fn sample_state() -> State {
  var sample = State {}
  sample.makers.insert("acme", Maker { name: "Acme" })
  sample.products.insert("red", switch_by("acme"))
  sample
}

fn switch_by(maker_id: Str, name: Name = "Red") -> Product {
  Product { name, maker_id, category: :switch, color: :red, summary: "" }
}

// Returns whether the rules let this user make this edit. The moderator's id is "mod".
fn is_allowed(user_id: Str, make_edit: fn(edit State)) -> Bool {
  before = sample_state()
  role = if user_id == "mod" { Role.moderator } else { Role.member }
  var after = copy before, tx = saved_state.fake_tx(user_id, Moment.epoch(), role.rank())
  make_edit(edit after)
  saved_state.run_rules(before, after, edit tx)
  tx.broken_rule is none
}

test "only a moderator can set someone else's name" {
  expect is_allowed(each("ann", "mod"), db => db.names.put("ann", "Ann"))
  expect not is_allowed("bo", db => db.names.put("ann", "Ann"))
}

test "only a moderator can change the catalog" {
  (user, id) = (each("ann", "mod"), each("acme", "new"))
  expect is_allowed(user, db => db.makers.put(id, Maker { name: "Bolt" })) == (user == "mod")
  expect is_allowed(user, db => db.products.put(id, switch_by("acme", "Blue"))) == (user == "mod")
}

test "every product has a maker" {
  expect not is_allowed("mod", db => db.products.put("blue", switch_by("nobody")))
  expect not is_allowed("mod", db => db.makers.remove("acme"))
}
