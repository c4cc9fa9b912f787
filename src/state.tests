// These tests break each rule on purpose. The mutations never do, so nothing else would notice if a
// rule were weakened or removed.

const tweed = Fabric { name: "Tweed", mill: "Biella", color: :rust, minimum: 500 }

fn sample_state() -> State {
  var sample = State {}
  sample.fabrics.insert("tweed", tweed)
  sample
}

// Returns the rule that this edit breaks, if any. Dina is the director.
fn broken_by(user_id: Str, make_edit: fn(edit State)) -> Text? {
  role: Role = if user_id == "dina" { :director } else { :merchandiser }
  before = sample_state()
  var after = copy before, tx = saved_state.fake_tx(user_id, Moment.epoch(), role.rank())
  make_edit(edit after)
  saved_state.run_rules(before, after, edit tx)
  tx.broken_rule.map(rule => "{rule.text()}")
}

test "only a director sets someone else's name" {
  expect broken_by(each("ann", "dina"), db => db.names.put("ann", "Ann")) is none
  expect broken_by("bo", db => db.names.put("ann", "Ann"))
    == "only a director sets someone else's name"
}

test "only a director changes the categories" {
  coats = Category { name: "Coats", merchandiser_id: "ann" }
  expect broken_by("dina", db => db.categories.put("coats", coats)) is none
  expect broken_by("ann", db => db.categories.put("coats", coats))
    == "only a director changes the categories"
}

test "only a director changes the fabrics" {
  (id, silk) = (each("tweed", "silk"), Fabric { ..tweed, name: "Silk" })
  expect broken_by("dina", db => db.fabrics.put(id, silk)) is none
  expect broken_by("ann", db => db.fabrics.put(id, silk)) == "only a director changes the fabrics"
}
