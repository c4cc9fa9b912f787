// These tests break each rule on purpose. The mutations never do, so nothing else would notice if a
// rule were weakened or removed.

const tweed = Fabric { name: "Tweed", mill: "Biella", color: :rust, minimum: 500 }

fn tweed_style(name: Str, quantity: Quantity, partner_id: Text? = none) -> Style {
  details = StyleDetails {
    name,
    fabric_id: "tweed",
    meters_each: 2,
    price: 100,
    quantity,
    partner_id,
  }

  Style { category_id: "tailoring", details }
}

// Ann looks after the tailoring, and Bo the knits.
fn sample_state() -> State {
  var sample = State {}
  sample.fabrics.insert("tweed", tweed)
  sample.categories.insert("tailoring", Category { name: "Tailoring", merchandiser_id: "ann" })
  sample.categories.insert("knits", Category { name: "Knits", merchandiser_id: "bo" })
  sample.styles.insert("jacket", tweed_style("Jacket", 100))
  sample
}

// Returns the rule that this edit breaks, if any. Dina is the director.
fn broken_by(user_id: Str, make_edit: fn(edit State)) -> Text? {
  role: Role = if user_id == "dina" { :director } else { :merchandiser }
  before = sample_state()
  var after = copy before, tx = saved_state.fake_tx(user_id, Moment.epoch(), role.rank())
  make_edit(edit after)
  saved_state.run_rules(before, after, edit tx)
  tx.broken_rule.map(rule => "{rule.text()}")
}

test "only a director sets someone else's name" {
  expect broken_by(each("ann", "dina"), db => db.names.put("ann", "Ann")) is none
  expect broken_by("bo", db => db.names.put("ann", "Ann"))
    == "only a director sets someone else's name"
}

test "only a director changes the categories" {
  coats = Category { name: "Coats", merchandiser_id: none }
  expect broken_by("dina", db => db.categories.put("coats", coats)) is none
  expect broken_by("ann", db => db.categories.put("coats", coats))
    == "only a director changes the categories"
}

test "only a director changes the fabrics" {
  (id, silk) = (each("tweed", "silk"), Fabric { ..tweed, name: "Silk" })
  expect broken_by("dina", db => db.fabrics.put(id, silk)) is none
  expect broken_by("ann", db => db.fabrics.put(id, silk)) == "only a director changes the fabrics"
}

test "merchandisers edit only their own styles" {
  (id, coat) = (each("jacket", "coat"), tweed_style("Coat", 1))
  expect broken_by("ann", db => db.styles.put(id, coat)) is none
  expect broken_by(each("bo", "dina"), db => db.styles.put(id, coat))
    == "merchandisers edit only their own styles"
}

test "a style is never deleted, or moved to another category" {
  rule = "a style is never deleted, or moved to another category"
  moved = Style { ..tweed_style("Jacket", 100), category_id: "knits" }
  expect broken_by("bo", db => db.styles.put("jacket", moved)) == rule
  expect broken_by(each("ann", "dina"), db => db.styles.remove("jacket")) == rule
}

test "a style's category and fabric exist" {
  expect broken_by("dina", db => db.categories.remove("tailoring")) == "a style's category exists"
  expect broken_by("dina", db => db.fabrics.remove("tweed")) == "a style's fabric exists"

  var coat = tweed_style("Coat", 1)
  coat.details.fabric_id = "gone"
  expect broken_by("ann", db => db.styles.put("coat", coat)) == "a style's fabric exists"
}
