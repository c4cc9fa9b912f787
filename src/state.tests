// These tests break each rule on purpose. The mutations never do, so nothing else would notice if a
// rule were weakened or removed.
import ../share/chain { Link, Loss }

const tweed = Fabric { name: "Tweed", mill: "Biella", color: :rust, minimum: 500 }

fn tweed_style(name: Str, quantity: Quantity, partner_id: Text? = none) -> Style {
  details = StyleDetails {
    name,
    fabric_id: "tweed",
    meters_each: 2,
    price: 100,
    quantity,
    partner_id,
  }

  Style { category_id: "tailoring", details }
}

fn cut_of(id: Str) -> Cut {
  loss = Loss {
    id,
    name: "",
    shape: :coat,
    color: :rust,
    category: "",
    fabric_id: "",
    quantity: 0,
    sales: 0,
  }

  chain = Chain { rounds: [[Link { cause: :cut, losses: [loss] }]] }
  Cut { chain, note: "", made: Act { by: "dina", at: Moment.epoch() } }
}

// Records a cut of one style, and drops whichever it's told to, in the rounds that it's given.
fn force_cut(edit db: State, cut_id: Str, falls: [(Str, Size)]) {
  db.cuts.insert("new", cut_of(cut_id))
  for (id, round) in falls {
    _ = db.styles.update(id, style => { style.fall = Fall { cut_id: "new", round } })
  }
}

// Ann looks after the tailoring, and Bo the knits. Of the tweed, whose minimum is 500 m, the jacket
// takes 200 m, the skirt 400 m and the belt 100 m. The belt needs the skirt. The cape has been cut.
fn sample_state() -> State {
  var sample = State {}
  sample.fabrics.insert("tweed", tweed)
  sample.categories.insert("tailoring", Category { name: "Tailoring", merchandiser_id: "ann" })
  sample.categories.insert("knits", Category { name: "Knits", merchandiser_id: "bo" })
  sample.styles.insert("jacket", tweed_style("Jacket", 100))
  sample.styles.insert("skirt", tweed_style("Skirt", 200))
  sample.styles.insert("belt", tweed_style("Belt", 50, partner_id: "skirt"))
  sample.styles.insert("cape", Style {
    ..tweed_style("Cape", 900),
    fall: Fall { cut_id: "old", round: 0 },
  })

  sample.cuts.insert("old", cut_of("cape"))
  sample
}

// Returns the rule that this edit breaks, if any. Dina is the director.
fn broken_by(user_id: Str, make_edit: fn(edit State)) -> Text? {
  broken_from(sample_state(), user_id, make_edit)
}

fn broken_from(before: State, user_id: Str, make_edit: fn(edit State)) -> Text? {
  role: Role = if user_id == "dina" { :director } else { :merchandiser }
  var after = copy before, tx = saved_state.fake_tx(user_id, Moment.epoch(), role.rank())
  make_edit(edit after)
  saved_state.run_rules(before, after, edit tx)
  tx.broken_rule.map(rule => "{rule.text()}")
}

test "only a director sets someone else's name" {
  expect broken_by(each("ann", "dina"), db => db.names.put("ann", "Ann")) is none
  expect broken_by("bo", db => db.names.put("ann", "Ann"))
    == "only a director sets someone else's name"
}

test "only a director changes the categories" {
  coats = Category { name: "Coats", merchandiser_id: none }
  expect broken_by("dina", db => db.categories.put("coats", coats)) is none
  expect broken_by("ann", db => db.categories.put("coats", coats))
    == "only a director changes the categories"
}

test "only a director changes the fabrics" {
  (id, silk) = (each("tweed", "silk"), Fabric { ..tweed, name: "Silk" })
  expect broken_by("dina", db => db.fabrics.put(id, silk)) is none
  expect broken_by("ann", db => db.fabrics.put(id, silk)) == "only a director changes the fabrics"
}

test "merchandisers edit only their own styles" {
  (id, coat) = (each("jacket", "coat"), tweed_style("Coat", 1))
  expect broken_by("ann", db => db.styles.put(id, coat)) is none
  expect broken_by(each("bo", "dina"), db => db.styles.put(id, coat))
    == "merchandisers edit only their own styles"
}

test "a style is never deleted, or moved to another category" {
  rule = "a style is never deleted, or moved to another category"
  moved = Style { ..tweed_style("Jacket", 100), category_id: "knits" }
  expect broken_by("bo", db => db.styles.put("jacket", moved)) == rule
  expect broken_by(each("ann", "dina"), db => db.styles.remove("jacket")) == rule
}

test "a style's category and fabric exist" {
  expect broken_by("dina", db => db.categories.remove("tailoring")) == "a style's category exists"
  expect broken_by("dina", db => db.fabrics.remove("tweed")) == "a style's fabric exists"

  var coat = tweed_style("Coat", 1)
  coat.details.fabric_id = "gone"
  expect broken_by("ann", db => db.styles.put("coat", coat)) == "a style's fabric exists"
}

test "only a director drops a style or brings one back" {
  rule = "only a director drops a style or brings one back"
  expect broken_by("dina", db => force_cut(edit db, "jacket", [("jacket", 0)])) is none
  expect broken_by("ann", db => force_cut(edit db, "jacket", [("jacket", 0)])) == rule
  expect broken_by("ann", db => db.styles.put("cape", tweed_style("Cape", 900))) == rule
}

test "a style that has fallen isn't edited" {
  expect broken_by("ann", db => {
    _ = db.styles.update("cape", it => { it.details.price = 1 })
  }) == "a style that has fallen isn't edited"
}

fn broken_by_cut(cut_id: Str, falls: [(Str, Size)]) -> Text? {
  broken_by("dina", db => force_cut(edit db, cut_id, falls))
}

test "a style falls only if it's cut, its fabric is short or its partner has fallen" {
  rule = "a style falls only if it's cut, its fabric is short or its partner has fallen"
  expect broken_by_cut("skirt", [("skirt", 0), ("belt", 1), ("jacket", 1)]) is none

  // Without the jacket there's exactly enough tweed, and styles can't be each other's excuse.
  expect broken_by_cut("jacket", [("jacket", 0), ("skirt", 1), ("belt", 1)]) == rule
  expect broken_by_cut("jacket", [("jacket", 0), ("skirt", 1), ("belt", 2)]) == rule
  expect broken_by_cut("jacket", [("belt", 0)]) == rule
  expect broken_by_cut("jacket", [("belt", 1)]) == rule
}

test "a fabric that was already short is no reason to fall until the chain reaches it" {
  var before = sample_state()
  before.fabrics.insert("silk", Fabric { ..tweed, name: "Silk" })
  for (id, partner_id) in [("blouse", some("jacket")), ("dress", none)] {
    var style = tweed_style(id, 10, partner_id: partner_id.map(it => Text(it)))
    style.details.fabric_id = "silk"
    before.styles.insert(id, style)
  }

  rule = "a style falls only if it's cut, its fabric is short or its partner has fallen"
  expect broken_from(before, "dina", db => {
    force_cut(edit db, "jacket", [("jacket", 0), ("blouse", 1), ("dress", 2)])
  }) is none

  // The blouse is the chain's only way to the silk.
  expect broken_from(before, "dina", db => {
    force_cut(edit db, "jacket", [("jacket", 0), ("blouse", 1), ("dress", 1)])
  }) == rule

  expect broken_from(before, "dina", db => {
    force_cut(edit db, "belt", [("belt", 0), ("blouse", 1), ("dress", 1)])
  }) == rule
}

test "a style that an earlier cut dropped doesn't bring the chain to its fabric" {
  var before = sample_state()
  before.fabrics.put("tweed", Fabric { ..tweed, minimum: 701 })
  before.fabrics.insert("silk", Fabric { ..tweed, name: "Silk" })
  var dress = tweed_style("Dress", 10)
  dress.details.fabric_id = "silk"
  before.styles.insert("dress", dress)
  expect broken_from(before, "dina", db => {
    force_cut(edit db, "dress", [("dress", 0), ("jacket", 1), ("skirt", 1), ("belt", 1)])
  }) == "a style falls only if it's cut, its fabric is short or its partner has fallen"
}

test "a style falls in the first round in which it has a reason to" {
  (belt_round, jacket_round) = each((2, 1), (1, 2))
  expect broken_by_cut("skirt", [("skirt", 0), ("belt", belt_round), ("jacket", jacket_round)])
    == "a style falls in the first round in which it has a reason to"
}

test "a cut leaves no style on a fabric that it has made short" {
  expect broken_by_cut("skirt", [("skirt", 0), ("belt", 1)])
    == "a cut leaves no style on a fabric that it has made short"
}

test "a style in the plan has its partner" {
  rule = "a style in the plan has its partner"
  coat = tweed_style("Coat", 1, partner_id: each("cape", "gone"))
  expect broken_by("ann", db => db.styles.put("coat", coat)) == rule
  expect broken_by("dina", db => {
    db.fabrics.put("tweed", Fabric { ..tweed, minimum: 0 })
    force_cut(edit db, "skirt", [("skirt", 0)])
  }) == rule
}

test "the record of a cut is never rewritten" {
  rule = "the record of a cut is never rewritten"
  cut = cut_of("cape")
  expect broken_by("dina", db => db.cuts.put("old", Cut { ..cut, undone: cut.made })) is none
  expect broken_by("dina", db => db.cuts.put("old", Cut { ..cut, note: "Not my idea" })) == rule
  expect broken_by("dina", db => db.cuts.remove("old")) == rule
}

test "the sample is removed whole, and only by a director" {
  var before = sample_state()
  before.is_sample = true
  var after = State {}
  (role, keeps_a_fabric) = (each(Role.all), each(false, true))
  if keeps_a_fabric { after.fabrics.insert("tweed", tweed) }

  var tx = saved_state.fake_tx("dina", Moment.epoch(), role.rank())
  saved_state.run_rules(before, after, edit tx)
  expect (tx.broken_rule is none) == (role is :director and not keeps_a_fabric)
}

test "a real collection can't be passed off as the sample" {
  expect broken_by(each("ann", "dina"), db => { db.is_sample = true })
    == "only a director loads the sample, into an empty plan, or removes all of it"
}
