// These tests break each rule on purpose. The mutations never do, so nothing else would notice if a
// rule were weakened or removed.
import ../share/chain { Cause, Link, Partner }
import ../share/cost { Lacking }

const tweed = Fabric { name: "Tweed", mill: "Biella", color: :rust, minimum: 500, price: 40 }

fn tweed_style(name: Str, quantity: Quantity, partner_id: Text? = none) -> Style {
  details = StyleDetails {
    name,
    fabric_id: "tweed",
    meters_each: 2,
    price: 100,
    quantity,
    partner_id,
  }

  Style { category_id: "tailoring", details }
}

fn loss_of(id: Str) -> Loss {
  Loss {
    id,
    name: "",
    shape: :coat,
    color: :rust,
    category: "",
    fabric_id: "",
    quantity: 0,
    sales: 0,
  }
}

// A cut of one style, whose chain also has those of `falls` that are after round 0.
fn cut_of(cut_id: Str, falls: [(Str, Size)] = []) -> Cut {
  var chain = Chain { rounds: [[Link { cause: :cut, losses: [loss_of(cut_id)] }]] }
  for (id, round) in falls {
    if round == 0 { continue }
    while chain.rounds.size <= round { chain.rounds.push([]) }
    cause: Cause = :partner(Partner { id: cut_id, name: "" })
    chain.rounds[round].push(Link { cause, losses: [loss_of(id)] })
  }

  Cut { chain, note: "", made: Act { by: "dina", at: Moment.epoch() } }
}

// Records a cut of one style, and drops whichever it's told to, in the rounds that it's given.
fn force_cut(edit db: State, cut_id: Str, falls: [(Str, Size)]) {
  db.cuts.insert("new", cut_of(cut_id, falls))
  for (id, round) in falls { set_fall(edit db, id, Fall { cut_id: "new", round }) }
}

fn set_fall(edit db: State, id: Str, fall: Fall?) {
  _ = db.styles.update(id, style => { style.fall = fall })
}

fn mark_undone(edit db: State, id: Str) {
  _ = db.cuts.update(id, cut => { cut.undone = cut.made })
}

// Ann looks after the tailoring, and Bo the knits. Of the tweed, whose minimum is 500 m, the jacket
// takes 200 m, the skirt 400 m and the belt 100 m. The belt needs the skirt. The cape has been cut.
fn sample_state() -> State {
  var sample = State {}
  sample.fabrics.insert("tweed", tweed)
  sample.categories.insert("tailoring", Category { name: "Tailoring", merchandiser_id: "ann" })
  sample.categories.insert("knits", Category { name: "Knits", merchandiser_id: "bo" })
  sample.styles.insert("jacket", tweed_style("Jacket", 100))
  sample.styles.insert("skirt", tweed_style("Skirt", 200))
  sample.styles.insert("belt", tweed_style("Belt", 50, partner_id: "skirt"))
  sample.styles.insert("cape", Style {
    ..tweed_style("Cape", 900),
    fall: Fall { cut_id: "old", round: 0 },
  })

  sample.cuts.insert("old", cut_of("cape"))
  sample
}

// Returns the rule that this edit breaks, if any. Dina is the director.
fn broken_by(user_id: Str, make_edit: fn(edit State)) -> Text? {
  broken_from(sample_state(), user_id, make_edit)
}

fn broken_from(before: State, user_id: Str, make_edit: fn(edit State)) -> Text? {
  role: Role = if user_id == "dina" { :director } else { :merchandiser }
  var after = copy before, tx = saved_state.fake_tx(user_id, Moment.epoch(), role.rank())
  make_edit(edit after)
  saved_state.run_rules(before, after, edit tx)
  tx.broken_rule.map(rule => "{rule.text()}")
}

test "only a director sets someone else's name" {
  expect broken_by(each("ann", "dina"), db => db.names.put("ann", "Ann")) is none
  expect broken_by("bo", db => db.names.put("ann", "Ann"))
    == "only a director sets someone else's name"
}

test "an invitation is open only while its sender is a director who isn't disabled" {
  var db = sample_state(), tx = saved_state.fake_tx("dina", Moment.epoch(), Role.director.rank())
  (by_app, fault) = (members.allowed_by_app(), each(0..4))
  sender = members.add_account(edit tx, "eve@example.com", members.no_password(), database).id
  guest = members.add_account(edit tx, "guest@example.com", members.no_password(), database).id
  db.inviters.put(guest, sender)
  members.set_role(edit tx, sender, Role.director.rank(), by_app, database)
  match fault {
    1 => members.disable(edit tx, sender, by_app, database)
    2 => members.set_role(edit tx, sender, Role.merchandiser.rank(), by_app, database)
    3 => members.remove_account(edit tx, sender, by_app, database)
    else => {}
  }

  saved_state.run_rules(db, db, edit tx)
  rule = "an invitation is open only while its sender is a director who isn't disabled"
  expect tx.broken_rule.map(it => "{it.text()}") == if fault == 0 { none } else { some(Text(rule)) }
}

test "a style, fabric or category isn't given a name that reads like another's" {
  rule = "a style, fabric or category isn't given a name that reads like another's"
  tailoring = Category { name: "Tailor\u{ad}ing", merchandiser_id: none }
  expect broken_by("dina", db => db.categories.put(each("knits", "new"), tailoring)) == rule
  expect broken_by("dina", db => db.fabrics.put("new", Fabric { ..tweed, name: "TWEED " })) == rule
  expect broken_by("ann", db => db.styles.put("jacket", tweed_style("skirt", 100))) == rule
}

test "styles that an earlier release saved with names alike can still be edited, and told apart" {
  var before = sample_state()
  before.styles.insert("twin", tweed_style("Jack\u{200b}et", 1))
  edited = tweed_style(each("Jack\u{200b}et", "Short jacket"), 2)
  expect broken_from(before, "ann", db => db.put_style("twin", edited)) is none
  expect before.put_style("twin", tweed_style("Jacket", 2)) fails e and e.field == "name"
}

test "only a director changes the categories" {
  coats = Category { name: "Coats", merchandiser_id: none }
  expect broken_by("dina", db => db.categories.put("coats", coats)) is none
  expect broken_by("ann", db => db.categories.put("coats", coats))
    == "only a director changes the categories"
}

test "only a director changes the fabrics" {
  (id, silk) = (each("tweed", "silk"), Fabric { ..tweed, name: "Silk" })
  expect broken_by("dina", db => db.fabrics.put(id, silk)) is none
  expect broken_by("ann", db => db.fabrics.put(id, silk)) == "only a director changes the fabrics"
}

test "merchandisers edit only their own styles" {
  (id, coat) = (each("jacket", "coat"), tweed_style("Coat", 1))
  expect broken_by("ann", db => db.styles.put(id, coat)) is none
  expect broken_by(each("bo", "dina"), db => db.styles.put(id, coat))
    == "merchandisers edit only their own styles"
}

test "merchandisers remove only their own styles" {
  expect broken_by("ann", db => db.styles.remove("jacket")) is none
  expect broken_by(each("bo", "dina"), db => db.styles.remove("jacket"))
    == "merchandisers remove only their own styles"
}

test "a style isn't removed while another needs it, even a fallen one" {
  var before = sample_state()
  if each(false, true) { force_cut(edit before, "belt", [("belt", 0)]) }
  expect broken_from(before, "ann", db => db.styles.remove("skirt"))
    == "a style isn't removed while another needs it, even a fallen one"
}

test "a style is never moved to another category" {
  rule = "a style is never moved to another category"
  moved = Style { ..tweed_style("Jacket", 100), category_id: "knits" }
  expect broken_by("bo", db => db.styles.put("jacket", moved)) == rule
}

test "a style's category and fabric exist" {
  expect broken_by("dina", db => db.categories.remove("tailoring")) == "a style's category exists"
  expect broken_by("dina", db => db.fabrics.remove("tweed")) == "a style's fabric exists"

  var coat = tweed_style("Coat", 1)
  coat.details.fabric_id = "gone"
  expect broken_by("ann", db => db.styles.put("coat", coat)) == "a style's fabric exists"
}

test "only a director drops a style or brings one back" {
  rule = "only a director drops a style or brings one back"
  expect broken_by("dina", db => force_cut(edit db, "jacket", [("jacket", 0)])) is none
  expect broken_by("ann", db => force_cut(edit db, "jacket", [("jacket", 0)])) == rule
  expect broken_by("ann", db => db.styles.put("cape", tweed_style("Cape", 900))) == rule
}

test "a style that has fallen isn't edited or removed" {
  rule = "a style that has fallen isn't edited or removed"
  expect broken_by("ann", db => {
    _ = db.styles.update("cape", it => { it.details.price = 1 })
  }) == rule

  // Only a director gets as far as this rule, since the style's fall goes with it.
  var before = sample_state()
  before.categories.put("tailoring", Category { name: "Tailoring", merchandiser_id: "dina" })
  expect broken_from(before, "dina", db => db.styles.remove("cape")) == rule
}

fn broken_by_cut(cut_id: Str, falls: [(Str, Size)]) -> Text? {
  broken_by("dina", db => force_cut(edit db, cut_id, falls))
}

test "a style falls only if it's cut, its fabric is short or its partner has fallen" {
  rule = "a style falls only if it's cut, its fabric is short or its partner has fallen"
  expect broken_by_cut("skirt", [("skirt", 0), ("belt", 1), ("jacket", 1)]) is none

  // Without the jacket there's exactly enough tweed, and styles can't be each other's excuse.
  expect broken_by_cut("jacket", [("jacket", 0), ("skirt", 1), ("belt", 1)]) == rule
  expect broken_by_cut("jacket", [("jacket", 0), ("skirt", 1), ("belt", 2)]) == rule
  expect broken_by_cut("jacket", [("belt", 0)]) == rule
  expect broken_by_cut("jacket", [("belt", 1)]) == rule
}

test "a fabric that was already short is no reason to fall until the chain reaches it" {
  var before = sample_state()
  before.fabrics.insert("silk", Fabric { ..tweed, name: "Silk" })
  for (id, partner_id) in [("blouse", some("jacket")), ("dress", none)] {
    var style = tweed_style(id, 10, partner_id: partner_id.map(it => Text(it)))
    style.details.fabric_id = "silk"
    before.styles.insert(id, style)
  }

  rule = "a style falls only if it's cut, its fabric is short or its partner has fallen"
  expect broken_from(before, "dina", db => {
    force_cut(edit db, "jacket", [("jacket", 0), ("blouse", 1), ("dress", 2)])
  }) is none

  // The blouse is the chain's only way to the silk.
  expect broken_from(before, "dina", db => {
    force_cut(edit db, "jacket", [("jacket", 0), ("blouse", 1), ("dress", 1)])
  }) == rule

  expect broken_from(before, "dina", db => {
    force_cut(edit db, "belt", [("belt", 0), ("blouse", 1), ("dress", 1)])
  }) == rule
}

test "a style that an earlier cut dropped doesn't bring the chain to its fabric" {
  var before = sample_state()
  before.fabrics.put("tweed", Fabric { ..tweed, minimum: 701 })
  before.fabrics.insert("silk", Fabric { ..tweed, name: "Silk" })
  var dress = tweed_style("Dress", 10)
  dress.details.fabric_id = "silk"
  before.styles.insert("dress", dress)
  expect broken_from(before, "dina", db => {
    force_cut(edit db, "dress", [("dress", 0), ("jacket", 1), ("skirt", 1), ("belt", 1)])
  }) == "a style falls only if it's cut, its fabric is short or its partner has fallen"
}

test "a style falls in the first round in which it has a reason to" {
  (belt_round, jacket_round) = each((2, 1), (1, 2))
  expect broken_by_cut("skirt", [("skirt", 0), ("belt", belt_round), ("jacket", jacket_round)])
    == "a style falls in the first round in which it has a reason to"
}

test "a cut leaves no style on a fabric that it has made short" {
  expect broken_by_cut("skirt", [("skirt", 0), ("belt", 1)])
    == "a cut leaves no style on a fabric that it has made short"
}

test "a style in the plan has its partner" {
  rule = "a style in the plan has its partner"
  coat = tweed_style("Coat", 1, partner_id: each("cape", "gone"))
  expect broken_by("ann", db => db.styles.put("coat", coat)) == rule
  expect broken_by("dina", db => {
    db.fabrics.put("tweed", Fabric { ..tweed, minimum: 0 })
    force_cut(edit db, "skirt", [("skirt", 0)])
  }) == rule
}

test "the record of a cut is never rewritten" {
  rule = "the record of a cut is never rewritten"
  cut = cut_of("cape")
  expect broken_by("dina", db => db.undo_cut("old", cut.made)) is none
  expect broken_by("dina", db => db.cuts.put("old", Cut { ..cut, note: "Not my idea" })) == rule
  expect broken_by("dina", db => db.cuts.remove("old")) == rule
}

const record_rule =
  "the fallen styles are just those in the chains of the cuts that stand, each in its round"

const skirts_falls: List<(Str, Size)> = [("skirt", 0), ("belt", 1), ("jacket", 1)]

test "a cut drops just the styles in its chain, each in its round" {
  // Each of these is recorded in place of the chain that really falls.
  recorded: List<(Str, Size)> = match each(0..4) {
    0 => [("belt", 1)]
    1 => [("belt", 1), ("jacket", 2)]
    2 => [("belt", 1), ("jacket", 1), ("jacket", 2)]
    else => [("belt", 1), ("jacket", 1), (each("cape", "gone"), 1)]
  }

  expect broken_by("dina", db => {
    force_cut(edit db, "skirt", skirts_falls)
    db.cuts.put("new", cut_of("skirt", recorded))
  }) == record_rule
}

test "a cut isn't recorded without dropping its styles, or as undone while it drops them" {
  expect broken_by_cut("jacket", []) == record_rule
  expect broken_by("dina", db => {
    force_cut(edit db, "jacket", [("jacket", 0)])
    mark_undone(edit db, "new")
  }) == record_rule
}

test "a style comes back only when its own cut is undone" {
  rule = "a style comes back only when its own cut is undone"
  expect broken_by("dina", db => set_fall(edit db, "cape", none)) == rule
  expect broken_by("dina", db => {
    mark_undone(edit db, "old")
    force_cut(edit db, "cape", [("cape", 0)])
  }) == rule

  var before = sample_state()
  force_cut(edit before, "jacket", [("jacket", 0)])
  expect broken_from(before, "dina", db => {
    mark_undone(edit db, "new")
    for id in ["jacket", "cape"] { set_fall(edit db, id, none) }
  }) == rule
}

test "undoing a cut brings back all of its styles" {
  var before = sample_state()
  force_cut(edit before, "skirt", skirts_falls)
  left_out = each(none, some("belt"), some("jacket"))
  broken = broken_from(before, "dina", db => {
    mark_undone(edit db, "new")
    for (id, _) in skirts_falls {
      if left_out != id { set_fall(edit db, id, none) }
    }
  })

  expect if left_out is none { broken is none } else { broken == record_rule }
}

test "a cut is only undone once" {
  var before = sample_state()
  before.undo_cut("old", Act { by: "dora", at: Moment.epoch() })
  expect broken_from(before, "dina", db => mark_undone(edit db, "old"))
    == "the record of a cut is never rewritten"
}

// ## Surplus

fn approval_of(length: Lacking) -> Approval {
  Approval { lot: Lot { length, price: 40 }, given: Act { by: "dina", at: Moment.epoch() } }
}

// The tweed is 100 m short.
fn short_state() -> State {
  var db = sample_state()
  db.fabrics.put("tweed", Fabric { ..tweed, minimum: 800 })
  db
}

fn approved_state() -> State {
  var db = short_state()
  db.approvals.insert(("tweed", "first"), approval_of(100))
  db
}

test "only a director approves surplus or withdraws it" {
  (user_id, approval) = (each("ann", "dina"), approval_of(100))
  broken = if each(false, true) {
    broken_from(short_state(), user_id, db => db.approvals.put(("tweed", "new"), approval))
  } else {
    broken_from(approved_state(), user_id, db => db.withdraw(("tweed", "first"), approval.given))
  }

  rule = "only a director approves surplus or withdraws it"
  expect if user_id == "dina" { broken is none } else { broken == rule }
}

test "an approval is of just what its fabric lacks, at its price" {
  var before = short_state(), approval = approval_of(100), fabric_id: Text = "tweed"
  match each(0..6) {
    0 => approval.lot.length = 99.99
    1 => approval.lot.length = 100.01
    2 => approval.lot.price = 41
    3 => before = approved_state()
    4 => before.fabrics.put("tweed", Fabric { ..tweed, minimum: 800, price: none })
    else => {
      before.fabrics.put("unused", Fabric { ..tweed, name: "Unused", minimum: 100 })
      fabric_id = each("unused", "gone")
    }
  }

  expect broken_from(before, "dina", db => db.approvals.put((fabric_id, "new"), approval))
    == "an approval is of just what its fabric lacks, at its price"
}

test "an approval is never rewritten" {
  rule = "an approval is never rewritten"
  key: ApprovalKey = ("tweed", "first")
  var before = approved_state()
  expect broken_from(before, "dina", db => db.approvals.put(key, approval_of(200))) == rule
  expect broken_from(before, "dina", db => db.approvals.remove(key)) == rule
  before.withdraw(key, approval_of(100).given)
  expect broken_from(before, "dina", db => db.approvals.put(key, approval_of(100))) == rule
}

test "approved surplus is no less part of a fabric to the rules about what falls" {
  var before = sample_state()
  before.approvals.insert(("tweed", "first"), approval_of(300))
  expect broken_from(before, "dina", db => force_cut(edit db, "skirt", skirts_falls[..2])) is none
  expect broken_from(before, "dina", db => force_cut(edit db, "skirt", skirts_falls))
    == "a style falls only if it's cut, its fabric is short or its partner has fallen"

  before.withdraw(("tweed", "first"), approval_of(300).given)
  expect broken_from(before, "dina", db => force_cut(edit db, "skirt", skirts_falls)) is none
}

test "a fabric's approvals go with it, and no other's do" {
  var before = approved_state()
  before.fabrics.put("silk", Fabric { ..tweed, name: "Silk" })
  before.approvals.insert(("silk", "second"), approval_of(1))
  expect broken_from(before, "dina", db => db.remove_fabric("silk")) is none
  before.remove_fabric("silk")
  expect before.approvals.all().keys() == [("tweed", "first")]
}

// ## The sample

test "the sample is removed whole, and only by a director" {
  var before = sample_state()
  before.is_sample = true
  var after = State {}
  (role, keeps_a_fabric) = (each(Role.all), each(false, true))
  if keeps_a_fabric { after.fabrics.insert("tweed", tweed) }

  var tx = saved_state.fake_tx("dina", Moment.epoch(), role.rank())
  saved_state.run_rules(before, after, edit tx)
  expect (tx.broken_rule is none) == (role is :director and not keeps_a_fabric)
}

test "a real collection can't be passed off as the sample" {
  expect broken_by(each("ann", "dina"), db => { db.is_sample = true })
    == "only a director loads the sample, into an empty plan, or removes all of it"
}
