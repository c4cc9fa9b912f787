// Plays generated seasons of edits, removals, cuts, approvals and undoing, beside a plain model.
// The rules share no code with the cascade, so this also shows that they never refuse a fair
// change.
import ./buying
import ./surplus
import ./tracing
import ./testing/model {
  Chosen, Few, Several, Sketch, by_dina, model_approving, model_short_by, model_lots, model_rounds,
  sketched_plan,
}

type Step =
  | cut(Several, Several?, Chosen)
  | undo(Few)
  | edit_style(Several, StyleEdit)
  | add_copy_of(Several)
  | remove(Several)
  | set_minimum(Few, Several)
  | approve(Few)
  | withdraw(Few)

type StyleEdit = quantity(Few) | fabric(Few) | partner(Several?)

fn edited(take details: StyleDetails, change: StyleEdit) -> StyleDetails {
  match change {
    :quantity(quantity) => details.quantity = quantity
    :fabric(at) => details.fabric_id = "f{at}"
    :partner(at) => details.partner_id = at.map(partner => "s{partner}")
  }

  details
}

fn ids_of(first: Several, second: Several?) -> List<Text> { ["s{first}", "s{second else first}"] }

// A later cut's id sorts after an earlier one's, as the server's do.
fn cut_id(at: Int) -> Text { "c{at.zero_pad(6)}" }

fn next_style_id(ids: [Text]) -> Text {
  "s{(ids.filter_map(id => id[1..].to_int()).max() else 0) + 1}"
}

// ## The server's side

fn state_of(plan: Plan) -> State {
  var db = State {}
  db.categories.insert("all", Category { name: "All", merchandiser_id: "dina" })
  for id, fabric in plan.fabrics { db.fabrics.insert(id, fabric) }
  for id, style in plan.styles { db.styles.insert(id, style) }
  db
}

fn plan_of(db: State) -> Plan {
  Plan(
    db.categories.all().to_map(),
    db.fabrics.all().to_map(),
    db.styles.all().to_map(),
    db.approvals.all().to_map(),
  )
}

fn take_step(edit db: State, step: Step) {
  match step {
    :cut(first, second, chosen) => {
      plan = buying.with_choices(plan_of(db), ids_of(first, second), chosen.map(at => "f{at}"))
      chain = tracing.chain_of(plan, ids_of(first, second))
      if chain.rounds.is_empty() { fail calls.invalid("Nothing was cut.") }
      db.record_cut(cut_id(db.cuts.size()), Cut { chain, note: "", made: by_dina })
    }
    :undo(at) => db.undo_cut(cut_id(at), by_dina)
    :edit_style(at, change) => {
      style = db.style_to_edit("dina", "s{at}")
      db.put_style("s{at}", Style { ..style, details: edited(style.details, change) })
    }
    :add_copy_of(at) => {
      var style = db.style_to_edit("dina", "s{at}")
      id = next_style_id(db.styles.all().keys())
      style.details.name = id
      db.add_style(id, style)
    }
    :remove(at) => {
      _ = db.style_to_remove("dina", "s{at}")
      db.remove_style("s{at}")
    }
    :set_minimum(at, minimum) =>
      db.put_fabric("f{at}", Fabric { ..plan_of(db).fabric("f{at}"), minimum })
    :approve(at) => {
      lot = surplus.lot_to_approve(plan_of(db), "f{at}")
      db.approve(("f{at}", "a{db.approvals.size()}"), lot, by_dina)
    }
    :withdraw(at) => db.withdraw(db.approvals.all().keys().get(at) else ("f0", "none"), by_dina)
  }
}

fn rule_broken(before: State, after: State) -> Text? {
  var tx = saved_state.fake_tx("dina", Moment.epoch(), Role.director.rank())
  saved_state.run_rules(before, after, edit tx)
  tx.broken_rule.map(rule => "{rule.text()}")
}

// ## The model

// `short` has a list for each cut, of the fabrics that fell short in it. Undoing the cut empties
// it.
data Season { plan: Plan, short: List<List<Text>> = [] }

// Returns the season after a step, or none if the step should be refused. It never reads a recorded
// chain, but finds a cut's styles by their falls.
fn model_step(season: Season, step: Step) -> Season? {
  plan = season.plan
  var fabrics = copy plan.fabrics, styles = copy plan.styles, short = copy season.short
  var approvals = copy plan.approvals
  match step {
    :cut(first, second, chosen) => {
      lots = model_lots(plan, ids_of(first, second), chosen)
      bought = model_approving(plan, lots, cut_id(short.size))
      rounds = model_rounds(bought, ids_of(first, second))
      if rounds.is_empty() { return none }
      for round, ids in rounds {
        for id in ids { styles[id].fall = Fall { cut_id: cut_id(short.size), round } }
      }

      approvals = bought.approvals
      short.push(model_short_fabrics(bought, rounds))
    }
    :undo(at) => {
      ids = styles.keys().filter(id => styles[id].fall?.cut_id == cut_id(at))
      if ids.is_empty() { return none }
      short_later = short[at + 1..].flat_map(fabric_ids => fabric_ids)
      if ids.any(id => short_later.has(styles[id].details.fabric_id)) { return none }
      for id in ids { styles[id].fall = none }
      short[at].clear()
      for key in approvals.keys().filter(key => key.1 == cut_id(at)) {
        approvals[key].withdrawn = by_dina
      }
    }
    :edit_style(at, change) => {
      if not is_in_plan(styles, "s{at}") or change == :partner(at) { return none }
      styles["s{at}"].details = edited(styles["s{at}"].details, change)
    }
    :add_copy_of(at) => {
      if not is_in_plan(styles, "s{at}") { return none }
      (id, style) = (next_style_id(styles.keys()), plan.style("s{at}"))
      styles[id] = Style { ..style, details: StyleDetails { ..style.details, name: id } }
    }
    :remove(at) => {
      is_needed = styles.any((_, style) => style.details.partner_id == "s{at}")
      if not is_in_plan(styles, "s{at}") or is_needed { return none }
      styles.retain((id, _) => id != "s{at}")
    }
    :set_minimum(at, minimum) => fabrics["f{at}"].minimum = minimum
    :approve(at) => {
      is_needed =
        styles.any((_, style) => style.fall is none and style.details.fabric_id == "f{at}")
      short_by = model_short_by(plan, "f{at}", [])
      if not is_needed or short_by <= 0 { return none }
      lot = Lot { length: short_by, price: try plan.fabric("f{at}").price }
      approvals[("f{at}", "a{approvals.size}")] = Approval { lot, given: by_dina }
    }
    :withdraw(at) => {
      key = copy try approvals.keys().sorted().get(at)
      if approvals[key].withdrawn is not none { return none }
      approvals[key].withdrawn = by_dina
    }
  }

  is_stranded = styles.any((_, style) => {
    style.fall is none and style.details.partner_id is some(id) and not is_in_plan(styles, id)
  })

  if is_stranded {
    none
  } else {
    Season { plan: Plan(plan.categories, fabrics, styles, approvals), short }
  }
}

// The fabrics that still had a style to lose when the earlier rounds had left them short.
fn model_short_fabrics(plan: Plan, rounds: [List<Text>]) -> List<Text> {
  var gone = List<Text>(), found = List<Text>()
  for ids in rounds {
    for fabric_id in ids.map(id => plan.style(id).details.fabric_id) {
      is_reached = gone.any(id => plan.style(id).details.fabric_id == fabric_id)
      if is_reached and model_short_by(plan, fabric_id, gone) > 0 { found.push(fabric_id) }
    }

    gone.extend(ids)
  }

  found
}

fn is_in_plan(styles: Map<Text, Style>, id: Str) -> Bool {
  styles.get(id) is some(style) and style.fall is none
}

// ## The seasons

fn play_season(take plan: Plan, steps: [Step]) -> State {
  var db = state_of(plan), season = Season { plan }
  for step in steps {
    expected = model_step(season, step)
    var after = copy db
    take_step(edit after, step) catch _ {
      expect expected is none
      continue  // A step that's refused saves nothing.
    }

    expect rule_broken(db, after) is none
    expect expected?.plan.styles == plan_of(after).styles
    expect expected?.plan.fabrics == plan_of(after).fabrics
    expect expected?.plan.approvals == plan_of(after).approvals
    season = expected else season
    db = after
  }

  db
}

fn undo_from_newest(take db: State) {
  for at in reverse 0..db.cuts.size() {
    if db.cuts.get(cut_id(at))?.undone is none { db.undo_cut(cut_id(at), by_dina) }
  }

  expect db.styles.all().values().all(style => style.fall is none)
}

test "a season goes as the model says, and undoing its cuts from the last brings every style back" (
  sketches: List<Sketch>,
  minimums: [Several; 4],
  steps: List<Step>,
) {
  undo_from_newest(play_season(sketched_plan(sketches, minimums, []), steps))
}

// Steps that are drawn freely seldom put much between a cut and its own undoing.
test "whatever happens between a cut and its undoing, it goes as the model says" (
  sketches: [Sketch; 10],
  minimums: [Several; 4],
  cut: Several,
  chosen: Chosen,
  meanwhile: [Step; 6],
) {
  var steps: List<Step> = [:cut(cut, none, chosen)]
  steps.extend(meanwhile)
  steps.extend([:undo(0), :undo(1), :undo(0), :cut(cut, none, chosen)])
  _ = play_season(sketched_plan(sketches, minimums, []), steps)
}

// Nor do they often undo one cut from under others.
test "cuts that are undone in any order go as the model says, and the newest can always be undone" (
  sketches: [Sketch; 10],
  minimums: [Several; 4],
  cuts: [(Several, Chosen); 4],
  meanwhile: [Step; 2],
  undos: [Few; 4],
) {
  var steps = cuts.map(((at, chosen)) => Step.cut(at, none, chosen))
  steps.extend(meanwhile)
  steps.extend(undos.map(at => Step.undo(at)))
  undo_from_newest(play_season(sketched_plan(sketches, minimums, []), steps))
}

// Nor do they often try to remove what a dropped style needs.
test "whichever styles are removed after a cut, it can still be undone" (
  sketches: [Sketch; 10],
  minimums: [Several; 4],
  cut: Several,
  removals: [Several; 8],
) {
  var steps: List<Step> = [:cut(cut, none, [])]
  steps.extend(removals.map(at => Step.remove(at)))
  undo_from_newest(play_season(sketched_plan(sketches, minimums, []), steps))
}

// ## Names

type Named = style | fabric | category

fn give_name(edit db: State, kind: Named, id: Str, name: Name) {
  match kind {
    :style => {
      details = StyleDetails { name, fabric_id: "f0", meters_each: 1, price: 1, quantity: 1 }
      db.put_style(id, Style { category_id: "all", details })
    }
    :fabric => db.put_fabric(id, Fabric { name, mill: "Biella", color: :rust, minimum: 1 })
    :category => db.put_category(id, Category { name, merchandiser_id: none })
  }
}

// Ways to type a word of a name, none of which makes it another word to a reader.
type Gap = Int where 0 <= it <= 6
data Spelling { is_upper: Bool, is_decomposed: Bool, invisible: Few, gap: Gap }

const invisibles: List<Text> = ["", "\u{ad}", "\u{200b}", "\u{200e}"]
const gaps: List<Text> = [" ", "  ", "\t", "\n", "\u{a0}", " \u{2009}", " \u{feff} "]

fn spelled(words: [Str], spellings: [Spelling; 3]) -> Text {
  var name = ""
  for at, word in words {
    Spelling { is_upper, is_decomposed, invisible, gap } = spellings[at]
    cased = if is_upper { unicode.upper(word) } else { Text(word) }
    letters = if is_decomposed { unicode.nfd(cased) } else { cased }
    name += "{letters[..1]}{invisibles[invisible]}{letters[1..]}{gaps[gap]}"
  }

  name
}

test "a name is refused just if another row's reads the same, however either was typed" (
  kind: Named,
  first: [Spelling; 3],
  second: [Spelling; 3],
  is_renaming: Bool,
) {
  var db = state_of(sketched_plan([], [0; 4], []))
  give_name(edit db, kind, "first", spelled(["Silk", "crêpe", "no.1"], first))
  if is_renaming { give_name(edit db, kind, "second", "Other") }

  namesake = spelled(["Silk", "crêpe", "no.1"], second)
  expect give_name(edit db, kind, "second", namesake) fails e
    and e.message == "There's already a {kind.name} with that name."

  give_name(edit db, kind, "first", namesake)  // A row may respell its own name.
  give_name(edit db, kind, "second", spelled(["Silk", "crêpe", "no.2"], second))
  give_name(edit db, kind, "third", spelled(["Silk", "crepe", "no.1"], second))
  give_name(edit db, kind, "fourth", spelled(["Silkcrêpe", "no.1"], second))
}
