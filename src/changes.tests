// Plays generated seasons of edits, cuts and undoing. The rules share no code with the cascade, so
// this shows that they never refuse a true chain, and that undoing never strands a style.
import ./plan { Few, Several, Sketch, sketched_plan }
import ./tracing

type Step = cut(Several) | undo(Few) | forecast(Several, Few)

fn state_of(plan: Plan) -> State {
  var db = State {}
  db.categories.insert("all", Category { name: "All", merchandiser_id: "dina" })
  for id, fabric in plan.fabrics { db.fabrics.insert(id, fabric) }
  for id, style in plan.styles { db.styles.insert(id, style) }
  db
}

fn plan_of(db: State) -> Plan {
  Plan(db.categories.all().to_map(), db.fabrics.all().to_map(), db.styles.all().to_map())
}

const by_dina = Act { by: "dina", at: Moment.epoch() }

fn take_step(edit db: State, step: Step) {
  match step {
    :cut(at) => {
      chain = tracing.chain_of(plan_of(db), ["s{at}"])
      if chain.rounds.is_empty() { return }
      db.record_cut("c{db.cuts.size()}", Cut { chain, note: "", made: by_dina })
    }
    :undo(at) => db.undo_cut("c{at}", by_dina)
    :forecast(at, quantity) => {
      var style = db.style_to_edit("dina", "s{at}")
      style.details.quantity = quantity
      db.put_style("s{at}", style)
    }
  }
}

test "no season breaks a rule, and undoing its cuts from the last brings every style back" (
  sketches: List<Sketch>,
  minimums: [Several; 4],
  steps: List<Step>,
) {
  var db = state_of(sketched_plan(sketches, minimums, []))
  for step in steps {
    var after = copy db, tx = saved_state.fake_tx("dina", Moment.epoch(), Role.director.rank())
    take_step(edit after, step) catch _ { continue }  // A step that's refused saves nothing.
    saved_state.run_rules(db, after, edit tx)
    expect tx.broken_rule is none
    db = after
  }

  for at in reverse 0..db.cuts.size() {
    if db.cuts.get("c{at}")?.undone is none { db.undo_cut("c{at}", by_dina) }
  }

  expect db.styles.all().values().all(style => style.fall is none)
}
