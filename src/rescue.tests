import ../share/cost { Lot }
import ./plan {
  Dropped, Few, Grants, Several, Sketch, model_approving, model_rounds, sketched_plan,
}

fn lost(plan: Plan, cut_id: Str) -> List<Text> { model_rounds(plan, [cut_id]).flat_map(ids => ids) }

fn with_minimum(plan: Plan, fabric_id: Str, minimum: Int) -> Plan {
  var fabrics = copy plan.fabrics
  if edit fabrics.get(fabric_id) is some(fabric) { fabric.minimum = minimum }
  Plan(plan.categories, fabrics, plan.styles, plan.approvals)
}

fn with_more(plan: Plan, style_id: Str, more: Int) -> Plan {
  var styles = copy plan.styles
  if edit styles.get(style_id) is some(style) { style.details.quantity += more }
  Plan(plan.categories, plan.fabrics, styles, plan.approvals)
}

fn with_surplus(plan: Plan, fabric_id: Str, length: Meters) -> Plan {
  model_approving(plan, [(fabric_id, Lot { length, price: 1 })], "more")
}

test "each way to save a fabric keeps what it promises, and any less would not" (
  sketches: List<Sketch>,
  minimums: [Several; 4],
  dropped: Dropped,
  grants: Grants,
  cut: Few,
) {
  (plan, cut_id) = (sketched_plan(sketches, minimums, dropped, grants), "s{cut}")
  before = lost(plan, cut_id)
  for id, _ in plan.fabrics {
    rescue = rescue_of(plan, [cut_id], id) else {
      expect lost(with_minimum(plan, id, 0), cut_id).size == before.size
      continue
    }

    after = lost(with_minimum(plan, id, rescue.lower_minimum), cut_id)
    expect rescue.styles_kept == before.size - after.size
    expect rescue.sales_kept == plan.sales_of(before.filter(style_id => not after.has(style_id)))
    expect lost(with_more(plan, rescue.style, rescue.more), cut_id) == after
    expect lost(with_surplus(plan, id, rescue.lacking), cut_id) == after

    expect lost(with_minimum(plan, id, rescue.lower_minimum + 1), cut_id).size > after.size
    expect lost(with_more(plan, rescue.style, rescue.more - 1), cut_id).size > after.size
    expect lost(with_surplus(plan, id, rescue.lacking - 0.01), cut_id).size > after.size
  }
}
