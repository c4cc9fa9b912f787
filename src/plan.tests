// Compares a plan with the model, on generated collections.
import ./testing/model {
  Dropped, Few, Grants, Several, Sketch, model_short_by, model_lost, model_rounds, model_standing,
  sketched_plan,
}

test "each style falls in the round that the model says" (
  sketches: List<Sketch>,
  minimums: [Several; 4],
  dropped: Dropped,
  grants: Grants,
  first: Few,
  second: Several,
) {
  (plan, cut_ids) = (sketched_plan(sketches, minimums, dropped, grants), ["s{first}", "s{second}"])
  (falls, rounds) = (plan.falls(cut_ids), model_rounds(plan, cut_ids))
  for id, _ in plan.styles {
    expect falls.get(id) == rounds.find_where(ids => ids.has(id))
  }
}

test "the styles at risk are those on a short fabric, and all that would fall with them" (
  sketches: List<Sketch>,
  minimums: [Several; 4],
  dropped: Dropped,
  grants: Grants,
) {
  plan = sketched_plan(sketches, minimums, dropped, grants)
  on_short_fabric = model_standing(plan).filter(id => {
    model_short_by(plan, plan.style(id).details.fabric_id, []) > 0
  })

  short_ids = Set.of(on_short_fabric.map(id => plan.style(id).details.fabric_id))
  expect Set.of(plan.short_fabric_ids()) == short_ids
  expected = model_lost(plan, on_short_fabric)
  expect plan.at_risk().keys().sorted() == expected.sorted()
}
