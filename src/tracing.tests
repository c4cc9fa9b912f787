import ./testing/model {
  Dropped, Few, Grants, Several, Sketch, model_length, model_rounds, model_surplus, sketched_plan,
}

test "a chain lists each loss once, in its round, with a cause that's true" (
  sketches: List<Sketch>,
  minimums: [Several; 4],
  dropped: Dropped,
  grants: Grants,
  first: Few,
  second: Several,
) {
  (plan, cut_ids) = (sketched_plan(sketches, minimums, dropped, grants), ["s{first}", "s{second}"])
  (chain, expected) = (chain_of(plan, cut_ids), model_rounds(plan, cut_ids))
  expect chain.rounds.size == expected.size

  for round, links in chain.rounds {
    ids = links.flat_map(link => link.losses.map(loss => loss.id))
    expect ids.sorted() == expected[round].sorted()
    for link in links {
      check_cause(plan, link, expected[..round].flat_map(earlier => earlier))
      for loss in link.losses { check_loss(plan, loss) }
    }
  }

  // A cut traces its chain again from the preview, so an honest one is refused unless this holds.
  expect chain_of(plan, chain.cut_styles().map(loss => loss.id)) == chain
}

fn check_loss(plan: Plan, loss: Loss) {
  details = plan.style(loss.id).details
  expect (loss.name, loss.shape, loss.fabric_id) == (details.name, details.shape, details.fabric_id)
  expect loss.color == plan.fabric(details.fabric_id).color and loss.category == "All"
  expect loss.quantity == details.quantity and loss.sales == details.quantity * details.price
}

fn check_cause(plan: Plan, link: Link, gone: [Text]) {
  lost = link.losses.map(loss => plan.style(loss.id).details)
  match link.cause {
    :cut => expect gone.is_empty()
    :partner(partner) => {
      expect gone.has(partner.id) and lost.all(it => it.partner_id == partner.id)
      expect partner.name == plan.style(partner.id).details.name
    }
    :fabric(shortfall) => {
      expect lost.all(it => it.fabric_id == shortfall.fabric_id)
      expect gone.any(id => plan.style(id).details.fabric_id == shortfall.fabric_id)
      expect shortfall.planned == model_length(plan, shortfall.fabric_id, [])
      expect shortfall.left == model_length(plan, shortfall.fabric_id, gone)
      expect shortfall.minimum.units == plan.fabric(shortfall.fabric_id).minimum * 100
      expect shortfall.surplus == model_surplus(plan, shortfall.fabric_id)
      expect shortfall.left + shortfall.surplus < shortfall.minimum
    }
  }
}
