import ./plan { Few, Several, Sketch, model_length, model_rounds, sketched_plan }

test "a chain lists each loss once, in its round, with a cause that's true" (
  sketches: List<Sketch>,
  minimums: [Several; 4],
  first: Few,
  second: Several,
) {
  (plan, cut_ids) = (sketched_plan(sketches, minimums), ["s{first}", "s{second}"])
  (chain, expected) = (chain_of(plan, cut_ids), model_rounds(plan, cut_ids))
  expect chain.rounds.size == expected.size

  for round, links in chain.rounds {
    ids = links.flat_map(link => link.losses.map(loss => loss.id))
    expect ids.sorted() == expected[round].sorted()
    for link in links {
      check_cause(plan, link, expected[..round].flat_map(earlier => earlier))
    }
  }
}

fn check_cause(plan: Plan, link: Link, gone: [Text]) {
  lost = link.losses.map(loss => plan.style(loss.id).details)
  match link.cause {
    :cut => expect gone.is_empty()
    :partner(partner) => expect gone.has(partner.id) and lost.all(it => it.partner_id == partner.id)
    :fabric(shortfall) => {
      expect lost.all(it => it.fabric_id == shortfall.fabric_id)
      expect gone.any(id => plan.style(id).details.fabric_id == shortfall.fabric_id)
      expect shortfall.planned == model_length(plan, shortfall.fabric_id, [])
      expect shortfall.left == model_length(plan, shortfall.fabric_id, gone)
      expect shortfall.left < shortfall.minimum
    }
  }
}
