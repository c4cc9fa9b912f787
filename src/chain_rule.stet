// What it takes for a chain to be true of a plan. This is only for proofs.
part of tracing

// Whether `chain` is just what a cut of these styles would do, with the surplus that it buys.
pub spec fn is_chain_of(plan: Plan, cut_ids: [Text], chain: Chain) -> Bool {
  chain.purchases == plan.purchases
    and any falls: Falls { plan.leads_to(cut_ids, falls) and tells(plan, falls, chain) }
}

pub spec fn tells(plan: Plan, falls: Falls, chain: Chain) -> Bool {
  (every _, round in falls { round < chain.rounds.size })
    and (chain.rounds.is_empty() or any _, round in falls { round == chain.rounds.size - 1 })
    and every round, links in chain.rounds { tells_round(plan, falls, round, links) }
}

// A round has each style that falls in it, just once, and under a cause that's true.
pub spec fn tells_round(plan: Plan, falls: Falls, round: Int, links: [Link]) -> Bool {
  (every id, fell in falls {
    if fell == round { has_loss(links, id) }
  })
    and (every link in links { is_true_link(plan, falls, round, link) })
    and has_no_repeats(links)
}

pub spec fn has_loss(links: [Link], id: Str) -> Bool {
  any link in links {
    any loss in link.losses { loss.id == id }
  }
}

spec fn has_no_repeats(links: [Link]) -> Bool {
  every i, link in links {
    every j, other in links {
      (i == j or link.cause != other.cause) and every m, a in link.losses {
        every n, b in other.losses { (i == j and m == n) or a.id != b.id }
      }
    }
  }
}

pub spec fn is_true_link(plan: Plan, falls: Falls, round: Int, link: Link) -> Bool {
  link.losses.size > 0 and every loss in link.losses {
    falls.get(loss.id) == round
      and plan.styles.get(loss.id) is some(style)
      and is_true_loss(plan, style, loss)
      and is_true_cause(plan, falls, round, style, link.cause)
  }
}

spec fn is_true_loss(plan: Plan, style: Style, loss: Loss) -> Bool {
  details = style.details
  loss.name == details.name
    and loss.shape == details.shape
    and loss.fabric_id == details.fabric_id
    and loss.color == plan.fabrics.get(details.fabric_id)?.color
    and loss.category == plan.categories.get(style.category_id)?.name
    and loss.quantity == details.quantity
    and loss.sales == details.quantity * details.price
}

// A style that has lost both its fabric and its partner is listed under its fabric.
spec fn is_true_cause(plan: Plan, falls: Falls, round: Int, style: Style, cause: Cause) -> Bool {
  is_short = plan.is_short(falls, round, style.details.fabric_id)
  match cause {
    :cut => round == 0
    :fabric(shortfall) => is_short
      and shortfall.fabric_id == style.details.fabric_id
      and is_true_shortfall(plan, falls, round, shortfall)
    :partner(partner) => not is_short
      and style.details.partner_id == partner.id
      and is_gone(falls, round, partner.id)
      and partner.name == plan.styles.get(partner.id)?.details.name
  }
}

spec fn is_true_shortfall(plan: Plan, falls: Falls, round: Int, shortfall: Shortfall) -> Bool {
  plan.fabrics.get(shortfall.fabric_id) is some(fabric)
    and shortfall.name == fabric.name
    and shortfall.color == fabric.color
    and shortfall.minimum.units == fabric.minimum * 100
    and shortfall.planned.units == plan.length_planned(shortfall.fabric_id)
    and shortfall.left.units == plan.length_left(falls, round, shortfall.fabric_id)
    and shortfall.surplus.units == plan.length_of_surplus(shortfall.fabric_id)
}

// ## The harm

pub spec fn is_lost(chain: Chain, id: Str) -> Bool {
  any round in 0..chain.rounds.size { chain.lists(round, id) }
}

spec fn stays(chain: Chain, id: Str, style: Style) -> Bool {
  style.fall is none and not is_lost(chain, id)
}

pub spec fn leaves_partners(plan: Plan, chain: Chain) -> Bool {
  every id, style in plan.styles {
    if stays(chain, id, style) and style.details.partner_id is some(partner_id) {
      not is_lost(chain, partner_id)
    }
  }
}

spec fn length_kept(plan: Plan, chain: Chain, fabric_id: Str) -> Int {
  plan.styles.entry_list().sum(row => {
    style = row.value
    if style.details.fabric_id == fabric_id and stays(chain, row.key, style) {
      centimeters(style)
    } else {
      0
    }
  })
}

// Nobody is left selling a style whose partner the cut took, or whose fabric it took some of and
// left below what the mill will supply, even with its surplus.
pub proof fn leaves_a_plan_that_can_be_made(plan: Plan, cut_ids: [Text], chain: Chain) {
  require is_chain_of(plan, cut_ids, chain)
  claim leaves_partners(plan, chain)
  claim leaves_enough_fabric(plan, chain)

  prove every falls: Falls {
    if plan.leads_to(cut_ids, falls) and tells(plan, falls, chain) {
      leaves_partners(plan, chain) and leaves_enough_fabric(plan, chain)
    }
  } by {
    nothing_more_falls(plan, cut_ids, falls, chain)
  }
}

spec fn leaves_enough_fabric(plan: Plan, chain: Chain) -> Bool {
  every fabric_id, fabric in plan.fabrics {
    has_lost = any id, style in plan.styles {
      style.details.fabric_id == fabric_id and is_lost(chain, id)
    }

    is_needed = any id, style in plan.styles {
      style.details.fabric_id == fabric_id and stays(chain, id, style)
    }

    if has_lost and is_needed {
      length_kept(plan, chain, fabric_id) + plan.length_of_surplus(fabric_id)
        >= fabric.minimum * 100
    }
  }
}
