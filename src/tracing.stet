// Turns what falls into a chain that says why each style does.
part chain_rule
part proofs/tracing

import ../share/chain { Cause, Chain, Link, Loss, Partner, Shortfall }
import ./plan {
  Entry, Falls, Plan, centimeters, is_gone, length_of, length_of_standing, need,
  planned_of_standing, reached_of_standing, standing_is_listed,
}
import ./state { Style }

pub fn chain_of(plan: Plan, cut_ids: [Text]) -> Chain {
  claim is_chain_of(plan, cut_ids, result)

  falls = plan.falls(cut_ids)
  round_count = (falls.values().max() else -1) + 1
  rounds = List.filled_by(round_count, round => links_in(plan, falls, round))
  Chain { rounds, purchases: plan.purchases }
}

fn links_in(plan: Plan, falls: Falls, round: Int) -> List<Link> {
  proved require every id, _ in falls { plan.is_standing(id) }
  proved require round == 0 or plan.follows_rule(falls, round)
  claim tells_round(plan, falls, round, result)

  proof standing_is_listed(plan)
  var links = List<Link>()
  for done, entry in plan.standing {
    invariant every i in 0..done {
      if falls.get(plan.standing[i].id) == round { has_loss(links, plan.standing[i].id) }
    }

    invariant every i in done..plan.standing.size { not has_loss(links, plan.standing[i].id) }
    invariant every link in links { is_true_link(plan, falls, round, link) }
    invariant has_no_repeats(links)

    if falls.get(entry.id) != round { continue }
    cause = cause_of(plan, falls, entry.style, round)
    match links.find_where(link => link.cause == cause) {
      some(at) => links[at].losses.push(loss_of(plan, entry))
      none => links.push(Link { cause, losses: [loss_of(plan, entry)] })
    }
  }

  links
}

// The fabric comes before the partner, so that a fabric which falls is shown with all its styles.
fn cause_of(plan: Plan, falls: Falls, style: Style, round: Int) -> Cause {
  proved require every id, _ in falls { plan.is_standing(id) }
  proved require round == 0 or plan.has_reason(falls, round, style)
  claim is_true_cause(plan, falls, round, style, result)

  if round == 0 { return :cut }
  if shortfall_of(plan, falls, style.details.fabric_id, round) is some(shortfall) {
    return :fabric(shortfall)
  }

  id = style.details.partner_id
    else panic("a style whose fabric holds can only fall with a partner")
  :partner(Partner { id, name: plan.style(id).details.name })
}

// Returns none unless the earlier rounds have reached this fabric and left it short.
fn shortfall_of(plan: Plan, falls: Falls, fabric_id: Str, round: Int) -> Shortfall? {
  proved require every id, _ in falls { plan.is_standing(id) }
  claim (result is not none) == plan.is_short(falls, round, fabric_id)
  claim if result is some(shortfall) {
    shortfall.fabric_id == fabric_id and is_true_shortfall(plan, falls, round, shortfall)
  }

  (fabric, users) = (plan.fabric(fabric_id), plan.made_of(fabric_id))
  remaining = users.filter(entry => (falls.get(entry.id) else round) >= round)
  (minimum, planned, left) = (fabric.least_length(), length_of(users), length_of(remaining))
  is_reached = users.any(entry => falls.get(entry.id) is some(fell) and fell < round)

  proof standing_is_listed(plan)
  proof planned_of_standing(plan, fabric_id)
  proof length_of_standing(plan, falls, round, fabric_id)
  prove left.units == plan.length_left(falls, round, fabric_id)
  prove is_reached == any entry in plan.standing {
    entry.style.details.fabric_id == fabric_id and is_gone(falls, round, entry.id)
  }

  proof reached_of_standing(plan, falls, round, fabric_id)

  surplus = plan.surplus(fabric_id)
  if not is_reached or left + surplus >= minimum { return none }
  Shortfall { fabric_id, name: fabric.name, color: fabric.color, minimum, planned, left, surplus }
}

fn loss_of(plan: Plan, entry: Entry) -> Loss {
  claim result.id == entry.id and is_true_loss(plan, entry.style, result)

  details = entry.style.details
  Loss {
    id: entry.id,
    name: details.name,
    shape: details.shape,
    color: plan.fabric(details.fabric_id).color,
    category: plan.category(entry.style.category_id).name,
    fabric_id: details.fabric_id,
    quantity: details.quantity,
    sales: entry.style.sales(),
  }
}
