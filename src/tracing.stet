// Turns what falls into a chain that says why each style does.
import ../share/chain { Cause, Chain, Link, Loss, Partner, Shortfall }
import ./plan { Entry, Falls, Plan, length_of }
import ./state { Style }

pub fn chain_of(plan: Plan, cut_ids: [Text]) -> Chain {
  falls = plan.falls(cut_ids)
  last_round = falls.values().max() else return Chain { rounds: [] }
  Chain { rounds: List.filled_by(last_round + 1, round => links_in(plan, falls, round)) }
}

fn links_in(plan: Plan, falls: Falls, round: Int) -> List<Link> {
  var links = List<Link>()
  for entry in plan.standing {
    if falls.get(entry.id) != round { continue }
    cause = cause_of(plan, falls, entry.style, round)
    match links.find_where(link => link.cause == cause) {
      some(at) => links[at].losses.push(loss_of(plan, entry))
      none => links.push(Link { cause, losses: [loss_of(plan, entry)] })
    }
  }

  links
}

// The fabric comes before the partner, so that a fabric which falls is shown with all its styles.
fn cause_of(plan: Plan, falls: Falls, style: Style, round: Int) -> Cause {
  if round == 0 { return :cut }
  if shortfall_of(plan, falls, style.details.fabric_id, round) is some(shortfall) {
    return :fabric(shortfall)
  }

  id = style.details.partner_id
    else panic("a style whose fabric holds can only fall with a partner")
  :partner(Partner { id, name: plan.style(id).details.name })
}

// Returns none unless the earlier rounds have reached this fabric and left it below its minimum.
fn shortfall_of(plan: Plan, falls: Falls, fabric_id: Str, round: Int) -> Shortfall? {
  (fabric, users) = (plan.fabric(fabric_id), plan.made_of(fabric_id))
  remaining = users.filter(entry => (falls.get(entry.id) else round) >= round)
  (minimum, planned, left) = (fabric.least_length(), length_of(users), length_of(remaining))
  if remaining.size == users.size or left >= minimum { return none }
  Shortfall { fabric_id, name: fabric.name, color: fabric.color, minimum, planned, left }
}

fn loss_of(plan: Plan, entry: Entry) -> Loss {
  details = entry.style.details
  Loss {
    id: entry.id,
    name: details.name,
    shape: details.shape,
    color: plan.fabric(details.fabric_id).color,
    category: plan.category(entry.style.category_id).name,
    fabric_id: details.fabric_id,
    quantity: details.quantity,
    sales: entry.style.sales(),
  }
}
