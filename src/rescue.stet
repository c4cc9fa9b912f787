// Finds what it would take to save a fabric from a cut, and so break the chain there.
import ../share/chain { Chain }
import ../share/values { Meters }
import ./buying
import ./fabrics { FabricDetails, details_of }
import ./plan { Plan, length_of }

// The director buys what's `lacking`, the mill lowers its minimum to `lower_minimum` meters, or
// `style` sells `more` pieces than its `quantity`. Each alone keeps `styles_kept` styles that would
// otherwise fall, and `sales_kept` euros.
pub data Rescue {
  key fabric_id: Text,
  fabric: FabricDetails,
  lacking: Meters,
  lower_minimum: Int,
  style: Text,
  quantity: Int,
  more: Int,
  styles_kept: Int,
  sales_kept: Int,
  others: List<Text> = [],  // The names of the fabrics that have to be saved with it.
}

// The offers beside a preview's chain. `plan` is as it's saved, without what the chain buys.
pub fn rescues_of(plan: Plan, chain: Chain, buy_ids: [Text]) -> List<Rescue> {
  cut_ids = chain.cut_styles().map(style => style.id)
  so_far = plan.with_no_minimum(buying.priced_among(plan, buy_ids))
  chain.shortfalls().filter_map(it => {
    rescue_of(so_far, cut_ids, it.fabric_id) else joint_rescue_of(plan, cut_ids, it.fabric_id)
  })
}

// Returns none if the fabric holds, or if all its styles would fall even with no minimum.
//
// Making up the shortfall that the chain shows isn't always enough, since a later round may take
// more of the fabric. So this follows the chain to its end as if the fabric had no minimum.
pub fn rescue_of(plan: Plan, cut_ids: [Text], fabric_id: Str) -> Rescue? {
  fabric = plan.fabric(fabric_id)
  (falls, fewer_falls) = (plan.falls(cut_ids), plan.with_no_minimum([fabric_id]).falls(cut_ids))
  if fewer_falls.size == falls.size { return none }

  // The style that takes the most fabric has to grow by the smallest share.
  kept = plan.made_of(fabric_id).filter(entry => not fewer_falls.has(entry.id))
  biggest = copy (try kept.max_by(entry => entry.style.length())).style.details
  covered = length_of(kept) + plan.surplus(fabric_id)
  gap: Meters = fabric.least_length() - covered
  Rescue {
    fabric_id,
    fabric: details_of(fabric),
    lacking: gap,
    lower_minimum: covered.to_int(:down),
    style: biggest.name,
    quantity: biggest.quantity,
    more: gap.units.ceil_div(biggest.meters_each.units),
    styles_kept: falls.size - fewer_falls.size,
    sales_kept: plan.sales_of(falls.keys()) - plan.sales_of(fewer_falls.keys()),
  }
}

// Two pieces that need each other may be on two short fabrics, so that saving either alone keeps
// nothing. Returns none if even saving every other fabric wouldn't make this one worth saving.
pub fn joint_rescue_of(plan: Plan, cut_ids: [Text], fabric_id: Str) -> Rescue? {
  others = plan.fabrics.keys().filter(id => id != fabric_id)
  rescue = try rescue_of(plan.with_no_minimum(others), cut_ids, fabric_id)
  Rescue { ..rescue, others: others.map(id => plan.fabric(id).name) }
}
