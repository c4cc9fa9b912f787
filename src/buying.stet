// Works out the surplus that a cut buys, from the fabrics that were chosen in its preview.
import ../share/chain { Purchase }
import ../share/cost { Lot }
import ../share/values { Meters }
import ./plan { Falls, Plan }

// The chosen fabrics that can be bought. Any other id is ignored.
pub fn priced_among(plan: Plan, chosen_ids: [Text]) -> List<Text> {
  claim every id in result { chosen_ids.has(id) }

  chosen = Set.of(chosen_ids)
  plan.fabrics.keys().filter(id => chosen.has(id) and plan.fabrics.get(id)?.price is not none)
}

// What would fall if these fabrics were saved, whatever that took.
//
// Making up a shortfall that a chain shows isn't always enough, since a later round may take more
// of the fabric, and saving one may leave another with no need. So this follows the chain to its
// end as if none of them had a minimum. What they're short by then is what it takes.
pub fn falls_if_saved(plan: Plan, cut_ids: [Text], fabric_ids: [Text]) -> Falls {
  plan.with_no_minimum(fabric_ids).falls(cut_ids)
}

// Returns the plan with what this cut would buy.
pub fn with_choices(take plan: Plan, cut_ids: [Text], chosen_ids: [Text]) -> Plan {
  require plan.purchases.is_empty()
  claim identical(
    (result.categories, result.fabrics, result.styles, result.approvals),
    (old plan.categories, old plan.fabrics, old plan.styles, old plan.approvals),
  )

  claim every purchase in result.purchases {
    chosen_ids.has(purchase.fabric_id)
      and result.fabrics.get(purchase.fabric_id)?.price == purchase.lot.price
  }

  fabric_ids = priced_among(plan, chosen_ids)
  if fabric_ids.is_empty() { return plan }
  falls = falls_if_saved(plan, cut_ids, fabric_ids)
  purchases = fabric_ids.filter_map(id => purchase_of(plan, falls, id))
  Plan(plan.categories, plan.fabrics, plan.styles, plan.approvals, purchases)
}

fn purchase_of(plan: Plan, falls: Falls, fabric_id: Text) -> Purchase? {
  claim if result is some(purchase) {
    purchase.fabric_id == fabric_id and plan.fabrics.get(fabric_id)?.price == purchase.lot.price
  }

  (fabric, length) = (plan.fabric(fabric_id), try short_by_after(plan, falls, fabric_id))
  Purchase { fabric_id, name: fabric.name, lot: Lot { length, price: try fabric.price } }
}

// What the fabric is short by once these styles have fallen. Returns none if the chain doesn't
// reach it, since a cut leaves such a fabric alone even if it was short to begin with.
pub fn short_by_after(plan: Plan, falls: Falls, fabric_id: Str) -> Meters? {
  users = plan.made_of(fabric_id)
  kept = users.filter(entry => not falls.has(entry.id))
  if kept.size == users.size { none } else { plan.short_by_keeping(fabric_id, kept) }
}
