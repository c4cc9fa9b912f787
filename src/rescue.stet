// Finds what it would take to save a fabric from a cut, and so break the chain there.
import ../share/chain { Chain }
import ../share/values { Meters }
import ./buying
import ./fabrics { FabricDetails, details_of }
import ./plan { Falls, Plan }

// The director buys what's `lacking`, the mill lowers its minimum to `lower_minimum` meters, or
// `style` sells `more` pieces than its `quantity`. Any one of those, with the `others` saved too,
// keeps `styles_kept` styles that would otherwise fall, and `sales_kept` euros.
pub data Rescue {
  key fabric_id: Text,
  fabric: FabricDetails,
  lacking: Meters,
  lower_minimum: Int,
  style: Text,
  quantity: Int,
  more: Int,
  styles_kept: Int,
  sales_kept: Int,
  others: List<Text> = [],  // The names of the fabrics that it needs, beyond those already chosen.
}

// The offers beside a preview's chain. `plan` is as it's saved, without what the chain buys.
pub fn rescues_of(plan: Plan, chain: Chain, buy_ids: [Text]) -> List<Rescue> {
  (cut_ids, chosen_ids) = (chain.cut_styles().map(it => it.id), buying.priced_among(plan, buy_ids))
  so_far = plan.with_no_minimum(chosen_ids)
  falls = so_far.falls(cut_ids)

  // A fabric that loses all its styles may help even if no round lists it, since they can fall with
  // their partners before it's short. One that keeps any has nothing more to save.
  listed_first = Set.of(chain.shortfalls().map(it => it.fabric_id) + plan.fabrics.keys())
  var rescues = List<Rescue>()
  for id in listed_first {
    users = plan.made_of(id)
    if users.is_empty() or users.any(entry => not falls.has(entry.id)) { continue }
    rescues.push(
      rescue_of(so_far, cut_ids, falls, id)
        else joint_rescue_of(plan, cut_ids, chosen_ids, falls, id)
        else continue
    )
  }

  rescues
}

// Returns none if the fabric holds, or if all its styles would fall even with no minimum.
//
// Making up the shortfall that the chain shows isn't always enough, since a later round may take
// more of the fabric. So this follows the chain to its end as if the fabric had no minimum.
fn rescue_of(plan: Plan, cut_ids: [Text], falls: Falls, fabric_id: Str) -> Rescue? {
  rescue_from(plan, falls, plan.with_no_minimum([fabric_id]).falls(cut_ids), fabric_id)
}

// Two pieces that need each other may be on two short fabrics, so that saving either alone keeps
// nothing. This finds the group that the fabric helps, and that keeps the fewest styles. That one
// has no fabric to spare, since a smaller group would keep fewer.
//
// There's no need to try every group. A style stays only if its partners' fabrics all hold, so any
// group that keeps it keeps at least what saving just those would.
fn joint_rescue_of(
  plan: Plan,
  cut_ids: [Text],
  chosen_ids: [Text],
  falls: Falls,
  fabric_id: Str,
) -> Rescue? {
  groups = Set.of(plan.made_of(fabric_id).filter_map(it => fabrics_needed_by(plan, falls, it.id)))
  var rescues = List<Rescue>()
  for group in groups {
    fewer_falls = plan.with_no_minimum(chosen_ids + group).falls(cut_ids)
    rescue = rescue_from(plan, falls, fewer_falls, fabric_id) else continue
    other_ids = group.filter(id => {
      id != fabric_id
        and not chosen_ids.has(id)
        and buying.short_by_after(plan, fewer_falls, id) is not none
    })

    rescues.push(Rescue { ..rescue, others: other_ids.map(id => plan.fabric(id).name) })
  }

  rescues.min_by(rescue => (rescue.styles_kept, -rescue.sales_kept))
}

// The fabrics of a style, its partner, that one's partner and so on, for as long as those fall.
// Returns none if one of them is cut, since no fabric could then keep the style.
fn fabrics_needed_by(plan: Plan, falls: Falls, style_id: Str) -> List<Text>? {
  var needed = Set<Text>(), passed = Set<Text>(), next: Text? = Text(style_id)
  while next is some(id) and falls.has(id) and not passed.has(id) {
    if falls.get(id) == 0 { return none }
    details = plan.style(id).details
    needed.add(details.fabric_id)
    passed.add(id)
    next = details.partner_id
  }

  plan.fabrics.keys().filter(id => needed.has(id))
}

// What the fabric needs for just `fewer_falls` to fall. Returns none if that takes nothing of it.
fn rescue_from(plan: Plan, falls: Falls, fewer_falls: Falls, fabric_id: Str) -> Rescue? {
  (fabric, short_by) =
    (plan.fabric(fabric_id), try buying.short_by_after(plan, fewer_falls, fabric_id))

  // The style that takes the most fabric has to grow by the smallest share.
  kept = plan.made_of(fabric_id).filter(entry => not fewer_falls.has(entry.id))
  biggest = copy (try kept.max_by(entry => entry.style.length())).style.details
  Rescue {
    fabric_id,
    fabric: details_of(fabric),
    lacking: short_by,
    lower_minimum: (fabric.least_length() - short_by).to_int(:down),
    style: biggest.name,
    quantity: biggest.quantity,
    more: short_by.units.ceil_div(biggest.meters_each.units),
    styles_kept: falls.size - fewer_falls.size,
    sales_kept: plan.sales_of(falls.keys().filter(id => not fewer_falls.has(id))),
  }
}
