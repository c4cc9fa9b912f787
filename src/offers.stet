// The offers beside a preview. Each says what it would take to save a fabric from the cut, and so
// break the chain there.
import json { Json }
import ../share/chain { Chain }
import ../share/values { Meters }
import ./buying
import ./fabrics { FabricDetails, details_of }
import ./plan { Falls, Plan }

// The director buys what it's `short_by`, the mill lowers its minimum to `lower_minimum` meters, or
// `style` sells `more` pieces than its `quantity`. Any one of those, with the `others` saved too,
// keeps `styles_kept` styles that would otherwise fall, and `sales_kept` euros.
pub data Offer {
  key fabric_id: Text,
  fabric: FabricDetails,
  short_by: Meters,
  lower_minimum: Int,
  style: Text,
  quantity: Int,
  more: Int,
  styles_kept: Int,
  sales_kept: Int,
  others: List<Text> = [],  // The names of the fabrics that it needs, beyond those already chosen.
}

pub Offer is Json { short_by as "lacking" }  // Callers of the server know it by that name.

// A preview as it stands, which is what each offer is measured from.
type Baseline {
  saved: read Plan,  // This has the mills' own minimums, and nothing that the preview buys.
  cut_ids: List<Text>,
  chosen_ids: List<Text>,  // The chosen fabrics that have a price.
  falls: read Falls,       // What falls with those chosen.
}

// `chain` and `falls` are the preview's, with what it buys of `buy_ids`.
pub fn offers_beside(saved: Plan, chain: Chain, falls: Falls, buy_ids: [Text]) -> List<Offer> {
  cut_ids = chain.cut_styles().map(it => it.id)
  baseline = Baseline { saved, cut_ids, chosen_ids: buying.priced_among(saved, buy_ids), falls }

  // A fabric may help even if no round lists it, since its styles can fall with their partners
  // before it's short. Those come after the ones that are listed.
  listed = Set.of(chain.shortfalls().map(it => it.fabric_id))
  fabric_ids = listed.keys() + saved.fabrics.keys().filter(id => not listed.has(id))
  fabric_ids
    .filter(id => baseline.loses_every_style(id))
    .filter_map(id => baseline.offer_alone(id) else baseline.best_joint_offer(id))
}

// A fabric that keeps any of its styles has nothing more to save.
fn Baseline.loses_every_style(self, fabric_id: Str) -> Bool {
  users = @saved.made_of(fabric_id)
  not users.is_empty() and users.all(entry => @falls.has(entry.id))
}

// Returns none if the fabric holds, or if all its styles would fall even with no minimum.
fn Baseline.offer_alone(self, fabric_id: Text) -> Offer? { @offer_in_group(fabric_id, [fabric_id]) }

// Two pieces that need each other may be on two short fabrics, so that saving either alone keeps
// nothing. This finds the group that the fabric helps, and that keeps the fewest styles. That one
// has no fabric to spare, since a smaller group would keep fewer. A tie goes to the group that
// keeps more sales, and then to the one for the fabric's older style.
//
// There's no need to try every group. A style stays only if its partners' fabrics all hold, so any
// group that keeps it keeps at least what saving just those would.
fn Baseline.best_joint_offer(self, fabric_id: Str) -> Offer? {
  var tried = Set<List<Text>>(), candidates = List<(Int, Offer)>()

  // Styles are in the order of their ids, so an older one has a lower position.
  for position, entry in @saved.made_of(fabric_id) {
    group = @fabrics_needed_by(entry.id) else continue
    if tried.has(group) { continue }
    if @offer_in_group(fabric_id, group) is some(offer) { candidates.push((position, offer)) }
    tried.add(group)
  }

  candidates.min_by(((position, offer)) => (offer.styles_kept, -offer.sales_kept, position))?.1
}

// The fabrics of a style, its partner, that one's partner and so on, for as long as those fall.
// Returns none if one of them is cut, since no fabric could then keep the style.
fn Baseline.fabrics_needed_by(self, style_id: Str) -> List<Text>? {
  var needed = Set<Text>(), passed = Set<Text>(), next: Text? = Text(style_id)
  while next is some(id) and @falls.has(id) and not passed.has(id) {
    if @falls.get(id) == 0 { return none }
    details = @saved.style(id).details
    needed.add(details.fabric_id)
    passed.add(id)
    next = details.partner_id
  }

  @saved.fabrics.keys().filter(id => needed.has(id))
}

// One fabric's part in saving the whole of `group`. Returns none if that takes nothing of it.
fn Baseline.offer_in_group(self, fabric_id: Str, group: [Text]) -> Offer? {
  still_falls = buying.falls_if_saved(@saved, @cut_ids, @chosen_ids + group)
  short_by = try buying.short_by_after(@saved, still_falls, fabric_id)
  other_ids = group.filter(id => {
    id != fabric_id
      and not @chosen_ids.has(id)
      and buying.short_by_after(@saved, still_falls, id) is not none
  })

  // The style that takes the most fabric has to grow by the smallest share.
  kept = @saved.made_of(fabric_id).filter(entry => not still_falls.has(entry.id))
  biggest = copy (try kept.max_by(entry => entry.style.length())).style.details
  fabric = @saved.fabric(fabric_id)
  Offer {
    fabric_id,
    fabric: details_of(fabric),
    short_by,
    lower_minimum: (fabric.least_length() - short_by).to_int(:down),
    style: biggest.name,
    quantity: biggest.quantity,
    more: short_by.units.ceil_div(biggest.meters_each.units),
    styles_kept: @falls.size - still_falls.size,
    sales_kept: @saved.sales_of(@falls.keys().filter(id => not still_falls.has(id))),
    others: other_ids.map(id => @saved.fabric(id).name),
  }
}
