// The collection as plain values, which the queries work their answers out from.
part plan_rule
part proofs/plan

import ../share/chain { Purchase }
import ../share/shortage
import ../share/values { Meters }
import ./cascade { Piece, Web }
import ./state { Approval, ApprovalKey, Category, Fabric, Style }

pub type Approvals = Map<ApprovalKey, Approval>
pub data Entry { id: Text, style: Style }

// `standing` has the styles that are in the plan, in the same order as the web's pieces.
// `purchases` has the surplus that a cut would approve, which counts here as if it had been.
pub type Plan {
  pub readonly categories: Map<Text, Category>,
  pub readonly fabrics: Map<Text, Fabric>,
  pub readonly styles: Map<Text, Style>,
  pub readonly approvals: Approvals,
  pub readonly purchases: List<Purchase>,
  pub readonly standing: List<Entry>,
  web: Web,
}
  claim lists_standing(@standing, @styles)
  claim is_web_of(@web, @standing, @fabrics, @approvals, @purchases)

// The round in which each style falls, by its id. Those that stay aren't in it.
pub type Falls = Map<Text, Int>

pub data ShortFabric { key id: Text, name: Text, short_by: Meters }

// A style is at risk if its fabric is short, or if it would fall with one whose fabric is.
pub type Status = in_plan | at_risk | dropped

pub fn Status.of(style: Style, is_at_risk: Bool = false) -> Status {
  if style.fall is not none { :dropped } else if is_at_risk { :at_risk } else { :in_plan }
}

pub fn Plan.new(
  take categories: Map<Text, Category>,
  take fabrics: Map<Text, Fabric>,
  take styles: Map<Text, Style>,
  take approvals: Approvals,
  take purchases: List<Purchase> = [],
) -> Plan {
  claim identical((result.categories, result.fabrics, result.styles), (categories, fabrics, styles))
  claim identical((result.approvals, result.purchases), (approvals, purchases))

  standing =
    styles.map((id, style) => Entry { id, style }).filter(entry => entry.style.fall is none)
  web = web_of(standing, fabrics, approvals, purchases)
  Plan { categories, fabrics, styles, approvals, purchases, standing, web }
}

// Its lengths are in centimeters. A fabric's styles only have to take what its surplus leaves.
fn web_of(
  standing: [Entry],
  fabrics: Map<Text, Fabric>,
  approvals: Approvals,
  purchases: [Purchase],
) -> Web {
  claim is_web_of(result, standing, fabrics, approvals, purchases)

  (style_at, fabric_at) = (positions(standing.map(entry => entry.id)), positions(fabrics.keys()))
  pieces = standing.map(entry => Piece {
    fabric: fabric_at.get(entry.style.details.fabric_id) else panic("a style's fabric exists"),
    length: entry.style.length().units,
    partner: entry.style.details.partner_id.map(id => {
      style_at.get(id) else panic("a style in the plan has its partner")
    }),
  })

  minimums = fabrics.map(
    (id, fabric) => (fabric.least_length() - surplus_in(approvals, purchases, id)).units
  )
  Web { pieces, minimums }
}

fn surplus_in(approvals: Approvals, purchases: [Purchase], fabric_id: Str) -> Meters {
  claim result.units == length_approved(approvals, fabric_id) + length_bought(purchases, fabric_id)

  lengths = approvals.map((key, approval) => {
    if key.0 == fabric_id and approval.withdrawn is none { approval.lot.length.units } else { 0 }
  })

  bought = purchases.sum(it => if it.fabric_id == fabric_id { it.lot.length.units } else { 0 })
  Meters.units(lengths.sum() + bought)
}

fn positions(ids: [Text]) -> Map<Text, Size> {
  claim every id, at in result { at < ids.size and ids[at] == id }

  var found = Map<Text, Size>()
  for at, id in ids { found[id] = at }
  found
}

pub fn Plan.fabric(self, id: Str) -> Fabric {
  @fabrics.get(id) else panic("a style's fabric exists")
}

pub fn Plan.style(self, id: Str) -> Style {
  @styles.get(id) else panic("that style is in this plan")
}

pub fn Plan.category(self, id: Str) -> Category {
  @categories.get(id) else panic("a style's category exists")
}

pub fn Plan.made_of(self, fabric_id: Str) -> List<Entry> {
  @standing.filter(entry => entry.style.details.fabric_id == fabric_id)
}

pub fn Plan.planned_length(self, fabric_id: Str) -> Meters {
  claim result.units == @length_planned(fabric_id)

  length_of(@made_of(fabric_id))
}

pub fn Plan.surplus(self, fabric_id: Str) -> Meters {
  claim result.units == @length_of_surplus(fabric_id)

  surplus_in(@approvals, @purchases, fabric_id)
}

pub fn Plan.sales_of(self, ids: [Text]) -> Int { ids.sum(id => @style(id).sales()) }

pub fn length_of(entries: [Entry]) -> Meters {
  claim result.units == entries.sum(entry => centimeters(entry.style))

  entries.sum(entry => entry.style.length())
}

// What would fall if these styles were cut. An id that isn't in the plan is ignored.
pub fn Plan.falls(self, cut_ids: [Text]) -> Falls {
  claim @leads_to(cut_ids, result)

  proof standing_is_listed(self)
  chosen = Set.of(cut_ids)
  rounds = @web.falls(@standing.map(entry => chosen.has(entry.id)))
  var falls = Map<Text, Int>()
  for at, fall in rounds {
    invariant every i, entry in @standing {
      falls.get(entry.id) == if i < at { rounds[i] } else { none }
    }

    invariant every id, _ in falls { @is_standing(id) }

    if fall is some(round) { falls[@standing[at].id] = round }
  }

  prove every round: Int {
    if round > 0 { @follows_rule(falls, round) }
  } by {
    same_rule(self, rounds, falls, round)
  }

  falls
}

pub fn Plan.with_no_minimum(self, fabric_ids: [Text]) -> Plan {
  var fabrics = copy @fabrics
  for id in fabric_ids { fabrics[id] = Fabric { ..@fabric(id), minimum: 0 } }
  Plan(@categories, fabrics, @styles, @approvals, @purchases)
}

// ## Short fabrics

// This is negative for a fabric that's below its minimum, even with its surplus.
pub fn Plan.spare_length(self, fabric_id: Str) -> Meters {
  @spare_with(fabric_id, @planned_length(fabric_id))
}

fn Plan.spare_with(self, fabric_id: Str, planned: Meters) -> Meters {
  planned + @surplus(fabric_id) - @fabric(fabric_id).least_length()
}

// Returns none if the fabric isn't short.
pub fn Plan.short_by(self, fabric_id: Str) -> Meters? {
  spec covered = @length_planned(fabric_id) + @length_of_surplus(fabric_id)
  spec is_needed = any entry in @standing { entry.style.details.fabric_id == fabric_id }
  claim @fabrics.get(fabric_id) is some(fabric) and match result {
    some(length) => is_needed and length > 0 and covered + length.units == fabric.minimum * 100
    none => not is_needed or covered >= fabric.minimum * 100
  }

  @short_by_keeping(fabric_id, @made_of(fabric_id))
}

// The same, if only these of its styles were left.
pub fn Plan.short_by_keeping(self, fabric_id: Str, kept: [Entry]) -> Meters? {
  shortage.short_by(kept.size, @spare_with(fabric_id, length_of(kept)))
}

// The same for a style's fabric, if that style were removed.
pub fn Plan.short_by_without(self, id: Str) -> Meters? {
  claim (result?.units else 0) == @length_short_without(id)

  style = @style(id)
  other_count = @made_of(style.details.fabric_id).count(entry => entry.id != id)
  shortage.short_by(other_count, @spare_length(style.details.fabric_id) - style.length())
}

pub fn Plan.short_fabric_ids(self) -> List<Text> {
  claim every id: Text {
    result.has(id)
      == (@fabrics.get(id) is some(fabric)
        and @length_planned(id) + @length_of_surplus(id) < fabric.minimum * 100
        and any entry in @standing { entry.style.details.fabric_id == id })
  }

  @fabrics.keys().filter(id => @short_by(id) is not none)
}

// Those of these fabrics that are short, as the screens list them.
pub fn Plan.short_among(self, fabric_ids: [Text]) -> List<ShortFabric> {
  fabric_ids.filter_map(id => {
    @short_by(id).map(short_by => ShortFabric { id, name: @fabric(id).name, short_by })
  })
}

pub fn Plan.at_risk(self) -> Falls {
  claim @leads_to(@styles.keys().filter(id => @is_on_short_fabric(id)), result)

  proof standing_is_listed(self)
  fabric_ids = @short_fabric_ids()
  on_short_fabric = @standing.filter(entry => fabric_ids.has(entry.style.details.fabric_id))
  @falls(on_short_fabric.map(entry => entry.id))
}
