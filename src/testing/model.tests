// Generated collections, and a slow, plain model of what falls in them and what a cut buys. It
// reads a Plan's rows, and calls none of the code that works those things out.
import ../../share/cost { Lot }
import ../../share/looks { Color, Shape }
import ../../share/values { Euros, MeterPrice, Meters }
import ../plan { Approvals, Plan }
import ../state { Act, Approval, Category, Fabric, Fall, Style, StyleDetails }

// The numbers are small so that fabrics often end at, or just beside, their minimums.
pub type Few = Int where 0 <= it <= 3
pub type Several = Int where 0 <= it <= 9
pub data Sketch { fabric: Few, quantity: Few, half_meters: Few, partner: Several? }

// The positions of the styles that an earlier cut has dropped.
pub type Dropped = List<Several> where it.size <= 3

pub data Grant { fabric: Few, half_meters: Few, is_withdrawn: Bool }
pub type Chosen = List<Few> where it.size <= 4
pub type Grants = List<Grant> where it.size <= 4

pub const by_dina = Act { by: "dina", at: Moment.epoch() }

// The styles are named s0, s1 and so on, and the fabrics f0 to f3. Their ids are the same.
// The last fabric has no price.
pub fn sketched_plan(
  sketches: [Sketch],
  minimums: [Several; 4],
  dropped: [Several],
  grants: [Grant] = [],
) -> Plan {
  var fabrics = Map<Text, Fabric>(), styles = Map<Text, Style>()
  for at, minimum in minimums {
    price: MeterPrice? = if at < 3 { Euros.units(101 + 950 * at) } else { none }
    fabrics["f{at}"] = Fabric {
      name: "f{at}",
      mill: "Biella",
      color: Color.all[at],
      minimum,
      price,
    }
  }

  for at, sketch in sketches[..min(sketches.size, 10)] {
    has_partner = sketch.partner is some(partner)
      and partner < sketches.size
      and partner != at
      and (dropped.has(at) or not dropped.has(partner))
    details = StyleDetails {
      name: "s{at}",
      shape: Shape.all[at % 3],
      fabric_id: "f{sketch.fabric}",
      meters_each: Meters.units(50 * (sketch.half_meters + 1)),
      price: 10 + at,
      quantity: sketch.quantity,
      partner_id: if has_partner { sketch.partner.map(partner => "s{partner}") } else { none },
    }

    fall: Fall? = if dropped.has(at) { Fall { cut_id: "earlier", round: 0 } } else { none }
    styles["s{at}"] = Style { category_id: "all", details, fall }
  }

  var approvals = Approvals()
  for at, grant in grants {
    lot = Lot { length: Meters.units(50 * (grant.half_meters + 1)), price: 1 }
    withdrawn: Act? = if grant.is_withdrawn { by_dina } else { none }
    approvals[("f{grant.fabric}", "g{at}")] = Approval { lot, given: by_dina, withdrawn }
  }

  Plan(
    Map.of(["all"], id => (Text(id), Category { name: "All", merchandiser_id: none })),
    fabrics,
    styles,
    approvals,
  )
}

pub fn model_standing(plan: Plan) -> List<Text> {
  plan.styles.keys().filter(id => plan.style(id).fall is none)
}

pub fn model_length(plan: Plan, fabric_id: Str, gone: [Text]) -> Meters {
  var length: Meters = 0
  for id, style in plan.styles {
    if style.details.fabric_id == fabric_id and style.fall is none and not gone.has(id) {
      length += style.details.meters_each * style.details.quantity
    }
  }

  length
}

pub fn model_surplus(plan: Plan, fabric_id: Str) -> Meters {
  var length: Meters = 0
  for key, approval in plan.approvals {
    if key.0 == fabric_id and approval.withdrawn is none { length += approval.lot.length }
  }

  length
}

// How far a fabric is below its minimum without the styles that have gone. It's short if this is
// above 0.
pub fn model_short_by(plan: Plan, fabric_id: Str, gone: [Text]) -> Meters {
  covered = model_length(plan, fabric_id, gone) + model_surplus(plan, fabric_id)
  Meters.units(plan.fabric(fabric_id).minimum * 100) - covered
}

// Returns the ids that fall in each round.
pub fn model_rounds(plan: Plan, cut_ids: [Text]) -> List<List<Text>> {
  var rounds = List<List<Text>>(), next = model_standing(plan).filter(id => cut_ids.has(id))
  while not next.is_empty() {
    rounds.push(next)
    gone = rounds.flat_map(ids => ids)
    next = model_standing(plan).filter(id => {
      details = plan.style(id).details
      is_reached = gone.any(other => plan.style(other).details.fabric_id == details.fabric_id)
      is_short = model_short_by(plan, details.fabric_id, gone) > 0
      is_alone = details.partner_id is some(partner_id) and gone.has(partner_id)
      not gone.has(id) and (is_alone or (is_reached and is_short))
    })
  }

  rounds
}

pub fn model_approving(plan: Plan, lots: [(Text, Lot)], id: Str) -> Plan {
  var approvals = copy plan.approvals
  for (fabric_id, lot) in lots {
    approvals[(fabric_id, id)] = Approval { lot, given: by_dina }
  }

  Plan(plan.categories, plan.fabrics, plan.styles, approvals)
}

// What a cut buys of the chosen fabrics. It starts with more than enough of each, and then finds
// the least of each that loses no further style. The sketches' lengths are all in half meters.
pub fn model_lots(plan: Plan, cut_ids: [Text], chosen: [Few]) -> List<(Text, Lot)> {
  var lots = List<(Text, Lot)>()
  for at, id in plan.fabrics.keys() {
    if chosen.has(at) and plan.fabric(id).price is some(price) {
      lots.push((id, Lot { length: 10, price }))
    }
  }

  fewest = model_lost(model_approving(plan, lots, "trial"), cut_ids).size
  for at in reverse 0..lots.size {
    for half_meters in 0..20 {
      var trial = copy lots
      if half_meters == 0 {
        _ = trial.remove(at)
      } else {
        trial[at].1.length = Meters.units(50 * half_meters)
      }

      if model_lost(model_approving(plan, trial, "trial"), cut_ids).size == fewest {
        lots = trial
        break
      }
    }
  }

  lots
}

pub fn model_lost(plan: Plan, cut_ids: [Text]) -> List<Text> {
  model_rounds(plan, cut_ids).flat_map(ids => ids)
}
