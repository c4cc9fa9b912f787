// Compares a plan with a slow, plain model, on generated collections.
import ./state { StyleDetails }

// The numbers are small so that fabrics often end at, or just beside, their minimums.
pub type Few = Int where 0 <= it <= 3
pub type Several = Int where 0 <= it <= 9
pub data Sketch { fabric: Few, quantity: Few, half_meters: Few, partner: Several? }

// The styles are named s0, s1 and so on, and the fabrics f0 to f3. Their ids are the same.
pub fn sketched_plan(sketches: [Sketch], minimums: [Several; 4]) -> Plan {
  var fabrics = Map<Text, Fabric>(), styles = Map<Text, Style>()
  for at, minimum in minimums {
    fabrics["f{at}"] = Fabric { name: "f{at}", mill: "Biella", color: :gray, minimum }
  }

  for at, sketch in sketches[..min(sketches.size, 10)] {
    has_partner = sketch.partner is some(partner) and partner < sketches.size and partner != at
    details = StyleDetails {
      name: "s{at}",
      fabric_id: "f{sketch.fabric}",
      meters_each: Meters.units(50 * (sketch.half_meters + 1)),
      price: 10 + at,
      quantity: sketch.quantity,
      partner_id: if has_partner { sketch.partner.map(partner => "s{partner}") } else { none },
    }

    styles["s{at}"] = Style { category_id: "all", details }
  }

  Plan(
    Map.of(["all"], id => (Text(id), Category { name: "All", merchandiser_id: none })),
    fabrics,
    styles,
  )
}

pub fn model_length(plan: Plan, fabric_id: Str, gone: [Text]) -> Meters {
  var length: Meters = 0
  for id, style in plan.styles {
    if style.details.fabric_id == fabric_id and not gone.has(id) {
      length += style.details.meters_each * style.details.quantity
    }
  }

  length
}

// Returns the ids that fall in each round.
pub fn model_rounds(plan: Plan, cut_ids: [Text]) -> List<List<Text>> {
  var rounds = List<List<Text>>(), next = plan.styles.keys().filter(id => cut_ids.has(id))
  while not next.is_empty() {
    rounds.push(next)
    gone = rounds.flat_map(ids => ids)
    next = plan.styles.keys().filter(id => {
      details = plan.style(id).details
      is_reached = gone.any(other => plan.style(other).details.fabric_id == details.fabric_id)
      length = model_length(plan, details.fabric_id, gone)
      is_short = length.units < plan.fabric(details.fabric_id).minimum * 100
      is_alone = details.partner_id is some(partner_id) and gone.has(partner_id)
      not gone.has(id) and (is_alone or (is_reached and is_short))
    })
  }

  rounds
}

test "each style falls in the round that the model says" (
  sketches: List<Sketch>,
  minimums: [Several; 4],
  first: Few,
  second: Several,
) {
  (plan, cut_ids) = (sketched_plan(sketches, minimums), ["s{first}", "s{second}"])
  (falls, rounds) = (plan.falls(cut_ids), model_rounds(plan, cut_ids))
  for id, _ in plan.styles {
    expect falls.get(id) == rounds.find_where(ids => ids.has(id))
  }
}
