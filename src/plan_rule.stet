// The brief's rule, said of the styles and fabrics as they're saved. It's only for proofs, and
// calls none of the code that works out what falls. Lengths are in centimeters.
part of plan

pub spec fn Plan.is_standing(self, id: Str) -> Bool {
  @styles.get(id) is some(style) and style.fall is none
}

pub spec fn is_gone(falls: Falls, round: Int, id: Str) -> Bool {
  falls.get(id) is some(fell) and fell < round
}

pub spec fn centimeters(style: Style) -> Int {
  style.details.meters_each.units * style.details.quantity
}

// How much of a fabric one style still needs, once the rounds before `round` have fallen.
pub spec fn need(falls: Falls, round: Int, fabric_id: Str, id: Str, style: Style) -> Int {
  if style.details.fabric_id == fabric_id and style.fall is none and not is_gone(falls, round, id) {
    centimeters(style)
  } else {
    0
  }
}

pub spec fn Plan.length_left(self, falls: Falls, round: Int, fabric_id: Str) -> Int {
  @styles.entry_list().sum(row => need(falls, round, fabric_id, row.key, row.value))
}

pub spec fn Plan.length_planned(self, fabric_id: Str) -> Int {
  @styles.entry_list().sum(row => {
    style = row.value
    if style.details.fabric_id == fabric_id and style.fall is none { centimeters(style) } else { 0 }
  })
}

pub spec fn length_approved(approvals: Approvals, fabric_id: Str) -> Int {
  approvals.entry_list().sum(row => {
    if row.key.0 == fabric_id and row.value.withdrawn is none {
      row.value.lot.length.units
    } else {
      0
    }
  })
}

pub spec fn length_bought(purchases: [Purchase], fabric_id: Str) -> Int {
  purchases.sum(purchase => if purchase.fabric_id == fabric_id {
    purchase.lot.length.units
  } else {
    0
  })
}

pub spec fn Plan.length_of_surplus(self, fabric_id: Str) -> Int {
  length_approved(@approvals, fabric_id) + length_bought(@purchases, fabric_id)
}

pub spec fn Plan.is_reached(self, falls: Falls, round: Int, fabric_id: Str) -> Bool {
  any id, style in @styles {
    style.details.fabric_id == fabric_id and is_gone(falls, round, id)
  }
}

// How far below its minimum a style's fabric would be without it. That's 0 if the fabric would
// hold, or no other style in the plan is on it.
pub spec fn Plan.length_short_without(self, id: Str) -> Int {
  style = @styles.get(id) else return 0
  fabric_id = style.details.fabric_id
  fabric = @fabrics.get(fabric_id) else return 0
  has_others = any entry in @standing {
    entry.id != id and entry.style.details.fabric_id == fabric_id
  }

  left = @length_planned(fabric_id) - centimeters(style) + @length_of_surplus(fabric_id)
  if has_others and left < fabric.minimum * 100 { fabric.minimum * 100 - left } else { 0 }
}

// A fabric that the chain hasn't reached is left alone, even if it was short to begin with.
pub spec fn Plan.is_short(self, falls: Falls, round: Int, fabric_id: Str) -> Bool {
  @is_reached(falls, round, fabric_id)
    and @fabrics.get(fabric_id) is some(fabric)
    and @length_left(falls, round, fabric_id) + @length_of_surplus(fabric_id) < fabric.minimum * 100
}

// With nothing approved or bought, the planned length alone decides.
pub proof fn is_short_without_surplus(plan: Plan, falls: Falls, round: Int, fabric_id: Str) {
  require plan.purchases.is_empty() and every _, it in plan.approvals { it.withdrawn is not none }
  claim plan.is_short(falls, round, fabric_id)
    == (plan.is_reached(falls, round, fabric_id)
      and plan.fabrics.get(fabric_id) is some(fabric)
      and plan.length_left(falls, round, fabric_id) < fabric.minimum * 100)
}

pub spec fn Plan.has_reason(self, falls: Falls, round: Int, style: Style) -> Bool {
  (style.details.partner_id is some(partner_id) and is_gone(falls, round, partner_id))
    or @is_short(falls, round, style.details.fabric_id)
}

// A round after the first has just the styles that are still there, and have a reason to fall.
pub spec fn Plan.follows_rule(self, falls: Falls, round: Int) -> Bool {
  every id, style in @styles {
    (falls.get(id) == round)
      == (style.fall is none and not is_gone(falls, round, id) and @has_reason(falls, round, style))
  }
}

// Whether `falls` is exactly what falls with a cut of these styles.
pub spec fn Plan.leads_to(self, cut_ids: [Text], falls: Falls) -> Bool {
  (every id, round in falls { @is_standing(id) and round >= 0 })
    and (every id, style in @styles {
      (falls.get(id) == 0) == (style.fall is none and cut_ids.has(id))
    })
    and every round: Int {
      if round > 0 { @follows_rule(falls, round) }
    }
}

spec fn Plan.is_on_short_fabric(self, id: Str) -> Bool {
  @styles.get(id) is some(style)
    and @fabrics.get(style.details.fabric_id) is some(fabric)
    and @length_planned(style.details.fabric_id) + @length_of_surplus(style.details.fabric_id)
      < fabric.minimum * 100
}
