// The rules about what falls. They're checked on every change, and share no code with the cascade,
// so a mistake there can't drop a style.
part of state

// Tests each style that has fallen in this change.
fn all_new_falls(before: State, after: State, rule: fn(Str, Style) -> Bool) -> Bool {
  after.styles.all_changes(before.styles, (id, was, now) => {
    style = now else return true
    style.fall is none or style.fall == was?.fall or rule(id, style)
  })
}

fn State.falls_for_a_reason(self, before: State, id: Str, style: Style) -> Bool {
  fall = style.fall else return true
  cut = @cuts.get(fall.cut_id) else return false
  if before.cuts.has(fall.cut_id) { return false }
  if fall.round == 0 { return cut.chain.cut_styles().any(loss => loss.id == id) }
  @has_reason(style, fall)
}

fn State.falls_without_delay(self, style: Style) -> Bool {
  fall = style.fall else return true
  fall.round == 0 or not @has_reason(style, Fall { ..fall, round: fall.round - 1 })
}

// Whether the cut's rounds before this one have taken the style's partner, or have taken some of
// its fabric and left that short.
fn State.has_reason(self, style: Style, fall: Fall) -> Bool {
  if style.details.partner_id is some(partner_id)
      and @styles.get(partner_id) is some(partner)
      and partner.fell_before(fall) {
    return true
  }

  fabric = @fabrics.get(style.details.fabric_id) else return false
  users = @styles
    .all_with_key(it => it.fabric, style.details.fabric_id)
    .values()
    .filter(other => other.fall is none or other.fall?.cut_id == fall.cut_id)

  still_there = users.filter(other => not other.fell_before(fall))
  still_there.size < users.size
    and @with_surplus(style.details.fabric_id, still_there) < fabric.least_length()
}

fn Style.fell_before(self, other: Fall) -> Bool {
  @fall is some(own) and own.cut_id == other.cut_id and own.round < other.round
}

// Whether the mill would supply what's still planned of a fabric, if anything is.
fn State.can_be_supplied(self, fabric_id: Str) -> Bool {
  fabric = @fabrics.get(fabric_id) else return false
  users = @styles.all_with_key(it => it.fabric, fabric_id).values().filter(it => it.fall is none)
  users.is_empty() or @with_surplus(fabric_id, users) >= fabric.least_length()
}

// What these styles take of a fabric, and the surplus that's approved for it.
fn State.with_surplus(self, fabric_id: Str, users: [Style]) -> Meters {
  standing = @approvals.all().under(fabric_id).values().filter(it => it.withdrawn is none)
  users.sum(style => style.length()) + standing.sum(approval => Meters(approval.lot.length))
}

// A new approval brings a fabric that's still needed to exactly its minimum, at its price.
fn approves_what_is_lacking(before: State, after: State) -> Bool {
  after.approvals.all_changes(before.approvals, (key, was, now) => {
    if was is not none { return true }
    approval = now else return true
    fabric = after.fabrics.get(key.0) else return false
    users = after.styles.all_with_key(it => it.fabric, key.0).values().filter(it => it.fall is none)
    approval.withdrawn is none
      and fabric.price == approval.lot.price
      and not users.is_empty()
      and after.with_surplus(key.0, users) == fabric.least_length()
  })
}

fn State.is_standing(self, id: Str) -> Bool {
  @styles.get(id) is some(style) and style.fall is none
}

fn partners_stand(before: State, after: State) -> Bool {
  after.styles.all_changes(before.styles, (_, _, now) => {
    style = now else return true
    partner_id = style.details.partner_id else return true
    style.fall is not none or after.is_standing(partner_id)
  })
    and after.styles.all_changes(before.styles, (id, _, _) => {
      after.is_standing(id) or after.styles.count_by(it => it.partner, id) == 0
    })
}
