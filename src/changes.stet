// The only ways to change the plan's tables. Each refuses, in words for the person, what would
// leave the rows at odds with one another.
part of state

// `alike_ids` has the rows whose names read like `name`. A row may always keep the name that it
// has, since an earlier release let some be alike.
fn check_name(kind: Str, id: Str, alike_ids: [Text], name: Text, saved_name: Text?) {
  if saved_name != name and alike_ids.any(other_id => other_id != id) {
    fail calls.invalid("There's already a {kind} with that name.", field: "name")
  }
}

// ## Categories

pub fn State.put_category(edit self, id: Str, take category: Category) {
  alike = @categories.all_with_key(it => it.name, as_read(category.name)).keys()
  check_name("category", id, alike, category.name, @categories.get(id)?.name)
  if category.merchandiser_id is some(user_id) { @check_is_free(user_id, id) }
  @categories.put(id, category)
}

fn State.check_is_free(self, user_id: Str, category_id: Str) {
  name = @names.get(user_id)
    else fail calls.invalid("That person no longer has an account.", field: "merchandiser_id")
  if @categories.find(it => it.merchandiser, user_id) is some((other_id, other))
      and other_id != category_id {
    fail calls.invalid("{name} already looks after {other.name}.", field: "merchandiser_id")
  }
}

pub fn State.remove_category(edit self, id: Str) {
  if @styles.count_by(it => it.category, id) > 0 {
    fail calls.invalid("That category has styles, so it can't be removed.")
  }

  @categories.remove(id)
}

pub fn State.remove_person(edit self, user_id: Str) {
  @names.remove(user_id)
  @inviters.remove(user_id)
  if @categories.find(it => it.merchandiser, user_id) is some((id, category)) {
    @categories.put(id, Category { ..category, merchandiser_id: none })
  }
}

// ## Fabrics

pub fn State.put_fabric(edit self, id: Str, take fabric: Fabric) {
  alike = @fabrics.all_with_key(it => it.name, as_read(fabric.name)).keys()
  check_name("fabric", id, alike, fabric.name, @fabrics.get(id)?.name)
  @fabrics.put(id, fabric)
}

pub fn State.remove_fabric(edit self, id: Str) {
  if @styles.count_by(it => it.fabric, id) > 0 {
    fail calls.invalid("That fabric has styles, so it can't be removed.")
  }

  @fabrics.remove(id)
  for key in @approvals.all().keys() {
    if key.0 == id { @approvals.remove(key) }
  }
}

// ## Surplus

pub fn State.approve(edit self, take key: ApprovalKey, lot: Lot, take given: Act) {
  @approvals.insert(key, Approval { lot, given })
}

pub fn State.withdraw(edit self, key: ApprovalKey, take withdrawal: Act) {
  approval = @approvals.get(key) else fail calls.not_found("There's no such approval.")
  if approval.withdrawn is not none {
    fail calls.invalid("That approval has already been withdrawn.")
  }

  @approvals.put(key, Approval { ..approval, withdrawn: withdrawal })
}

// ## Styles

pub fn State.add_style(edit self, id: Str, take style: Style) {
  @check_style(id, style)
  @styles.insert(id, style)
}

pub fn State.put_style(edit self, id: Str, take style: Style) {
  @check_style(id, style)
  @styles.put(id, style)
}

fn State.check_style(self, id: Str, style: Style) {
  alike = @styles.all_with_key(it => it.name, as_read(style.details.name)).keys()
  check_name("style", id, alike, style.details.name, @styles.get(id)?.details.name)
  if not @fabrics.has(style.details.fabric_id) {
    fail calls.invalid("That fabric has been removed. Choose another.", field: "fabric_id")
  }

  if style.details.partner_id is some(partner_id) { @check_partner(id, partner_id) }
}

fn State.check_partner(self, id: Str, partner_id: Str) {
  if partner_id == id {
    fail calls.invalid("A style can't be its own partner.", field: "partner_id")
  }

  if not @is_standing(partner_id) {
    fail calls.invalid("That style isn't in the plan. Choose another.", field: "partner_id")
  }
}

pub fn State.remove_style(edit self, id: Str) {
  @check_is_not_needed(id)
  @styles.remove(id)
}

// A dropped style counts too, since its cut couldn't be undone without its partner.
pub fn State.check_is_not_needed(self, id: Str) {
  followers = @styles.all().values().filter(other => other.details.partner_id == id)
  if followers.is_empty() { return }

  names = followers.map(it => "{it.details.name}{if it.fall is none { "" } else { " (dropped)" }}")
  advice = if followers.all(it => it.fall is none) {
    `"Sold only with" has to be changed there first.`
  } else {
    `A director has to undo the cut, so that "Sold only with" can be changed there first.`
  }

  fail calls.invalid(
    "That style can't be removed, because it's needed by {in_brief(names)}. {advice}"
  )
}

// ## Cuts

// Saves a cut, drops each style in its chain, and approves what it buys.
pub fn State.record_cut(edit self, id: Str, take cut: Cut) {
  proved require @is_true_chain(cut.chain)
  claim if (old self).has_partners() { @has_partners() }
  claim (old @cuts).row(id) is none and @cuts.row(id) == old cut
  claim @cuts.differs_only_at(old @cuts, id)
  claim @has_dropped(old self, id, old cut.chain, old cut.chain.rounds.size)
  claim @has_approved(old self, id, old cut.chain.purchases, old cut.made)

  proof true_chain_lists_standing(self, cut.chain)
  proof true_chain_takes_followers(self, cut.chain)
  for round, links in cut.chain.rounds {
    invariant @has_dropped(old self, id, cut.chain, round)

    @set_falls(links.flat_map(link => link.losses), Fall { cut_id: id, round })
  }

  for done, purchase in cut.chain.purchases {
    invariant @has_approved(old self, id, cut.chain.purchases[..done], cut.made)

    @approve((purchase.fabric_id, id), purchase.lot, cut.made)
  }

  @cuts.insert(id, cut)
}

pub fn State.undo_cut(edit self, id: Str, take undoing: Act) {
  claim if succeeds and (old self).has_partners() { @has_partners() }
  claim if succeeds and (old self).is_valid() {
    every style_id: Text {
      was = (old self).fall_of(style_id)
      @fall_of(style_id) == if was?.cut_id == id { none } else { was }
    }
  }

  claim if succeeds { @has_withdrawn(old self, id, old undoing) }

  cut = @cuts.get(id) else fail calls.not_found("There's no such cut.")
  if cut.undone is not none { fail calls.invalid("That cut has already been undone.") }

  losses = cut.chain.losses()
  proof chain_has_fallen(self, id, cut)
  prove every style_id: Text {
    if tracing.is_lost(cut.chain, style_id) {
      any loss in losses { loss.id == style_id }
    }
  }

  @set_falls(losses, none)
  for loss in losses { @check_has_partner(loss.id) }
  @check_later_cuts(id, losses.filter_map(loss => @styles.get(loss.id)?.details.fabric_id))
  @withdraw_all(id, undoing)
  @cuts.put(id, Cut { ..cut, undone: undoing })
}

fn State.withdraw_all(edit self, cut_id: Str, withdrawal: Act) {
  claim @has_withdrawn(old self, cut_id, withdrawal)

  for key in @approvals.all().keys() {
    if key.1 == cut_id and @approvals.get(key) is some(approval) and approval.withdrawn is none {
      @approvals.put(key, Approval { ..approval, withdrawn: withdrawal })
    }
  }
}

fn State.set_falls(edit self, losses: [Loss], fall: Fall?) {
  claim @has_set_falls(old self, losses, fall)

  for done, loss in losses {
    invariant @has_set_falls(old self, losses[..done], fall)

    _ = @styles.update(loss.id, style => { style.fall = fall })
  }
}

fn State.check_has_partner(self, id: Str) {
  style = @styles.get(id) else return
  partner_id = style.details.partner_id else return
  partner = @styles.get(partner_id) else panic("a style's partner isn't removed")
  if partner.fall is not none {
    fail calls.invalid(
      "{style.details.name} needs {partner.details.name}, which a later cut dropped. Undo that cut first."
    )
  }
}

// A later cut that found one of these fabrics short might have gone otherwise with more of it.
fn State.check_later_cuts(self, id: Str, fabric_ids: [Text]) {
  claim succeeds == every later_id: Text {
    if later_id > id and @cuts.row(later_id) is some(later) and later.undone is none {
      every fabric_id in fabric_ids { not later.chain.lists_as_short(fabric_id) }
    }
  }

  later_cuts = @cuts.all().after(id).values()
  newest = later_cuts.last_where(later => {
    later.undone is none and fabric_ids.any(it => later.chain.lists_as_short(it))
  }) else return

  fabric_id = fabric_ids.first_where(it => newest.chain.lists_as_short(it))
    else panic("that cut lists one of them")
  fabric = @fabrics.get(fabric_id) else panic("a style's fabric exists")
  fail calls.invalid(
    "{fabric.name} fell short in the later cut of {chosen_in(newest.chain)}. Undo that cut first."
  )
}

fn chosen_in(chain: Chain) -> Text { in_brief(chain.cut_styles().map(style => style.name)) }

// Up to three styles are named, as they are in the list of decisions.
fn in_brief(names: [Text]) -> Text {
  match names {
    [first, second, third] => "{first}, {second} and {third}"
    [first, _, _, _, ..] => "{names.size} styles, including {first}"
    else => names.join(" and ")
  }
}

// ## The sample

fn State.is_empty(self) -> Bool {
  @categories.size() == 0
    and @fabrics.size() == 0
    and @styles.size() == 0
    and @cuts.size() == 0
    and @approvals.size() == 0
}

pub fn State.load_sample(
  edit self,
  categories: Map<Text, Category>,
  fabrics: Map<Text, Fabric>,
  styles: Map<Text, Style>,
) {
  claim if succeeds {
    every id: Text { @styles.row(id) == styles.get(id) }
  }

  if @is_sample or not @is_empty() {
    fail calls.invalid("The sample can only be loaded into an empty plan.")
  }

  for id, category in categories { @categories.insert(id, category) }
  for id, fabric in fabrics { @fabrics.insert(id, fabric) }
  for id, style in styles { @styles.insert(id, style) }
  @is_sample = true
}

// The sample's own ids have a hyphen, whichever release loaded it. Any other is all hex digits.
fn is_added(style_id: Str) -> Bool { not style_id.has('-') }

// `counted` has the ids of the added styles that the director was asked about.
pub fn State.remove_sample(edit self, counted: Set<Text>) {
  claim succeeds
    == (old @is_sample and every id: Text {
      if (old @styles).row(id) is not none and is_added(id) { counted.has(id) }
    })

  if not @is_sample {
    fail calls.invalid("This isn't the sample, so nothing was removed.")
  }

  if @styles.all().keys().any(id => is_added(id) and not counted.has(id)) {
    fail calls.invalid(
      "Nothing was removed, because a style has been added since the question. Press Remove the sample again to see how many would go."
    )
  }

  @categories.clear()
  @fabrics.clear()
  @styles.clear()
  @cuts.clear()
  @approvals.clear()
  @is_sample = false
}
