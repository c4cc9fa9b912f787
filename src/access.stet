// Who may see and do what. State's tables are private, so queries and mutations get their rows from
// these functions. What's only for a director takes `Staff`, which the server checks by itself.
part of state

// Everyone who has been invited may see the whole plan. Only the server can make a User, so an
// export that's open to visitors can't read any of it.
pub fn State.plan(self, _reader: User) -> Plan {
  claim @holds(result) and result.purchases.is_empty()

  Plan(
    @categories.all().to_map(),
    @fabrics.all().to_map(),
    @styles.all().to_map(),
    @approvals.all().to_map(),
  )
}

// Whether a Plan has just these rows. It may have purchases too, since those aren't saved yet.
pub spec fn State.holds(self, plan: Plan) -> Bool {
  (every key: ApprovalKey { plan.approvals.get(key) == @approvals.row(key) }) and every id: Text {
    plan.categories.get(id) == @categories.row(id)
      and plan.fabrics.get(id) == @fabrics.row(id)
      and plan.styles.get(id) == @styles.row(id)
  }
}

// Whether `chain` is just what a cut of these styles would do to the rows as they're saved.
pub spec fn State.leads_to(self, cut_ids: [Text], chain: Chain) -> Bool {
  any plan: Plan { @holds(plan) and tracing.is_chain_of(plan, cut_ids, chain) }
}

pub spec fn State.price_of(self, fabric_id: Str) -> MeterPrice? { @fabrics.row(fabric_id)?.price }

pub fn State.fabric(self, _reader: User, id: Str) -> Fabric {
  @fabrics.get(id) else fail calls.not_found("There's no such fabric. It may have been removed.")
}

pub fn State.all_categories(self, _reader: User) -> Map<Text, Category> {
  @categories.all().to_map()
}

pub fn State.category(self, _reader: User, id: Str) -> Category {
  @categories.get(id)
    else fail calls.not_found("There's no such category. It may have been removed.")
}

// The styles that people have added, as against the sample's own, whether or not they've fallen.
pub fn State.added_style_ids(self, _reader: User) -> List<Text> {
  @styles.all().keys().filter(id => is_added(id))
}

pub fn State.all_cuts(self, _reader: User) -> Map<Text, Cut> { @cuts.all().to_map() }

pub fn State.cut(self, _reader: User, id: Str) -> Cut {
  @cuts.get(id) else fail calls.not_found("There's no such cut.")
}

pub fn State.looks_after(self, user_id: Str, category_id: Str) -> Bool {
  // The rules and the mutations both call this, so only this claim would notice a mistake in it.
  claim result == (@categories.row(category_id) is some(row) and row.merchandiser_id == user_id)

  @categories.get(category_id)?.merchandiser_id == user_id
}

pub fn State.check_looks_after(self, user_id: Str, category_id: Str) {
  claim succeeds == @looks_after(user_id, category_id)

  if not @looks_after(user_id, category_id) {
    fail calls.forbidden("Only the person who looks after a category can change its styles.")
  }
}

fn State.own_style(self, user_id: Str, id: Str) -> Style {
  style =
    @styles.get(id) else fail calls.not_found("There's no such style. It may have been removed.")
  @check_looks_after(user_id, style.category_id)
  style
}

pub fn State.style_to_edit(self, user_id: Str, id: Str) -> Style {
  style = @own_style(user_id, id)
  if style.fall is not none {
    fail calls.invalid("That style has been dropped, so it can't be edited.")
  }

  style
}

pub fn State.style_to_remove(self, user_id: Str, id: Str) -> Style {
  style = @own_style(user_id, id)
  if style.fall is not none {
    fail calls.invalid("That style has been dropped, so it can't be removed.")
  }

  style
}
