// The rules that run after every change, whichever mutation made it. If one is broken, nothing is
// saved. Those with a `proved require` are also proved for every mutation.
part of state

pub State is saved_state.Stored {
  keeps_members = true
  keeps_jobs = true
  staff_role = Role.director.rank()  // The lowest rank for an export that takes `Staff`.

  fn rules(before: State, after: State, edit tx: saved_state.Tx) {
    // A new table won't compile until it's listed here.
    State { names, categories, fabrics, styles, cuts, approvals, is_sample, inviters } = after
    is_director = tx.role >= Role.director.rank()

    only_own_name = names.all_changes(before.names, (member_id, _, _) => member_id == tx.user_id)
    tx.guard_rule("only a director sets someone else's name", is_director or only_own_name)

    // This looks at every row, since the change that would break it is to the sender's account.
    tx.guard_rule(
      "an invitation is open only while its sender is a director who isn't disabled",
      inviters.all().to_map().all((id, sender_id) => {
        tx.members.get(id)?.invited != true or may_invite(tx.members, sender_id)
      }),
    )

    tx.guard_rule(
      "a style, fabric or category isn't given a name that reads like another's",
      new_names_differ(before, after),
    )

    same_categories = categories.all_changes(before.categories, (_, _, _) => false)
    kept_categories =
      tx.keeps_rule("only a director changes the categories", is_director or same_categories)
    proved require kept_categories

    same_fabrics = fabrics.all_changes(before.fabrics, (_, _, _) => false)
    kept_fabrics = tx.keeps_rule("only a director changes the fabrics", is_director or same_fabrics)
    proved require kept_fabrics

    same_cuts = cuts.all_changes(before.cuts, (_, _, _) => false)
    same_falls = styles.all_changes(before.styles, (_, was, now) => was?.fall == now?.fall)
    kept_cuts = tx.keeps_rule(
      "only a director drops a style or brings one back",
      is_director or (same_cuts and same_falls),
    )
    proved require kept_cuts

    same_approvals = approvals.all_changes(before.approvals, (_, _, _) => false)
    kept_approvals = tx.keeps_rule(
      "only a director approves surplus or withdraws it",
      is_director or same_approvals,
    )
    proved require kept_approvals

    // The sample is the one exception to the rules about styles, so it has to be a narrow one.
    (is_loading, is_removing) =
      (is_sample and not before.is_sample, before.is_sample and not is_sample)
    kept_sample = tx.keeps_rule(
      "only a director loads the sample, into an empty plan, or removes all of it",
      is_sample == before.is_sample
        or (is_director and if is_loading { before.is_empty() } else { after.is_empty() }),
    )
    proved require kept_sample

    only_own = is_loading or edits_only_own_styles(before, after, tx.user_id)
    kept_own_styles = tx.keeps_rule("merchandisers edit only their own styles", only_own)
    proved require kept_own_styles

    kept_removers = tx.keeps_rule(
      "merchandisers remove only their own styles",
      is_removing or removes_only_own_styles(before, after, tx.user_id),
    )
    proved require kept_removers

    kept_styles =
      tx.keeps_rule("a style is never moved to another category", keeps_categories(before, after))
    proved require kept_styles

    fallen_stay = is_removing or keeps_fallen_styles(before, after)
    kept_fallen = tx.keeps_rule("a style that has fallen isn't edited or removed", fallen_stay)
    proved require kept_fallen

    kept_needed = tx.keeps_rule(
      "a style isn't removed while another needs it, even a fallen one",
      keeps_needed_styles(before, after),
    )
    proved require kept_needed

    record_stays = is_removing or keeps_record(before, after)
    kept_record = tx.keeps_rule("the record of a cut is never rewritten", record_stays)
    proved require kept_record

    approvals_stay = is_removing or keeps_approvals(before, after)
    kept_approved = tx.keeps_rule("an approval is never rewritten", approvals_stay)
    proved require kept_approved

    tx.guard_rule(
      "an approval is of just what its fabric lacks, at its price",
      approves_what_is_lacking(before, after),
    )

    tx.guard_rule(
      "a style comes back only when its own cut is undone",
      is_removing or returns_with_own_cut(before, after),
    )

    tx.guard_rule(
      "a style falls only if it's cut, its fabric is short or its partner has fallen",
      all_new_falls(before, after, (id, style) => after.falls_for_a_reason(before, id, style)),
    )
    tx.guard_rule(
      "a style falls in the first round in which it has a reason to",
      all_new_falls(before, after, (_, style) => after.falls_without_delay(style)),
    )
    tx.guard_rule(
      "a cut leaves no style on a fabric that it has made short",
      all_new_falls(before, after, (_, style) => after.can_be_supplied(style.details.fabric_id)),
    )

    // These are in promises.stet. The `if` leaves out the tests that break a rule on purpose, and
    // package.stet lets nothing else skip them.
    if not tx.skips_proof {
      proved require adds_only_true_chains(before, after)
      proved require approves_just_the_chain(before, after)
      proved require withdraws_just_the_undone(before, after)
      proved require is_removing or removes_just_one_style(before, after)
      proved require if before.is_valid() { after.is_valid() }
      proved require if before.is_valid() { drops_just_the_chain(before, after) }
      proved require if before.is_valid() and not is_removing {
        brings_back_just_the_undone(before, after)
      }

      proved require if before.is_valid() { respects_later_cuts(before, after) }
    }
  }

  // A release also tests these on the rows that it starts with.
  fn invariants(before: State, after: State, edit checks: saved_state.Checks) {
    checks.guard_rule("a style's category exists", categories_exist(before, after))
    checks.guard_rule("a style's fabric exists", fabrics_exist(before, after))
    checks.guard_rule("a style in the plan has its partner", partners_stand(before, after))
    checks.guard_rule(
      "the fallen styles are just those in the chains of the cuts that stand, each in its round",
      falls_match_record(before, after),
    )

    // Those guards are enough for the proofs above, whichever release saved the rows.
    proved require if before.is_valid() and checks.have_passed() { after.matches_record() }
    proved require if before.is_valid() and checks.have_passed() { after.has_partners() }
  }
}

fn may_invite(accounts: members.Members, id: Str) -> Bool {
  accounts.get(id) is some(sender) and sender.role >= Role.director.rank() and not sender.disabled
}

fn new_names_differ(before: State, after: State) -> Bool {
  State { categories, fabrics, styles, .. } = after
  categories.all_new_values(
    before.categories,
    it => it.name,
    name => categories.count_by(it => it.name, as_read(name)) == 1,
  )
    and fabrics.all_new_values(
      before.fabrics,
      it => it.name,
      name => fabrics.count_by(it => it.name, as_read(name)) == 1,
    )
    and styles.all_new_values(
      before.styles,
      it => it.details.name,
      name => styles.count_by(it => it.name, as_read(name)) == 1,
    )
}

fn edits_only_own_styles(before: State, after: State, user_id: Str) -> Bool {
  after.styles.all_changes(before.styles, (_, was, now) => {
    style = now else return true
    was?.details == style.details or before.looks_after(user_id, style.category_id)
  })
}

fn removes_only_own_styles(before: State, after: State, user_id: Str) -> Bool {
  after.styles.all_changes(before.styles, (_, was, now) => {
    style = was else return true
    now is not none or before.looks_after(user_id, style.category_id)
  })
}

fn keeps_categories(before: State, after: State) -> Bool {
  after.styles.all_changes(before.styles, (_, was, now) => {
    was is none or now is none or now?.category_id == was?.category_id
  })
}

fn keeps_needed_styles(before: State, after: State) -> Bool {
  after.styles.all_changes(before.styles, (id, _, now) => {
    now is not none or after.styles.all().values().all(other => other.details.partner_id != id)
  })
}

fn keeps_fallen_styles(before: State, after: State) -> Bool {
  after.styles.all_changes(before.styles, (_, was, now) => {
    was?.fall is none or now?.details == was?.details
  })
}

fn keeps_record(before: State, after: State) -> Bool {
  after.cuts.all_changes(before.cuts, (_, was, now) => {
    recorded = was else return true
    recorded.undone is none and now == Cut { ..recorded, undone: now?.undone }
  })
}

// An approval can be withdrawn once, and goes only with its fabric.
fn keeps_approvals(before: State, after: State) -> Bool {
  after.approvals.all_changes(before.approvals, (key, was, now) => {
    given = was else return true
    approval = now else return not after.fabrics.has(key.0)
    given.withdrawn is none and approval == Approval { ..given, withdrawn: approval.withdrawn }
  })
}

fn categories_exist(before: State, after: State) -> Bool {
  State { categories, styles, .. } = after
  styles.all_new_values(before.styles, it => it.category_id, id => categories.has(id))
    and categories.all_changes(before.categories, (id, _, _) => {
      categories.has(id) or styles.count_by(it => it.category, id) == 0
    })
}

fn fabrics_exist(before: State, after: State) -> Bool {
  State { fabrics, styles, .. } = after
  styles.all_new_values(before.styles, it => it.details.fabric_id, id => fabrics.has(id))
    and fabrics.all_changes(before.fabrics, (id, _, _) => {
      fabrics.has(id) or styles.count_by(it => it.fabric, id) == 0
    })
}
