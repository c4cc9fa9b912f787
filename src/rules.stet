// The rules that run after every change, whichever mutation made it. If one is broken, nothing is
// saved. Those with a `proved require` are also proved for every mutation.
part of state

pub State is saved_state.Stored {
  keeps_members = true
  keeps_jobs = true
  staff_role = Role.director.rank()  // The lowest rank for an export that takes `Staff`.

  fn rules(before: State, after: State, edit tx: saved_state.Tx) {
    // A new table won't compile until it's listed here.
    State { names, categories, fabrics, styles } = after
    is_director = tx.role >= Role.director.rank()

    only_own_name = names.all_changes(before.names, (member_id, _, _) => member_id == tx.user_id)
    tx.guard_rule("only a director sets someone else's name", only_own_name or is_director)

    same_categories = categories.all_changes(before.categories, (_, _, _) => false)
    kept_categories =
      tx.keeps_rule("only a director changes the categories", is_director or same_categories)
    proved require kept_categories

    same_fabrics = fabrics.all_changes(before.fabrics, (_, _, _) => false)
    kept_fabrics = tx.keeps_rule("only a director changes the fabrics", is_director or same_fabrics)
    proved require kept_fabrics

    only_own_styles = styles.all_changes(before.styles, (_, old_style, new_style) => {
      style = new_style else return true
      old_style?.details == style.details or before.looks_after(tx.user_id, style.category_id)
    })

    kept_own_styles = tx.keeps_rule("merchandisers edit only their own styles", only_own_styles)
    proved require kept_own_styles

    styles_stay = styles.all_changes(before.styles, (_, old_style, new_style) => {
      old_style is none or new_style?.category_id == old_style?.category_id
    })

    kept_styles =
      tx.keeps_rule("a style is never deleted, or moved to another category", styles_stay)
    proved require kept_styles
  }

  // A release also tests these on the rows that it starts with.
  fn invariants(before: State, after: State, edit checks: saved_state.Checks) {
    State { categories, fabrics, styles, .. } = after

    has_category = styles.all_new_values(
      before.styles,
      it => it.category_id,
      id => categories.has(id),
    )
      and categories.all_changes(before.categories, (id, _, _) => {
        categories.has(id) or styles.count_by(it => it.category, id) == 0
      })

    checks.guard_rule("a style's category exists", has_category)

    has_fabric = styles.all_new_values(
      before.styles,
      it => it.details.fabric_id,
      id => fabrics.has(id),
    )
      and fabrics.all_changes(before.fabrics, (id, _, _) => {
        fabrics.has(id) or styles.count_by(it => it.fabric, id) == 0
      })

    checks.guard_rule("a style's fabric exists", has_fabric)
  }
}
