// The rules that run after every change, whichever mutation made it. If one is broken, nothing is
// saved. Those with a `proved require` are also proved for every mutation.
part of state

pub State is saved_state.Stored {
  keeps_members = true
  keeps_jobs = true
  staff_role = Role.director.rank()  // The lowest rank for an export that takes `Staff`.

  fn rules(before: State, after: State, edit tx: saved_state.Tx) {
    // A new table won't compile until it's listed here.
    State { names, categories, fabrics } = after
    is_director = tx.role >= Role.director.rank()

    only_own_name = names.all_changes(before.names, (member_id, _, _) => member_id == tx.user_id)
    tx.guard_rule("only a director sets someone else's name", only_own_name or is_director)

    same_categories = categories.all_changes(before.categories, (_, _, _) => false)
    kept_categories =
      tx.keeps_rule("only a director changes the categories", is_director or same_categories)
    proved require kept_categories

    same_fabrics = fabrics.all_changes(before.fabrics, (_, _, _) => false)
    kept_fabrics = tx.keeps_rule("only a director changes the fabrics", is_director or same_fabrics)
    proved require kept_fabrics
  }
}
