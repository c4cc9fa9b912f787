// The director's decisions.
import calls { Seen }
import server/backend { Staff, Tx, User }
import ../share/chain { Chain, has_changed }
import ../share/values { Note }
import ./buying
import ./signature { Signature }
import ./state { Act, Cut, State }
import ./tracing

// `previewed` comes from the browser, so all that's taken from it is which styles to cut and which
// fabrics to buy. The chain is traced again from the plan as it's saved now, in the same
// transaction that drops it and approves its surplus.
export mutation make(
  director: Staff,
  edit db: State,
  edit tx: Tx,
  previewed: Seen<Chain>,
  note: Note,
) -> Text {
  claim before State.record_cut(_, _, cut) {
    last tracing.chain_of returned traced and traced == previewed.value and cut.chain == traced
  }

  // A preview that's no longer true of the saved plan is refused.
  claim if succeeds {
    (old db).leads_to(previewed.value.cut_styles().map(style => style.id), previewed.value)
  }

  claim if succeeds { db.recorded_chain(result) == previewed.value }

  // The director approves what was previewed, and never at a price that the fabric no longer has.
  claim if succeeds {
    db.has_approved(old db, result, previewed.value.purchases, Act { by: tx.user_id, at: tx.now })
      and every purchase in previewed.value.purchases {
        (old db).price_of(purchase.fabric_id) == purchase.lot.price
      }
  }

  cut_ids = previewed.value.cut_styles().map(style => style.id)
  bought_ids = previewed.value.purchases.map(purchase => purchase.fabric_id)
  plan = buying.with_choices(db.plan(User.of_staff(director)), cut_ids, bought_ids)
  chain = tracing.chain_of(plan, cut_ids)
  if chain.rounds.is_empty() {
    fail calls.invalid("Nothing was cut, since none of those styles is still in the plan.")
  }

  previewed.check_unchanged(chain, message: has_changed)
  id = tx.new_id()
  db.record_cut(id, Cut { chain, note, made: Act { by: tx.user_id, at: tx.now } })
  id
}

// Brings back every style that a cut dropped, and withdraws the surplus that it approved.
export mutation undo(_: Staff, edit db: State, edit tx: Tx, id: Text) {
  db.undo_cut(id, Act { by: tx.user_id, at: tx.now })
}

pub data Decision { key id: Text, chain: Chain, note: Text, made: Signature, undone: Signature? }

// The newest comes first.
export query history(user: User, db: State) -> List<Decision> {
  db.all_cuts(user).map((id, cut) => decision(db, id, cut)).reversed()
}

export query one(user: User, db: State, id: Text) -> Decision { decision(db, id, db.cut(user, id)) }

fn decision(db: State, id: Str, cut: Cut) -> Decision {
  (made, undone) = (Signature.of(db, cut.made), cut.undone.map(act => Signature.of(db, act)))
  Decision { id, chain: cut.chain, note: cut.note, made, undone }
}
