// The director's decisions.
import calls { Seen }
import server/backend { Staff, Tx, User }
import ../share/chain { Chain }
import ../share/values { Note }
import ./state { Cut, State }
import ./tracing

// `previewed` comes from the browser, so all that's taken from it is which styles to cut. The chain
// is traced again from the plan as it's saved now, in the same transaction that drops it.
export mutation make(
  director: Staff,
  edit db: State,
  edit tx: Tx,
  previewed: Seen<Chain>,
  note: Note,
) -> Text {
  claim before State.record_cut(_, _, cut) { cut.chain == previewed.value }

  cut_ids = previewed.value.cut_styles().map(style => style.id)
  chain = tracing.chain_of(db.plan(User.of_staff(director)), cut_ids)
  if chain.rounds.is_empty() {
    fail calls.invalid("Nothing was cut, since none of those styles is still in the plan.")
  }

  previewed.check_unchanged(chain, message: has_changed)
  id = tx.new_id()
  db.record_cut(id, Cut { chain, note, made: state.Act { by: tx.user_id, at: tx.now } })
  id
}

const has_changed = "Nothing was cut, because the consequences have changed since you previewed them. Look at the new chain, and then decide again."
