// Surplus that a director approves without a cut, and the withdrawing of any.
import calls { Seen }
import server/backend { Staff, Tx, User }
import ../share/cost { Lot }
import ./plan { Plan }
import ./state { Act, State }

// What it would take to bring a short fabric up to its minimum.
pub fn lot_to_approve(plan: Plan, fabric_id: Str) -> Lot {
  claim if succeeds {
    plan.fabrics.get(fabric_id) is some(saved)
      and saved.price == result.price
      and plan.length_planned(fabric_id) + plan.length_of_surplus(fabric_id) + result.length.units
        == saved.minimum * 100
  }

  fabric = plan.fabrics.get(fabric_id)
    else fail calls.not_found("There's no such fabric. It may have been removed.")
  short_by = plan.short_by(fabric_id) else {
    reason = if plan.made_of(fabric_id).is_empty() {
      "no style in the plan needs {fabric.name}"
    } else {
      "{fabric.name} isn't short"
    }

    fail calls.invalid("Nothing was approved, since {reason}.")
  }

  price =
    fabric.price else fail calls.invalid("Nothing was approved, since {fabric.name} has no price.")
  Lot { length: short_by, price }
}

// Returns the approval's id.
export mutation approve(
  director: Staff,
  edit db: State,
  edit tx: Tx,
  fabric_id: Text,
  shown: Seen<Lot>,
) -> Text {
  claim before State.approve(_, key, approved, _) {
    key.0 == fabric_id
      and approved == shown.value
      and last lot_to_approve returned needed
      and needed == approved
  }

  lot = lot_to_approve(db.plan(User.of_staff(director)), fabric_id)
  shown.check_unchanged(
    lot,
    message: "Nothing was approved, because the meters or the price have changed since the question. Look at them again, and then decide.",
  )

  id = tx.new_id()
  db.approve((fabric_id, id), lot, Act { by: tx.user_id, at: tx.now })
  id
}

// An approval never changes, so its id is all that the director has to have seen.
export mutation withdraw(_: Staff, edit db: State, edit tx: Tx, fabric_id: Text, id: Text) {
  db.withdraw((fabric_id, id), Act { by: tx.user_id, at: tx.now })
}
