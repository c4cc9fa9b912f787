// What a merchandiser does: add styles to their category, say how many they expect to sell, and
// remove one that was a mistake.
import calls { Edit, Seen }
import server/backend { Tx, User }
import ../share/values { Meters, Quantity }
import ./plan { Plan }
import ./state { State, Style }

pub type StyleDetails = state.StyleDetails

export mutation add(edit db: State, edit tx: Tx, category_id: Text, details: StyleDetails) -> Text {
  db.check_looks_after(tx.user_id, category_id)
  id = tx.new_id()
  db.add_style(id, Style { category_id, details })
  id
}

export mutation update(
  edit db: State,
  edit tx: Tx,
  id: Text,
  change: Edit<StyleDetails>,
) -> StyleDetails {
  saved = db.style_to_edit(tx.user_id, id)
  details = change.over(saved.details)
  db.put_style(id, Style { ..saved, details })
  details
}

export mutation set_quantity(
  edit db: State,
  edit tx: Tx,
  id: Text,
  change: Edit<Quantity>,
) -> Quantity {
  var style = db.style_to_edit(tx.user_id, id)
  quantity = change.over(style.details.quantity)
  style.details.quantity = quantity
  db.put_style(id, style)
  quantity
}

// ## Removing a style that was entered by mistake

pub data SavedStyle { key id: Text, details: StyleDetails }

// What the question says. `short_by` is none if the fabric would hold, or no other style is on it.
pub data Removal { style: SavedStyle, sales: Int, fabric: Text, short_by: Meters? }

// This is refused as the removal would be, so nobody is asked about one that can't be made.
export query removal(user: User, db: State, id: Text) -> Removal {
  style = db.style_to_remove(user.id, id)
  db.check_is_not_needed(id)

  plan = db.plan(user)
  Removal {
    style: SavedStyle { id, details: style.details },
    sales: style.sales(),
    fabric: plan.fabric(style.details.fabric_id).name,
    short_by: plan.short_by_without(id),
  }
}

// `warned_of` is the question's `short_by`.
export mutation remove(
  user: User,
  edit db: State,
  edit tx: Tx,
  asked: Seen<SavedStyle>,
  warned_of: Meters? = none,
) {
  spec is_allowed = (old db).style_row(asked.value.id) is some(style)
    and (old db).looks_after(old tx.user_id, style.category_id)
    and style.fall is none
    and style.details == asked.value.details
    and not (old db).is_needed(asked.value.id)
  claim if not is_allowed { fails }

  // One that's allowed is accepted just if it leaves the fabric no shorter than the question said.
  claim if is_allowed {
    any plan: Plan {
      (old db).holds(plan)
        and plan.purchases.is_empty()
        and succeeds == (plan.length_short_without(asked.value.id) <= (warned_of?.units else 0))
    }
  }

  claim if succeeds { db.has_removed_just(old db, asked.value.id) }

  id = asked.value.id
  asked.check_unchanged(
    SavedStyle { id, details: db.style_to_remove(tx.user_id, id).details },
    message: "Nothing was removed, because that style has been edited since the question. Press Remove again to see it as it is now.",
  )

  db.check_is_not_needed(id)  // This comes first, since asking again wouldn't get past it.

  plan = db.plan(user)
  if (plan.short_by_without(id) else 0) > (warned_of else 0) {
    fabric = plan.fabric(asked.value.details.fabric_id)
    fail calls.invalid(
      "Nothing was removed, because {fabric.name} would now be short by more than the question said. Press Remove again to see how much."
    )
  }

  db.remove_style(id)
}
