// What a merchandiser does: add styles to their category, and say how many they expect to sell.
import calls { Edit }
import server/backend { Tx }
import ../share/values { Quantity }
import ./state { State, Style }

pub type StyleDetails = state.StyleDetails

export mutation add(edit db: State, edit tx: Tx, category_id: Text, details: StyleDetails) -> Text {
  db.check_looks_after(tx.user_id, category_id)
  id = tx.new_id()
  db.add_style(id, Style { category_id, details })
  id
}

export mutation update(
  edit db: State,
  edit tx: Tx,
  id: Text,
  change: Edit<StyleDetails>,
) -> StyleDetails {
  saved = db.style_to_edit(tx.user_id, id)
  details = change.over(saved.details)
  db.put_style(id, Style { ..saved, details })
  details
}

export mutation set_quantity(
  edit db: State,
  edit tx: Tx,
  id: Text,
  change: Edit<Quantity>,
) -> Quantity {
  var style = db.style_to_edit(tx.user_id, id)
  quantity = change.over(style.details.quantity)
  style.details.quantity = quantity
  db.put_style(id, style)
  quantity
}
