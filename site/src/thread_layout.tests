import ../../share/chain { Cause, Partner }

fn link(cause: Cause, fabric_id: Str, ids: [Str]) -> Link {
  losses = ids.map(id => {
    Loss {
      id,
      name: id,
      shape: :coat,
      color: :rust,
      category: "",
      fabric_id,
      quantity: 1,
      sales: 1,
    }
  })

  Link { cause, losses }
}

fn needs(id: Str) -> Cause { :partner(Partner { id, name: id }) }

fn name_at(drawing: Drawing, spot: Spot) -> Text {
  styles = drawing.styles.filter(node => node.at == spot).map(node => node.loss.name)
  fabrics = drawing.fabrics.filter(node => node.at == spot).map(node => node.shortfall.name)
  (styles + fabrics).join(" on top of ")
}

test "each thread joins a cause to what it takes, in the order of the column before" {
  tweed = Shortfall { fabric_id: "t", name: "tweed", color: :rust, minimum: 9, planned: 9, left: 1 }
  drawing = lay_out(Chain {
    rounds: [
      [link(:cut, "t", ["jacket", "cape"])],
      [link(:fabric(tweed), "t", ["skirt", "coat"])],
      [link(needs("coat"), "w", ["scarf"]), link(needs("skirt"), "s", ["blouse", "belt"])],
    ],
  })

  joined = drawing.threads.map(thread => {
    "{name_at(drawing, thread.from)} {if thread.is_partner { "~" } else { "-" }} {name_at(drawing, thread.to)}"
  })

  expect joined.join(", ")
    == "jacket - tweed, cape - tweed, tweed - skirt, tweed - coat, skirt ~ blouse, skirt ~ belt, coat ~ scarf"
  expect drawing.styles.all(
    node => 0 < node.at.x < drawing.width and 0 < node.at.y < drawing.height
  )
}
