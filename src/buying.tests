// What a cut buys and approves, on the server. buying_on_page.tests does it through the page.
import calls { Edit, Seen }
import tasks
import server/scenarios
import ../share/chain { Chain, has_changed }
import ./cuts
import ./fabrics
import ./main { play }
import ./styles
import ./surplus
import ./tracing
import ./testing/accounts { invited }
import ./testing/model {
  Chosen, Dropped, Grants, Several, Sketch, model_approving, model_lots, model_rounds,
  sketched_plan,
}
import ./testing/showroom { open_priced_showroom }

test "a cut buys the least of the chosen fabrics that keeps all that buying them could" (
  sketches: [Sketch; 10],
  minimums: [Several; 4],
  dropped: Dropped,
  grants: Grants,
  cut: (Several, Several),
  chosen: Chosen,
) {
  (plan, cut_ids) = (sketched_plan(sketches, minimums, dropped, grants), ["s{cut.0}", "s{cut.1}"])
  chain = tracing.chain_of(with_choices(plan, cut_ids, chosen.map(at => "f{at}")), cut_ids)
  lots = model_lots(plan, cut_ids, chosen)
  expect chain.purchases.map(it => (it.fabric_id, it.lot)) == lots
  expect chain.rounds.map(links => links.flat_map(link => link.losses.map(it => it.id)).sorted())
    == model_rounds(model_approving(plan, lots, "cut"), cut_ids).map(ids => ids.sorted())
  expect chain.purchases.all(it => not chain.lists_as_short(it.fabric_id))

  // A cut only learns of the choices that bought something, so an honest one needs this.
  bought_ids = chain.purchases.map(it => it.fabric_id)
  expect tracing.chain_of(with_choices(plan, cut_ids, bought_ids), cut_ids) == chain
}

test "a forged purchase is refused, and approves nothing" with scenarios {
  play(() => {
    room = open_priced_showroom()
    var forged = room.preview("Jacket", buying: ["Tweed"])
    match each(0..6) {
      0 => forged.purchases[0].lot.length = each(174.99, 175.01)
      1 => forged.purchases[0].lot.price = 39
      2 => forged.purchases.clear()
      3 => forged.purchases.push(copy forged.purchases[0])
      4 => forged.purchases.extend(room.preview("Jacket", buying: ["Silk"]).purchases)
      else => forged.purchases[0].fabric_id = each(room.id("Flannel"), "gone")
    }

    expect room.cut_as_previewed(forged) fails e and e.message == has_changed
    expect room.approved() == [] and room.styles_that_are(:dropped) == ""
  })
}

test "undoing a cut withdraws its own approvals and no others" with scenarios {
  play(() => {
    var room = open_priced_showroom()
    room.add_style("Tailoring", room.details("Coat", "Tweed", 50, 2, 600))
    (jacket, coat) = (room.cut("Jacket", buying: ["Tweed"]), room.cut("Coat", buying: ["Tweed"]))
    expect room.approved() == ["Tweed 75.00 for 3000.00", "Tweed 100.00 for 4000.00"]

    // The later cut bought Tweed up, so it doesn't stand in the way.
    room.director.send(Server.cuts.undo(jacket))
    expect room.approved() == ["Tweed 100.00 for 4000.00"]
    room.director.send(Server.cuts.undo(coat))
    expect room.approved() == [] and room.styles_that_are(:dropped) == ""
  })
}

test "a cut can be undone after another director has withdrawn its approval" with scenarios {
  play(() => {
    room = open_priced_showroom()
    cut_id = room.cut("Jacket", buying: ["Tweed"])
    invited("dina", :director).0.send(Server.surplus.withdraw(room.id("Tweed"), cut_id))
    room.director.send(Server.cuts.undo(cut_id))
    approvals = room.ann.send(Server.fabrics.list()).flat_map(it => it.approvals)
    expect approvals.map(it => it.withdrawn?.name) == ["dina"]
  })
}

test "when a cut that buys races a new forecast, it approves what it showed or nothing"
    with scenarios {
  play(() => {
    room = open_priced_showroom()
    cutting = Server.cuts.make(Seen.of(room.preview("Jacket", buying: ["Tweed"])), "")
    lowering = Server.styles.set_quantity(room.id("Skirt"), Edit.of(150, 140))
    simulate(only: [], () => {
      is_saved = tasks.map_index(2, i => {
        reply = if i == 0 { room.director.post_call(cutting) } else { room.ann.post_call(lowering) }
        reply.status() == 200
      })

      expect is_saved[1] and (room.styles_that_are(:dropped) == "Jacket") == is_saved[0]
      expect room.approved() == if is_saved[0] { ["Tweed 175.00 for 7000.00"] } else { [] }
    })
  })
}

test "a cut and its approvals are saved together and once, even if the server crashes"
    with scenarios {
  play(() => {
    room = open_priced_showroom()
    cutting = Server.cuts.make(Seen.of(room.preview("Jacket", buying: ["Tweed"])), "")
    same_call = room.director.with_header("idempotency-key", "the-cut")
    _ = simulate(() => same_call.post_call(cutting))
    expect (room.styles_that_are(:dropped) == "Jacket") == (room.approved().size == 1)
    _ = same_call.send(cutting)
    expect room.approved() == ["Tweed 175.00 for 7000.00"]
  })
}
