import calls { Edit }
import tasks
import server/scenarios { kill, start }
import ./collection
import ./main { play }
import ./styles
import ./what_if
import ./testing/accounts { invited }
import ./testing/showroom { Showroom, all_six, open_priced_showroom, open_showroom }

fn names_by_round(chain: Chain) -> List<Text> {
  chain.rounds.map(links => links.flat_map(link => link.losses).map(loss => loss.name).join(", "))
}

// The styles that are still in the plan are those that a cut of everything would take.
fn standing(room: Showroom) -> Text {
  everything = room.ann.send(Server.what_if.preview(room.ids.values()))
  everything.chain.losses().map(loss => loss.name).join(", ")
}

test "a preview drops nothing, and the cut drops just what it showed" with scenarios {
  play(() => {
    room = open_showroom()
    chain = room.preview("Jacket")
    expect names_by_round(chain) == ["Jacket", "Skirt", "Blouse", "Dress", "Vest"]
    expect chain.sales() == 118_600 and standing(room) == all_six

    _ = room.cut_as_previewed(chain)
    kill()
    start([])
    expect standing(room) == "Trousers"
  })
}

test "a merchandiser can't cut, even a style of their own" with scenarios {
  play(() => {
    room = open_showroom()
    expect room.ann.send(Server.cuts.make(Seen.of(room.preview("Jacket")), "")) fails e
      and e.kind is :forbidden
    expect standing(room) == all_six
  })
}

type Meanwhile =
  | longer_chain
  | shorter_chain
  | other_sales
  | new_follower
  | other_cut
  | other_minimum
  | other_fabric
  | other_partner
  | other_name

test "a cut is refused if its consequences have changed since the preview" with scenarios {
  play(() => {
    var room = open_showroom()
    previewed = room.preview("Jacket")
    match each(Meanwhile.all) {
      :longer_chain => room.set_quantity(room.ann, "Trousers", 200, 199)
      :shorter_chain => room.set_quantity(room.bo, "Dress", 60, 90)
      :other_sales => room.set_quantity(room.bo, "Vest", 50, 51)
      :new_follower =>
        room.add_style("Soft", room.details("Tie", "Flannel", 0, 1, 0, needs: "Vest"))
      :other_cut => _ = room.cut("Vest")
      // The same styles would still fall.
      :other_minimum => room.edit_fabric("Silk", it => { it.minimum = 251 })
      :other_fabric => room.edit_style(room.bo, "Vest", it => { it.fabric_id = room.id("Tweed") })
      :other_partner =>
        room.edit_style(room.bo, "Vest", it => { it.partner_id = room.id("Blouse") })
      :other_name => room.edit_style(room.bo, "Vest", it => { it.name = "Waistcoat" })
    }

    before = standing(room)
    expect room.cut_as_previewed(previewed) fails e and e.message == has_changed
    expect standing(room) == before
    _ = room.cut("Jacket")
  })
}

test "a change that makes no difference to the chain doesn't stop the cut" with scenarios {
  play(() => {
    room = open_showroom()
    previewed = room.preview("Jacket")
    room.set_quantity(room.ann, "Trousers", 200, 300)
    room.edit_fabric("Flannel", it => { it.minimum = 375 })
    _ = room.cut_as_previewed(previewed)
    expect standing(room) == "Trousers"
  })
}

test "a forged preview can't spare a style, or cut nothing" with scenarios {
  play(() => {
    room = open_showroom()
    var forged = room.preview("Jacket")
    forged.rounds.truncate(each(0..5))
    expect room.cut_as_previewed(forged) fails e and e.message.starts_with("Nothing was cut")
    expect standing(room) == all_six
  })
}

test "a style that has fallen can't be edited, or become a partner" with scenarios {
  play(() => {
    var room = open_showroom()
    _ = room.cut("Jacket")
    expect room.set_quantity(room.bo, "Dress", 60, 900) fails e
      and e.message == "That style has been dropped, so it can't be edited."
    expect room.add_style("Soft", room.details("Tie", "Silk", 1, 1, 1, needs: "Vest")) fails e
      and e.message == "That style isn't in the plan. Choose another."
  })
}

test "when a cut races an edit that would stop the chain, exactly one is saved" with scenarios {
  play(() => {
    room = open_showroom()
    cutting = Server.cuts.make(Seen.of(room.preview("Jacket")), "")
    raising = Server.styles.set_quantity(room.id("Skirt"), Edit.of(150, 300))
    simulate(only: [], () => {
      is_saved = tasks.map_index(2, i => {
        reply = if i == 0 { room.director.post_call(cutting) } else { room.ann.post_call(raising) }
        reply.status() == 200
      })

      expect is_saved[0] != is_saved[1]
      expect standing(room) == if is_saved[0] { "Trousers" } else { all_six }
    })
  })
}

test "of two directors whose chains overlap, only one cuts" with scenarios {
  play(() => {
    room = open_showroom()
    directors = [copy room.director, invited("dina", :director).0]
    cuttings = ["Jacket", "Dress"].map(name => Server.cuts.make(Seen.of(room.preview(name)), ""))
    simulate(only: [], () => {
      replies = tasks.map_index(2, i => directors[i].post_call(cuttings[i]))
      expect replies.count(reply => reply.status() == 200) == 1
    })
  })
}

test "a cut is saved whole or not at all, even if the server crashes" with scenarios {
  play(() => {
    room = open_showroom()
    cutting = Server.cuts.make(Seen.of(room.preview("Jacket")), "")
    same_call = room.director.with_header("idempotency-key", "the-cut")
    _ = simulate(() => same_call.post_call(cutting))
    expect standing(room) == "Trousers" or standing(room) == all_six
    _ = same_call.send(cutting)
    expect standing(room) == "Trousers"
  })
}

// ## Undoing

test "a director undoes a cut once, and its record stays" with scenarios {
  play(() => {
    room = open_showroom()
    undoing = Server.cuts.undo(room.cut("Jacket"))
    expect room.ann.send(undoing) fails e and e.kind is :forbidden
    room.director.send(undoing)
    expect standing(room) == all_six

    // A late second Undo mustn't bring back what a newer cut has dropped.
    _ = room.cut("Jacket")
    expect room.director.send(undoing) fails e and e.message == "That cut has already been undone."
    expect standing(room) == "Trousers"
    expect room.ann.send(Server.cuts.history()).map(it => it.undone?.name)
      == [none, some("Director")]
  })
}

test "a cut isn't undone while a later one has taken a partner that it needs" with scenarios {
  play(() => {
    room = open_showroom()
    (first, second) = (room.cut("Vest"), room.cut("Dress"))
    expect room.director.send(Server.cuts.undo(first)) fails e
      and e.message == "Vest needs Dress, which a later cut dropped. Undo that cut first."
    expect standing(room) == "Jacket, Skirt, Trousers"

    room.director.send(Server.cuts.undo(second))
    expect standing(room) == "Jacket, Skirt, Trousers, Blouse, Dress"
    room.director.send(Server.cuts.undo(first))
    expect standing(room) == all_six
  })
}

// Adds a coat of 200 m of Tweed, and cuts it. Returns the cut's id.
fn cut_a_coat(edit room: Showroom) -> Text {
  room.add_style("Tailoring", room.details("Coat", "Tweed", 100, 2, 600))
  expect names_by_round(room.preview("Coat")) == ["Coat"]
  room.cut("Coat")
}

test "a cut isn't undone while a later one lists its fabric as falling short" with scenarios {
  play(() => {
    var room = open_showroom()
    (coat, jacket) = (cut_a_coat(edit room), room.cut("Jacket"))
    expect room.director.send(Server.cuts.undo(coat)) fails e
      and e.message == "Tweed fell short in the later cut of Jacket. Undo that cut first."
    expect standing(room) == "Trousers"

    for id in [jacket, coat] { room.director.send(Server.cuts.undo(id)) }
    expect standing(room) == "{all_six}, Coat"
    expect names_by_round(room.preview("Jacket")) == ["Jacket"]
  })
}

test "the refusal names the newest cut in the way, whatever the quantities are by then"
    with scenarios {
  play(() => {
    var room = open_showroom()
    coat = cut_a_coat(edit room)
    jacket = room.cut("Jacket")
    (chosen, named): (List<Str>, Str) = match each(0..3) {
      0 => (["Cape", "Cap"], "Cape and Cap")
      1 => (["Cape", "Cap", "Tie"], "Cape, Cap and Tie")
      else => (["Cape", "Cap", "Tie", "Bag"], "4 styles, including Cape")
    }

    for name in chosen + ["Belt"] { room.add_style("Soft", room.details(name, "Tweed", 1, 1, 1)) }
    newest = room.cut_all(chosen)
    room.edit_fabric("Tweed", it => { it.minimum = 0 })
    for (in_the_way, name) in [(newest, named), (jacket, "Jacket")] {
      expect room.director.send(Server.cuts.undo(coat)) fails e
        and e.message == "Tweed fell short in the later cut of {name}. Undo that cut first."
      room.director.send(Server.cuts.undo(in_the_way))
    }

    room.director.send(Server.cuts.undo(coat))
  })
}

test "the refusal names the fabric as it's called now, unless a partner is missing too"
    with scenarios {
  play(() => {
    var room = open_priced_showroom()
    (partner, reason): (Str?, Str) = each(
      (none, "Donegal fell short in the later cut of Jacket."),
      (some("Jacket"), "Coat needs Jacket, which a later cut dropped."),
    )

    room.add_style("Tailoring", room.details("Coat", "Tweed", 100, 2, 600, needs: partner))
    (coat, _) = (room.cut("Coat"), room.cut("Jacket"))
    room.edit_fabric("Tweed", it => { it.name = "Donegal" })
    expect room.director.send(Server.cuts.undo(coat)) fails e
      and e.message == "{reason} Undo that cut first."
  })
}

test "when an undo races a cut that leaves its fabric short, exactly one is saved" with scenarios {
  play(() => {
    var room = open_showroom()
    (dina, _) = invited("dina", :director)
    undoing = Server.cuts.undo(cut_a_coat(edit room))
    cutting = Server.cuts.make(Seen.of(room.preview("Jacket")), "")
    simulate(only: [], () => {
      is_saved = tasks.map_index(2, i => {
        reply = if i == 0 { room.director.post_call(undoing) } else { dina.post_call(cutting) }
        reply.status() == 200
      })

      expect is_saved[0] != is_saved[1]
      expect standing(room) == if is_saved[0] { "{all_six}, Coat" } else { "Trousers" }
    })
  })
}

test "a later cut that lists another fabric doesn't stop an undo" with scenarios {
  play(() => {
    var room = open_showroom()
    coat = cut_a_coat(edit room)
    _ = room.cut("Dress")
    room.director.send(Server.cuts.undo(coat))
    expect standing(room) == "Jacket, Skirt, Trousers, Coat"
  })
}

test "nor does one that chose all of the fabric's styles, so the coat comes back at risk"
    with scenarios {
  play(() => {
    var room = open_showroom()
    coat = cut_a_coat(edit room)
    expect room.preview_all(["Jacket", "Skirt"]).shortfalls().map(it => it.name) == ["Silk"]
    _ = room.cut_all(["Jacket", "Skirt"])
    room.director.send(Server.cuts.undo(coat))
    styles = room.ann.send(Server.collection.overview()).styles
    expect styles.filter(it => it.status is :at_risk).map(it => it.name) == ["Coat"]
  })
}

test "when an undo races the cut of a partner that it needs, exactly one is saved" with scenarios {
  play(() => {
    room = open_showroom()
    (dina, _) = invited("dina", :director)
    undoing = Server.cuts.undo(room.cut("Vest"))
    cutting = Server.cuts.make(Seen.of(room.preview("Dress")), "")
    simulate(only: [], () => {
      is_saved = tasks.map_index(2, i => {
        reply = if i == 0 { room.director.post_call(undoing) } else { dina.post_call(cutting) }
        reply.status() == 200
      })

      expect is_saved[0] != is_saved[1]
      expect standing(room) == if is_saved[0] { all_six } else { "Jacket, Skirt, Trousers" }
    })
  })
}
