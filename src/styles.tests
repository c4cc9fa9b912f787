import calls { Seen }
import server/scenarios { anonymous, kill, start }
import ./categories
import ./main { play }
import ./testing/showroom { open_showroom }

test "only the merchandiser of a category adds to it or edits its styles" with scenarios {
  play(() => {
    room = open_showroom()
    jacket = room.details("Jacket", "Tweed", 100, 2, 500)
    adding = Server.styles.add(room.id("Tailoring"), StyleDetails { ..jacket, name: "Coat" })
    repricing = Edit.of(jacket, StyleDetails { ..jacket, price: 1 })
    refusal = "Only the person who looks after a category can change its styles."
    for other in [copy room.bo, copy room.director] {
      expect other.send(adding) fails e and e.message == refusal
      expect other.send(Server.styles.update(room.id("Jacket"), repricing)) fails e
        and e.message == refusal
      expect room.set_quantity(other, "Jacket", 100, 1) fails e and e.message == refusal
    }

    expect anonymous().send(adding) fails e and e.kind is :signed_out
    expect room.ann.send(Server.styles.update(room.id("Jacket"), repricing)).price == 1
  })
}

test "a merchandiser whose category is taken away can no longer edit it" with scenarios {
  play(() => {
    room = open_showroom()
    room.hand_over("Tailoring", to: none)
    expect room.set_quantity(room.ann, "Jacket", 100, 1) fails e and e.kind is :forbidden
  })
}

test "a style needs a name of its own, a real fabric, and a partner that isn't itself"
    with scenarios {
  play(() => {
    room = open_showroom()
    was = room.details("Jacket", "Tweed", 100, 2, 500)
    mistakes: List<(StyleDetails, Text)> = [
      (StyleDetails { ..was, name: "dress" }, "There's already a style with that name."),
      (StyleDetails { ..was, fabric_id: "gone" }, "That fabric has been removed. Choose another."),
      (StyleDetails { ..was, partner_id: "gone" }, "That style isn't in the plan. Choose another."),
      (StyleDetails { ..was, partner_id: room.id("Jacket") }, "A style can't be its own partner."),
    ]

    for (details, message) in mistakes {
      expect room.ann.send(Server.styles.update(room.id("Jacket"), Edit.of(was, details))) fails e
        and e.message == message
    }
  })
}

test "a second space doesn't make a name new" with scenarios {
  play(() => {
    var room = open_showroom()
    room.add_style("Tailoring", room.details("Brera jacket", "Tweed", 100, 2, 500))
    expect room.add_style("Soft", room.details("Brera  jacket", "Tweed", 100, 2, 500)) fails e
      and e.message == "There's already a style with that name."
  })
}

test "a quantity lasts through a restart, and isn't overwritten from an old screen" with scenarios {
  play(() => {
    room = open_showroom()
    room.set_quantity(room.ann, "Jacket", 100, 120)
    kill()
    start([])
    expect room.set_quantity(room.ann, "Jacket", 100, 90) fails e and e.code == "changed_elsewhere"
    room.set_quantity(room.ann, "Jacket", 120, 90)
  })
}

test "a category that has styles can't be removed" with scenarios {
  play(() => {
    room = open_showroom()
    seen = Seen.of(room.director.send(Server.categories.list())[0])
    expect room.director.send(Server.categories.remove(seen)) fails e
      and e.message == "That category has styles, so it can't be removed."
  })
}
