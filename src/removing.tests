// Removing a style that was entered by mistake.
import calls { Edit, Seen }
import tasks
import server/scenarios { anonymous }
import ./cuts
import ./main { play }
import ./showroom { Showroom, open_priced_showroom }
import ./styles { SavedStyle, StyleDetails }
import ./worksheet
import ./collection

const all_six = "Jacket, Skirt, Trousers, Blouse, Dress, Vest"

fn add_second_jacket(edit room: Showroom) {
  room.add_style("Tailoring", room.details("Jacket 2", "Tweed", 100, 2, 500))
}

// The style as it's saved now.
fn seen(room: Showroom, style: Str) -> Seen<SavedStyle> {
  line = ["Tailoring", "Soft"]
      .flat_map(category => room.ann.send(Server.worksheet.of_category(room.id(category))).lines)
      .first_where(it => it.id == room.id(style))
    else panic("there's no {style}")
  Seen.of(SavedStyle { id: line.id, details: line.details })
}

test "only the person who looks after a category removes its styles" with scenarios {
  play(() => {
    room = open_priced_showroom()
    removing = Server.styles.remove(seen(room, "Trousers"))
    for other in [copy room.bo, copy room.director] {
      expect other.send(Server.styles.removal(room.id("Trousers"))) fails e and e.kind is :forbidden
      expect other.send(removing) fails e and e.kind is :forbidden
    }

    expect anonymous().send(removing) fails e and e.kind is :signed_out
    expect room.styles_that_are(:in_plan) == all_six
    room.ann.send(removing)
    expect room.ann.send(removing) fails e and e.kind is :not_found
  })
}

test "a dropped style can't be removed" with scenarios {
  play(() => {
    room = open_priced_showroom()
    _ = room.cut("Vest")
    expect room.bo.send(Server.styles.remove(seen(room, "Vest"))) fails e
      and e.message == "That style has been dropped, so it can't be removed."
    expect room.styles_that_are(:dropped) == "Vest"
  })
}

test "a style isn't removed while one in the plan needs it" with scenarios {
  play(() => {
    room = open_priced_showroom()
    removing = Server.styles.remove(seen(room, "Skirt"))
    expect room.ann.send(removing) fails e
      and e.message
        == `That style can't be removed, because it's needed by Blouse. "Sold only with" has to be changed there first.`
    expect room.styles_that_are(:in_plan) == all_six

    blouse = copy seen(room, "Blouse").value
    freeing = Edit.of(blouse.details, StyleDetails { ..blouse.details, partner_id: none })
    _ = room.bo.send(Server.styles.update(blouse.id, freeing))
    room.ann.send(removing)
  })
}

test "nor while a dropped one does, so that its cut can still be undone" with scenarios {
  play(() => {
    room = open_priced_showroom()
    cut_id = room.cut("Vest")
    expect room.bo.send(Server.styles.remove(seen(room, "Dress"))) fails e
      and e.message
        == `That style can't be removed, because it's needed by Vest (dropped). A director has to undo the cut, so that "Sold only with" can be changed there first.`
    room.director.send(Server.cuts.undo(cut_id))
    expect room.styles_that_are(:in_plan) == all_six
  })
}

test "an edit to any of a style's details stops its removal" with scenarios {
  play(() => {
    room = open_priced_showroom()
    asked = seen(room, "Trousers")
    var details = copy asked.value.details
    match each(0..7) {
      0 => details.name = "Slacks"
      1 => details.shape = :trousers
      2 => details.fabric_id = room.id("Silk")
      3 => details.meters_each = 1.26
      4 => details.price = 151
      5 => details.quantity = 201
      else => details.partner_id = room.id("Jacket")
    }

    _ = room.ann.send(Server.styles.update(asked.value.id, Edit.of(asked.value.details, details)))
    expect room.ann.send(Server.styles.remove(asked)) fails e and e.message.contains("been edited")
    expect seen(room, "Trousers").value.details == details
  })
}

test "an old answer doesn't remove a new style with the same name and details" with scenarios {
  play(() => {
    var room = open_priced_showroom()
    add_second_jacket(edit room)
    removing = Server.styles.remove(seen(room, "Jacket 2"))
    room.ann.send(removing)
    add_second_jacket(edit room)
    expect room.ann.send(removing) fails e and e.kind is :not_found
    expect room.styles_that_are(:in_plan) == "{all_six}, Jacket 2"
  })
}

fn short_without(room: Showroom, style: Str) -> Int? {
  room.ann.send(Server.styles.removal(room.id(style))).short_by?.units
}

test "the question's shortage counts the surplus, and only the styles in the plan" with scenarios {
  play(() => {
    var room = open_priced_showroom()
    room.add_style("Tailoring", room.details("Belt", "Flannel", 1, 1, 1))
    expect short_without(room, "Trousers") == 199_00
    _ = room.cut("Vest")
    expect short_without(room, "Belt") is none  // That leaves exactly the minimum.
    room.ann.send(Server.styles.remove(seen(room, "Belt")))
    expect short_without(room, "Trousers") is none  // Only the dropped vest would be left.

    room.set_quantity(room.ann, "Skirt", 150, 100)
    expect short_without(room, "Jacket") == 250_00
    _ = room.approve("Tweed", 50, 40)
    expect short_without(room, "Jacket") == 200_00
  })
}

test "a cut that was previewed before a removal changed its chain is refused" with scenarios {
  play(() => {
    var room = open_priced_showroom()
    add_second_jacket(edit room)
    previewed = if each(false, true) {
      room.preview("Jacket")
    } else {
      room.preview_all(["Trousers", "Jacket 2"])
    }

    room.ann.send(Server.styles.remove(seen(room, "Jacket 2")))
    expect room.director.send(Server.cuts.make(Seen.of(previewed), "")) fails e
      and e.code == "changed_elsewhere"
    expect room.styles_that_are(:in_plan) == all_six
  })
}

type Rival = edit_it | cut_it | need_it | remove_it

test "when a removal races another change to its style, exactly one is saved" with scenarios {
  play(() => {
    var room = open_priced_showroom()
    add_second_jacket(edit room)
    (id, rival) = (room.id("Jacket 2"), each(Rival.all))
    removing = Server.styles.remove(seen(room, "Jacket 2"))
    cutting = Server.cuts.make(Seen.of(room.preview("Jacket 2")), "")
    scarf = room.details("Scarf", "Silk", 1, 1, 1, needs: "Jacket 2")
    simulate(only: [], () => {
      is_saved = tasks.map_index(2, i => {
        reply = match if i == 0 { Rival.remove_it } else { rival } {
          :edit_it => room.ann.post_call(Server.styles.set_quantity(id, Edit.of(100, 110)))
          :cut_it => room.director.post_call(cutting)
          :need_it => room.bo.post_call(Server.styles.add(room.id("Soft"), scarf))
          :remove_it => room.ann.post_call(removing)
        }

        expect reply.status() < 500
        reply.status() < 300
      })

      expect is_saved[0] != is_saved[1]
      is_there = room.ann.send(Server.collection.overview()).styles.any(style => style.id == id)
      expect is_there == (is_saved[1] and rival is not :remove_it)
    })
  })
}
