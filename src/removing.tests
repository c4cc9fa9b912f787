// Removing a style that was entered by mistake.
import calls { Edit, Seen }
import tasks
import test_tabs { BrowserTab, css, wait }
import server/scenarios { TestClient, anonymous, kill, start }
import ./collection
import ./cuts
import ./main { play }
import ./styles { SavedStyle }
import ./testing/showroom { Showroom, all_six, open_priced_showroom }

fn add_second_jacket(edit room: Showroom) {
  room.add_style("Tailoring", room.details("Jacket 2", "Tweed", 100, 2, 500))
}

fn seen(room: Showroom, style: Str) -> Seen<SavedStyle> { Seen.of(room.saved(style)) }

test "only the person who looks after a category removes its styles" with scenarios {
  play(() => {
    room = open_priced_showroom()
    removing = Server.styles.remove(seen(room, "Trousers"), warned_of: 200)
    for other in [copy room.bo, copy room.director] {
      expect other.send(Server.styles.removal(room.id("Trousers"))) fails e and e.kind is :forbidden
      expect other.send(removing) fails e and e.kind is :forbidden
    }

    expect anonymous().send(removing) fails e and e.kind is :signed_out
    expect room.styles_that_are(:in_plan) == all_six
    room.ann.send(removing)
    expect room.ann.send(removing) fails e and e.kind is :not_found
  })
}

test "a dropped style can't be removed" with scenarios {
  play(() => {
    room = open_priced_showroom()
    _ = room.cut("Vest")
    expect room.bo.send(Server.styles.remove(seen(room, "Vest"))) fails e
      and e.message == "That style has been dropped, so it can't be removed."
    expect room.styles_that_are(:dropped) == "Vest"
  })
}

test "a style isn't removed while one in the plan needs it" with scenarios {
  play(() => {
    room = open_priced_showroom()
    removing = Server.styles.remove(seen(room, "Skirt"), warned_of: 200)
    expect room.ann.send(removing) fails e
      and e.message
        == `That style can't be removed, because it's needed by Blouse. "Sold only with" has to be changed there first.`
    expect room.styles_that_are(:in_plan) == all_six

    room.edit_style(room.bo, "Blouse", it => { it.partner_id = none })
    room.ann.send(removing)
  })
}

test "nor while a dropped one does, so that its cut can still be undone" with scenarios {
  play(() => {
    room = open_priced_showroom()
    cut_id = room.cut("Vest")
    expect room.bo.send(Server.styles.remove(seen(room, "Dress"))) fails e
      and e.message
        == `That style can't be removed, because it's needed by Vest (dropped). A director has to undo the cut, so that "Sold only with" can be changed there first.`
    room.director.send(Server.cuts.undo(cut_id))
    expect room.styles_that_are(:in_plan) == all_six
  })
}

test "an edit to any of a style's details stops its removal" with scenarios {
  play(() => {
    room = open_priced_showroom()
    asked = seen(room, "Trousers")
    var details = copy asked.value.details
    match each(0..7) {
      0 => details.name = "Slacks"
      1 => details.shape = :trousers
      2 => details.fabric_id = room.id("Silk")
      3 => details.meters_each = 1.26
      4 => details.price = 151
      5 => details.quantity = 201
      else => details.partner_id = room.id("Jacket")
    }

    room.edit_style(room.ann, "Trousers", it => { it = copy details })
    expect room.ann.send(Server.styles.remove(asked)) fails e and e.message.contains("been edited")
    expect room.saved("Trousers").details == details
  })
}

test "an old answer doesn't remove a new style with the same name and details" with scenarios {
  play(() => {
    var room = open_priced_showroom()
    add_second_jacket(edit room)
    removing = Server.styles.remove(seen(room, "Jacket 2"))
    room.ann.send(removing)
    add_second_jacket(edit room)
    expect room.ann.send(removing) fails e and e.kind is :not_found
    expect room.styles_that_are(:in_plan) == "{all_six}, Jacket 2"
  })
}

fn short_without(room: Showroom, style: Str) -> Int? {
  room.ann.send(Server.styles.removal(room.id(style))).short_by?.units
}

test "the question's shortage counts the surplus, and only the styles in the plan" with scenarios {
  play(() => {
    var room = open_priced_showroom()
    room.add_style("Tailoring", room.details("Belt", "Flannel", 1, 1, 1))
    expect short_without(room, "Trousers") == 199_00
    _ = room.cut("Vest")
    expect short_without(room, "Belt") is none  // That leaves exactly the minimum.
    room.ann.send(Server.styles.remove(seen(room, "Belt")))
    expect short_without(room, "Trousers") is none  // Only the dropped vest would be left.

    room.set_quantity(room.ann, "Skirt", 150, 100)
    expect short_without(room, "Jacket") == 250_00
    _ = room.approve("Tweed", 50, 40)
    expect short_without(room, "Jacket") == 200_00
  })
}

test "a cut that was previewed before a removal changed its chain is refused" with scenarios {
  play(() => {
    var room = open_priced_showroom()
    add_second_jacket(edit room)
    previewed = if each(false, true) {
      room.preview("Jacket")
    } else {
      room.preview_all(["Trousers", "Jacket 2"])
    }

    room.ann.send(Server.styles.remove(seen(room, "Jacket 2")))
    expect room.cut_as_previewed(previewed) fails e and e.code == "changed_elsewhere"
    expect room.styles_that_are(:in_plan) == all_six
  })
}

type Rival = edit_it | cut_it | need_it | remove_it

test "when a removal races another change to its style, exactly one is saved" with scenarios {
  play(() => {
    var room = open_priced_showroom()
    add_second_jacket(edit room)
    (id, rival) = (room.id("Jacket 2"), each(Rival.all))
    removing = Server.styles.remove(seen(room, "Jacket 2"))
    cutting = Server.cuts.make(Seen.of(room.preview("Jacket 2")), "")
    scarf = room.details("Scarf", "Silk", 1, 1, 1, needs: "Jacket 2")
    simulate(only: [], () => {
      is_saved = tasks.map_index(2, i => {
        reply = match if i == 0 { Rival.remove_it } else { rival } {
          :edit_it => room.ann.post_call(Server.styles.set_quantity(id, Edit.of(100, 110)))
          :cut_it => room.director.post_call(cutting)
          :need_it => room.bo.post_call(Server.styles.add(room.id("Soft"), scarf))
          :remove_it => room.ann.post_call(removing)
        }

        expect reply.status() < 500
        reply.status() < 300
      })

      expect is_saved[0] != is_saved[1]
      is_there = room.ann.send(Server.collection.overview()).styles.any(style => style.id == id)
      expect is_there == (is_saved[1] and rival is not :remove_it)
    })
  })
}

// ## On the page

fn my_styles(person: TestClient, browser: Str = "own") -> BrowserTab {
  tab = person.open_tab("/", browser: browser)
  tab.click("My styles")
  tab
}

// Presses a style's Remove, and returns the question.
fn ask(tab: BrowserTab, style: Str) -> Text {
  tab.click("Remove {style}")
  tab.texts(css("dialog")).join(" ")
}

fn names(tab: BrowserTab) -> Text { tab.texts(css("tbody .pictured a")).join(", ") }

fn orders(room: Showroom) -> List<Text> {
  tab = room.bo.open_tab("/orders", browser: "orders")
  rows = tab.texts(css("tbody tr")) + tab.texts(css(".short"))
  tab.close()
  rows
}

test "a style that was entered twice is removed, and leaves no trace" with scenarios, test_tabs {
  play(() => {
    var room = open_priced_showroom()
    add_second_jacket(edit room)
    expect orders(room)[0] == "Tweed 625 m 0 m 625 m €40 €25,000"
    tab = my_styles(room.ann)
    expect ask(tab, "Jacket 2")
      == "Remove Jacket 2? That takes 100 pieces and €50,000 of expected sales out of the plan. This can't be undone. Cancel Remove"
    tab.click("Cancel")
    expect names(tab) == "Jacket, Jacket 2, Skirt, Trousers"
    expect room.styles_that_are(:in_plan) == "{all_six}, Jacket 2"

    _ = ask(tab, "Jacket 2")
    tab.set_network(each(:ok, :lost_reply(1)))
    tab.click("Remove")
    wait(15s)
    expect names(tab) == "Jacket, Skirt, Trousers" and not tab.screen().contains("no such style")
    for _ in 0..2 {
      expect orders(room)[0] == "Tweed 425 m 0 m 425 m €40 €17,000"
      expect room.styles_that_are(:in_plan) == all_six and room.styles_that_are(:dropped) == ""
      expect room.ann.send(Server.cuts.history()) == []
      kill()
      start([])
    }

    add_second_jacket(edit room)
  })
}

test "a removal that leaves its fabric short says so, and only puts styles at risk"
    with scenarios, test_tabs {
  play(() => {
    room = open_priced_showroom()
    tab = my_styles(room.ann)
    expect ask(tab, "Jacket").contains("Tweed would be 175 m short.")
    tab.click("Remove")
    expect room.styles_that_are(:at_risk) == "Skirt, Blouse, Dress, Vest"
    expect room.styles_that_are(:dropped) == ""
    expect orders(room).filter(row => row.starts_with("Tweed"))
      == ["Tweed is 175 m short, so it isn't ordered. See the fabrics"]

    director = room.director.open_tab("/fabrics")
    director.click("Approve 175 m for €7,000")
    director.click("Approve")
    expect room.styles_that_are(:in_plan) == "Skirt, Trousers, Blouse, Dress, Vest"
  })
}

test "only a category's merchandiser sees Remove, and not for a dropped style"
    with scenarios, test_tabs {
  play(() => {
    room = open_priced_showroom()
    for browser, other in [copy room.bo, copy room.director] {
      tab = other.open_tab("/categories/{room.id("Tailoring")}", browser: "other {browser}")
      expect tab.is_visible("Trousers") and not tab.screen().contains("Remove")
    }

    _ = room.cut("Vest")
    bo = my_styles(room.bo)
    expect bo.is_visible("Remove Blouse") and not bo.is_visible("Remove Vest")
  })
}

test "a director who takes a category over removes its styles, and its merchandiser no longer can"
    with scenarios, test_tabs {
  play(() => {
    room = open_priced_showroom()
    room.hand_over("Tailoring", to: "director")
    expect room.ann.send(Server.styles.remove(seen(room, "Trousers"), warned_of: 200)) fails e
      and e.kind is :forbidden

    tab = my_styles(room.director)
    expect ask(tab, "Trousers").contains("Flannel would be 200 m short.")
    tab.click("Remove")
    expect room.styles_that_are(:in_plan) == "Jacket, Skirt, Blouse, Dress"
    expect room.styles_that_are(:at_risk) == "Vest" and room.styles_that_are(:dropped) == ""
  })
}

test "an answer removes nothing once the style has been edited, and says why"
    with scenarios, test_tabs {
  play(() => {
    room = open_priced_showroom()
    (tab, other) = (my_styles(room.ann), my_styles(room.ann))
    _ = ask(tab, "Trousers")
    other.type("Quantity of Trousers", "210")
    other.click("Save Trousers")
    wait(each(0s, 15s))  // The page may catch up, behind the question.
    tab.click("Remove")
    expect tab.is_visible(
      "Nothing was removed, because that style has been edited since the question. Press Remove again to see it as it is now."
    )
    expect room.styles_that_are(:in_plan) == all_six

    expect ask(tab, "Trousers")
      == "Remove Trousers? That takes 210 pieces and €31,500 of expected sales out of the plan. Flannel would be 200 m short. This can't be undone. Cancel Remove"
    tab.click("Remove")
    expect names(tab) == "Jacket, Skirt" and room.styles_that_are(:at_risk) == "Vest"
  })
}

test "whatever else happens to a style behind the question, the person is told"
    with scenarios, test_tabs {
  play(() => {
    var room = open_priced_showroom()
    tab = my_styles(room.ann)
    _ = ask(tab, "Trousers")
    (rival, is_answered) = (each(Rival.cut_it, Rival.need_it, Rival.remove_it), each(false, true))
    if is_answered {
      tab.set_network(:late_request(2s))
      tab.click("Remove")
    }

    reason = match rival {
      :cut_it => {
        _ = room.cut("Trousers")
        "That style has been dropped"
      }
      :need_it => {
        room.add_style("Soft", room.details("Belt", "Silk", 1, 1, 1, needs: "Trousers"))
        "it's needed by Belt"
      }
      else => {
        room.ann.send(Server.styles.remove(seen(room, "Trousers"), warned_of: 200))
        "It may have been removed."
      }
    }

    wait(15s)
    if not is_answered and rival is not :need_it {
      // An open question goes when the row's buttons do.
      expect tab.is_visible("This page changed before you could answer “Remove Trousers?”")
    } else {
      if not is_answered { tab.click("Remove") }
      expect tab.screen().contains(reason)
    }
  })
}

test "nobody is asked about a style that can't be removed" with scenarios, test_tabs {
  play(() => {
    tab = my_styles(open_priced_showroom().ann)
    expect not ask(tab, "Skirt").contains("Remove Skirt?")
    expect tab.screen().contains("That style can't be removed, because it's needed by Blouse.")
  })
}

test "a fabric whose last style is removed keeps its approval, and can be removed"
    with scenarios, test_tabs {
  play(() => {
    var room = open_priced_showroom()
    room.add_fabric("Linen", 100, price: 20)
    room.edit_fabric("Linen", it => { it.mill = "Como" })
    room.add_style("Soft", room.details("Shirt", "Linen", 40, 1.5, 90))
    _ = room.approve("Linen", 40, 20)
    expect orders(room).has("Linen 60 m 40 m 100 m €20 €2,000")

    tab = my_styles(room.bo)
    expect ask(tab, "Shirt")
      == "Remove Shirt? That takes 40 pieces and €3,600 of expected sales out of the plan. This can't be undone. Cancel Remove"
    tab.click("Remove")
    expect not orders(room).any(row => row.contains("Linen"))

    director = room.director.open_tab("/fabrics")
    expect director.texts(css(".approvals li"))
      == ["40 m for €800, at €20 a meter Approved by Director, Mar 1, 2027, 9:00 AM Withdraw"]
    director.click("Remove Linen")
    director.click("Remove")
    expect not director.is_visible("Linen")
  })
}

test "the record of an undone cut still shows a style that's since been removed"
    with scenarios, test_tabs {
  play(() => {
    room = open_priced_showroom()
    cut_id = room.cut("Jacket")
    room.director.send(Server.cuts.undo(cut_id))
    tab = room.bo.open_tab("/decisions/{cut_id}")
    record = tab.texts(css("main"))
    room.ann.send(Server.styles.remove(seen(room, "Jacket"), warned_of: 175))
    tab.reload()
    expect tab.texts(css("main")) == record and tab.is_visible("We dropped Jacket")

    tab.visit("/what-if/{room.id("Jacket")}")
    expect tab.is_visible("That's no longer in the plan")
  })
}

// ## A shortage that the question didn't give

const has_grown = "Nothing was removed, because Flannel would now be short by more than the question said. Press Remove again to see how much."

test "a shortage that appears behind the question stops the removal, and one that shrinks doesn't"
    with scenarios, test_tabs {
  play(() => {
    room = open_priced_showroom()
    tab = my_styles(room.bo)
    expect not ask(tab, "Vest").contains("short")
    room.set_quantity(room.ann, "Trousers", 200, 160)
    wait(each(0s, 15s))
    tab.click("Remove")
    expect room.styles_that_are(:in_plan) == all_six and tab.is_visible(has_grown)

    expect ask(tab, "Vest").contains("Flannel would be 50 m short.")
    room.set_quantity(room.ann, "Trousers", 160, 180)
    tab.click("Remove")
    expect names(tab) == "Blouse, Dress" and room.styles_that_are(:at_risk) == "Trousers"
    expect orders(room).has("Flannel is 25 m short, so it isn't ordered. See the fabrics")
  })
}

test "a fabric that had no other style counts as short once one is put on it" with scenarios {
  play(() => {
    var room = open_priced_showroom()
    _ = room.cut("Vest")
    removal = room.ann.send(Server.styles.removal(room.id("Trousers")))
    room.add_style("Soft", room.details("Belt", "Flannel", 1, 1, 1))
    expect room.ann.send(Server.styles.remove(Seen.of(removal.style), removal.short_by)) fails e
      and e.message == has_grown
  })
}

test "a removal that races a lower forecast is saved first or refused" with scenarios {
  play(() => {
    room = open_priced_showroom()
    removing = Server.styles.remove(seen(room, "Vest"))
    lowering = Server.styles.set_quantity(room.id("Trousers"), Edit.of(200, 160))
    simulate(only: [], () => {
      was_there_after = tasks.map_index(2, i => {
        _ = if i == 0 { room.bo.post_call(removing) } else { room.ann.post_call(lowering) }
        room.ann.send(Server.collection.overview()).styles.any(style => style.name == "Vest")
      })

      // If Vest outlasted the forecast, the removal came too late.
      expect was_there_after[0] == was_there_after[1]
    })
  })
}
