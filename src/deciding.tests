// The director's decisions, through the page.
import test_tabs { BrowserTab, becomes_true, css, open_tab, role, wait }
import server/scenarios { TestClient }
import ./cuts
import ./main { play }
import ./people
import ./testing/accounts { end_session, invited, sign_in_by_form }
import ./testing/preview_page { also_drop, drop, previewing, rounds }
import ./testing/showroom { open_showroom }

test "the director cuts with a note, and everyone can read the chain that was previewed"
    with scenarios, test_tabs {
  play(() => {
    room = open_showroom()
    tab = previewing(room, "Jacket")
    previewed = rounds(tab)
    tab.type("Note for the team", "Too close to last year's.")
    tab.click("Cut, and drop 5 styles")
    tab.click("Cancel")
    expect room.dropped() == []
    tab.click("Cut, and drop 5 styles")
    tab.click("Drop")
    expect tab.is_visible("We dropped Jacket")

    bo = room.bo.open_tab("/decisions", browser: "bo")
    expect bo.texts(css(".decisions li"))
      == ["Jacket Director, Mar 1, 2027, 9:00 AM Too close to last year's. €118,600 5 styles"]
    bo.click("Jacket")
    expect rounds(bo) == previewed and not bo.is_visible("Undo this cut")
  })
}

test "an edit that arrives during the preview is pointed out, and stops the next press"
    with scenarios, test_tabs {
  play(() => {
    room = open_showroom()
    tab = previewing(room, "Jacket")
    is_already_confirming = each(false, true)
    if is_already_confirming { tab.click("Cut, and drop 5 styles") }
    room.set_quantity(room.ann, "Trousers", 200, 100)
    expect becomes_true(15s, () => tab.count(css(".change")) == 1)
    if not is_already_confirming { tab.click("Cut, and drop 6 styles") }
    tab.click("Drop")
    expect room.dropped() == [] and tab.has_text(css("form"), "changed")
    expect tab.has_text(
      css(".change"),
      "It now also takes Trousers. The sales lost went from €118,600 to €133,600.",
    )

    tab.click("Cut, and drop 6 styles")
    tab.click("Drop")
    expect room.dropped() == [(6, 133_600)]
  })
}

test "an edit that overtakes the cut gets it refused, and the new chain is shown"
    with scenarios, test_tabs {
  play(() => {
    room = open_showroom()
    tab = previewing(room, "Jacket")
    tab.click("Cut, and drop 5 styles")
    tab.set_network(:late_request(2s))
    tab.click("Drop")
    room.set_quantity(room.bo, "Dress", 60, 90)
    wait(15s)
    expect room.dropped() == [] and tab.has_text(css("form"), "Nothing was cut")
    expect tab.has_text(css(".change"), "It no longer takes Dress and Vest.")
    expect rounds(tab).size == 3

    tab.set_network(:ok)
    drop(tab)
    expect room.dropped() == [(3, 89_600)]
  })
}

test "a cut is made once, whatever the network does" with scenarios, test_tabs {
  play(() => {
    room = open_showroom()
    tab = previewing(room, "Jacket")
    tab.click("Cut, and drop 5 styles")
    tab.set_network(each(:lost_request(1), :lost_reply(1), :repeat(5s)))
    tab.click("Drop")
    wait(45s)
    expect room.dropped() == [(5, 118_600)] and tab.is_visible("We dropped Jacket")
  })
}

test "the director undoes a cut, and its styles are back on the board" with scenarios, test_tabs {
  play(() => {
    room = open_showroom()
    _ = room.cut("Jacket")
    tab = room.director.open_tab("/")
    tab.click(css("a.style", showing: "Dress"))
    tab.click("Undo this cut")
    tab.click("Undo")
    expect tab.is_visible("This cut was undone by Director, Mar 1, 2027, 9:00 AM.")
    tab.click("Collection")
    expect tab.count(css(".dropped")) == 0
  })
}

test "an undo that's refused says which cut to undo first" with scenarios, test_tabs {
  play(() => {
    var room = open_showroom()
    room.add_style("Tailoring", room.details("Coat", "Tweed", 100, 2, 600))
    (coat, _) = (room.cut("Coat"), room.cut("Jacket"))
    tab = room.director.open_tab("/decisions/{coat}")
    tab.click("Undo this cut")
    tab.click("Undo")
    expect tab.is_visible("Tweed fell short in the later cut of Jacket. Undo that cut first.")
    expect tab.is_visible("Undo this cut")
  })
}

// ## Signing in again

test "after signing in again, the first press is refused just if the chain has changed"
    with scenarios, test_tabs {
  play(() => {
    room = open_showroom()
    tab = previewing(room, "Jacket")
    expect tab.has_text(css(".stats"), "€118,600") and tab.is_visible("Cut, and drop 5 styles")
    end_session(room.director, tab)
    is_changed = each(false, true)
    if is_changed { room.set_quantity(room.ann, "Trousers", 200, 100) }
    sign_in_by_form(tab, "director", "a-password")
    drop(tab)
    if is_changed {
      expect room.dropped() == [] and tab.has_text(css("#cut"), "consequences have changed")
      drop(tab)
    }

    expect room.dropped() == [if is_changed { (6, 133_600) } else { (5, 118_600) }]
  })
}

// What may happen to the director's session between the preview and the answer.
type Interruption =
  | nothing
  | ends
  | ends_twice
  | ends_behind_question
  | ends_and_resumes_in_other_tab
  | ends_and_page_is_reloaded
  | signs_out_in_other_tab
  | loses_role

// When a colleague changes the chain, if they do.
type Timing = not_at_all | beforehand | meanwhile

test "whatever happens to the director's session, a cut is refused once just if it has changed"
    with scenarios, test_tabs {
  set_time_limit(3m)
  play(() => {
    room = open_showroom()
    (dina, dina_id) = invited("dina", :director)
    tab = dina.open_tab("/what-if/{room.id("Jacket")}", browser: "dina")
    (interruption, timing) = (each(Interruption.all), each(Timing.all))
    if interruption is :ends_behind_question { tab.click("Cut, and drop 5 styles") }
    if timing is :beforehand { room.set_quantity(room.ann, "Trousers", 200, 100) }
    wait(15s)

    match interruption {
      :nothing => {}
      :loses_role => room.director.send(Server.people.set_role(dina_id, :merchandiser))
      :signs_out_in_other_tab => open_tab("/", browser: "dina").click("Sign out")
      else => end_session(dina, tab)
    }

    // More trousers make no difference to the chain.
    if timing is :not_at_all { room.set_quantity(room.ann, "Trousers", 200, 300) }
    if timing is :meanwhile { room.set_quantity(room.ann, "Trousers", 200, 100) }
    wait(15s)

    match interruption {
      :nothing => {}
      :loses_role => room.director.send(Server.people.set_role(dina_id, :director))
      :ends_and_resumes_in_other_tab => {
        sign_in_by_form(open_tab("/", browser: "dina"), "dina", "a-password")
        wait(1m)

        // In Chromium, opening that tab has loaded this one afresh, as a visitor's.
        if tab.is_visible(role(:button, "Sign in")) { tab.reload() }
      }
      :ends_and_page_is_reloaded => {
        tab.reload()
        sign_in_by_form(tab, "dina", "a-password")
      }
      else => sign_in_by_form(tab, "dina", "a-password")
    }

    if interruption is :ends_twice {
      for is_disabled in [true, false] {
        room.director.send(Server.people.set_disabled(dina_id, is_disabled))
        wait(1m)
      }

      sign_in_by_form(tab, "dina", "a-password")
    }

    wait(1m)
    drop(tab)
    if timing is not :not_at_all {
      expect room.dropped() == [] and tab.has_text(css("#cut"), "changed")
      drop(tab)
    }

    expect room.dropped() == [if timing is :not_at_all { (5, 118_600) } else { (6, 133_600) }]
  })
}

test "an answer that found the session ended doesn't count as the press that's refused"
    with scenarios, test_tabs {
  play(() => {
    room = open_showroom()
    tab = previewing(room, "Jacket")
    tab.set_network(:late_request(2s))
    drop(tab)
    end_session(room.director, tab)
    room.set_quantity(room.ann, "Trousers", 200, 100)
    wait(15s)
    tab.set_network(:ok)
    sign_in_by_form(tab, "director", "a-password")
    drop(tab)
    expect room.dropped() == []
    drop(tab)
    expect room.dropped() == [(6, 133_600)]
  })
}

test "each further change stops one more press, even if it's changed back"
    with scenarios, test_tabs {
  play(() => {
    room = open_showroom()
    tab = previewing(room, "Jacket")
    for quantities in [[200, 100, 200], [200, 150, 100]] {
      for at in 1..quantities.size {
        room.set_quantity(room.ann, "Trousers", quantities[at - 1], quantities[at])
        wait(15s)
      }

      drop(tab)
      expect room.dropped() == []
    }

    drop(tab)
    expect room.dropped() == [(6, 133_600)]
  })
}

test "a director who loads the preview again starts from the chain as it is then"
    with scenarios, test_tabs {
  play(() => {
    room = open_showroom()
    tab = previewing(room, "Jacket")
    room.set_quantity(room.ann, "Trousers", 200, 100)
    wait(15s)
    tab.reload()
    drop(tab)
    expect room.dropped() == [(6, 133_600)]
  })
}

// ## The note

test "the director's note stays when another style is added to the cut" with scenarios, test_tabs {
  play(() => {
    tab = previewing(open_showroom(), "Jacket")
    tab.type("Note for the team", "Too close to last year's.")
    also_drop(tab, "Trousers")
    expect tab.value("Note for the team") == "Too close to last year's."
  })
}

type Hesitation = add_style | remove_style | reload | look_at_fabrics | write_more | others_edit

test "whatever the director does while deciding, the cut is recorded with the note as it was typed"
    with scenarios, test_tabs {
  set_time_limit(2m)
  play(() => {
    room = open_showroom()
    ids = ["Jacket", "Skirt", "Blouse"].map(name => room.id(name))
    tab = room.director.open_tab("/what-if/{ids.join(",")}")
    var note: Text = "Too close to last year's.", trousers = 200
    tab.type("Note for the team", note)
    for at, step in [each(Hesitation.all), each(Hesitation.all)] {
      match step {
        :add_style => also_drop(tab, ["Dress", "Vest"][at])
        :remove_style => tab.click("Remove: {["Skirt", "Blouse"][at]}")
        :reload => tab.reload()
        :look_at_fabrics => {
          tab.click("Fabrics")
          tab.back()
        }
        :write_more => {
          note += " Sorry."
          tab.type("Note for the team", note)
        }
        :others_edit => {
          room.set_quantity(room.ann, "Trousers", trousers, trousers + 1)
          trousers += 1
          wait(15s)
        }
      }
    }

    tab.click("Cut, and drop 5 styles")
    tab.click("Drop")
    expect room.ann.send(Server.cuts.history()).map(it => it.note) == [note]
  })
}

type Leaving = after_choosing | while_it_loads | with_no_style

test "a note doesn't follow the director to an unrelated cut" with scenarios, test_tabs {
  play(() => {
    tab = previewing(open_showroom(), "Jacket")
    tab.type("Note for the team", "Too close to last year's.")
    match each(Leaving.all) {
      :after_choosing => also_drop(tab, "Trousers")
      :while_it_loads => {
        tab.set_network(:late_reply(5s), only: "/_calls/what_if/preview")
        also_drop(tab, "Trousers")
      }
      :with_no_style => tab.click("Remove: Jacket")
    }

    tab.click("Collection")
    wait(10s)
    tab.click(css("a.style", showing: "Vest"))
    expect tab.value("Note for the team") == ""
  })
}
