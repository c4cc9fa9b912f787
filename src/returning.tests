// Leaving a preview, and coming back to it with the browser's Back or Forward.
import test_tabs { BrowserTab, TabStorageArea, css, wait }
import server/scenarios
import ./cuts
import ./main { play }
import ./testing/accounts { end_session, sign_in_by_form }
import ./testing/preview_page { buy, drop, previewing }
import ./testing/showroom { Showroom, open_priced_showroom }

const takes_trousers = "This has changed while you were looking. It now also takes Trousers. The sales lost went from €118,600 to €133,600."

const is_another_chain =
  "This has changed while you were looking. It isn't the chain that was previewed here before."

fn warning(tab: BrowserTab) -> Text { tab.texts(css(".change p")).join(" ") }

fn expect_refusal(room: Showroom, tab: BrowserTab) {
  drop(tab)
  expect room.dropped() == [] and room.approved() == []
  expect tab.has_text(css("#cut"), "Nothing was cut")
}

test "after Back, a changed cut is pointed out and refused once, and keeps its note"
    with scenarios, test_tabs {
  play(() => {
    room = open_priced_showroom()
    tab = previewing(room, "Jacket")
    tab.type("Note for the team", "Five styles, agreed")
    tab.click("Fabrics")
    is_changed = each(true, false)
    room.set_quantity(room.ann, "Trousers", 200, if is_changed { 100 } else { 210 })

    // For five minutes, Back first draws the chain that was left.
    wait(each(0s, 10m))
    tab.back()
    expect warning(tab) == if is_changed { takes_trousers } else { "" }
    if is_changed { expect_refusal(room, tab) }
    drop(tab)
    expect room.dropped() == [if is_changed { (6, 133_600) } else { (5, 118_600) }]
    expect room.ann.send(Server.cuts.history())[0].note == "Five styles, agreed"
  })
}

test "after Back, surplus whose cost has changed isn't approved at the first press"
    with scenarios, test_tabs {
  play(() => {
    room = open_priced_showroom()
    tab = previewing(room, "Jacket")
    buy(tab, "Tweed")
    tab.click("Decisions")
    room.set_price("Tweed", 80)
    tab.back()
    expect warning(tab).ends_with("The cost of its surplus went from €7,000 to €14,000.")
    expect_refusal(room, tab)
    drop(tab)
    expect room.approved() == ["Tweed 175.00 for 14000.00"]
  })
}

test "a warning that was left is there after Back, and one press is refused"
    with scenarios, test_tabs {
  play(() => {
    room = open_priced_showroom()
    tab = previewing(room, "Jacket")
    room.set_quantity(room.ann, "Trousers", 200, 100)
    wait(15s)
    expect warning(tab) == takes_trousers
    if each(false, true) { tab.click("Got it") }
    tab.click("Fabrics")
    tab.back()
    expect warning(tab) == takes_trousers
    expect_refusal(room, tab)
    drop(tab)
    expect room.dropped() == [(6, 133_600)]
  })
}

fn glance_at_vest(tab: BrowserTab) {
  tab.click(css("a.style", showing: "Vest"))
  tab.back()
}

type Absence = reloads | loses_session | signs_out | has_no_storage | sees_many_others

test "whatever happens while the director is away, Back refuses one press just if it has changed"
    with scenarios, test_tabs {
  set_time_limit(3m)
  play(() => {
    room = open_priced_showroom()
    tab = room.director.open_tab("/")
    (absence, is_changed) = (each(Absence.all), each(false, true))
    tab.set_storage_full(absence is :has_no_storage)
    tab.click(css("a.style", showing: "Jacket"))
    tab.click("Collection")
    if is_changed { room.set_quantity(room.ann, "Trousers", 200, 100) }
    match absence {
      :reloads => tab.reload()
      :loses_session => end_session(room.director, tab)
      :signs_out => tab.click("Sign out")
      :has_no_storage => glance_at_vest(tab)
      :sees_many_others => for _ in 0..20 { glance_at_vest(tab) }
    }

    if absence is :sees_many_others { wait(10m) }  // Or Back would draw the old chain in full.
    if absence is :loses_session | :signs_out { sign_in_by_form(tab, "director", "a-password") }
    tab.back()
    expect warning(tab) == match absence {
      _ if not is_changed => ""
      :signs_out | :sees_many_others => is_another_chain
      else => takes_trousers
    }

    if is_changed { expect_refusal(room, tab) }
    drop(tab)
    expect room.dropped() == [if is_changed { (6, 133_600) } else { (5, 118_600) }]
  })
}

test "a sign-out leaves nothing of a preview in the tab but hashes" with scenarios, test_tabs {
  play(() => {
    room = open_priced_showroom()
    tab = previewing(room, "Jacket")
    room.set_quantity(room.ann, "Trousers", 200, 100)
    wait(15s)
    tab.click("Sign out")
    stored = [TabStorageArea.tab, :session, :device, :local]
      .flat_map(area => tab.stored_keys(area).filter_map(key => tab.stored(area, key)))
      .join(" ")
    expect stored.contains("hash")
      and not stored.contains("Skirt")
      and not stored.contains("118600")
  })
}

test "if Back has drawn the old chain and the new one is slow to come, just one press is refused"
    with scenarios, test_tabs {
  play(() => {
    room = open_priced_showroom()
    tab = previewing(room, "Jacket")
    tab.type("Note for the team", "Five styles, agreed")
    tab.click("Fabrics")
    room.set_quantity(room.ann, "Trousers", 200, 100)
    wait(15s)
    tab.set_network(:late_reply(20s), only: "/_calls/what_if/preview")
    tab.back()
    expect tab.is_visible("Cut, and drop 5 styles")
    is_hasty = each(false, true)
    if is_hasty { drop(tab) }
    wait(30s)
    expect warning(tab) == takes_trousers and room.dropped() == []
    if is_hasty {
      expect tab.screen().contains("Nothing was cut")
    } else {
      expect tab.value("Note for the team") == "Five styles, agreed"
      expect_refusal(room, tab)
    }

    drop(tab)
    expect room.dropped() == [(6, 133_600)]
  })
}

test "a change isn't missed if it comes while the director is on the way to another screen"
    with scenarios, test_tabs {
  play(() => {
    room = open_priced_showroom()
    tab = previewing(room, "Jacket")
    tab.click("Fabrics")
    room.set_quantity(room.ann, "Trousers", 200, 100)
    wait(15s)
    tab.set_network(:late_reply(2s), only: "/_calls/what_if/preview")
    tab.back()
    tab.set_network(:late_reply(20s), only: "/_calls/orders/by_mill")
    tab.click("Orders")
    wait(5s)
    tab.back()
    wait(30s)
    expect warning(tab) == takes_trousers
    expect_refusal(room, tab)
  })
}

test "a chain that changes back still has a warning" with scenarios, test_tabs {
  play(() => {
    room = open_priced_showroom()
    tab = previewing(room, "Jacket")
    for (was, now) in [(200, 100), (100, 200)] {
      room.set_quantity(room.ann, "Trousers", was, now)
      wait(15s)
    }

    expect warning(tab) == "This has changed while you were looking. It has since changed back."
  })
}

test "Back may first draw a later preview's chain, and doesn't replace that unannounced"
    with scenarios, test_tabs {
  play(() => {
    room = open_priced_showroom()
    tab = previewing(room, "Jacket")
    tab.click("Collection")
    room.set_quantity(room.ann, "Trousers", 200, 100)
    wait(15s)
    tab.click(css("a.style", showing: "Jacket"))
    expect warning(tab) == ""
    tab.back()
    room.set_quantity(room.ann, "Trousers", 100, 200)
    tab.set_network(:late_reply(2s), only: "/_calls/what_if/preview")
    tab.back()
    expect tab.is_visible("Cut, and drop 6 styles") and warning(tab) == takes_trousers
    wait(15s)
    expect tab.is_visible("Cut, and drop 5 styles") and warning(tab).ends_with("changed back.")
    expect_refusal(room, tab)
  })
}

test "Back goes on with a preview even if the page has to be loaded again"
    with scenarios, test_tabs {
  play(() => {
    room = open_priced_showroom()
    tab = previewing(room, "Jacket")
    tab.visit("/fabrics")
    room.set_quantity(room.ann, "Trousers", 200, 100)
    tab.back()
    expect warning(tab) == takes_trousers
    expect_refusal(room, tab)
    drop(tab)
    expect room.dropped() == [(6, 133_600)]
  })
}

// ## Any way through the tab's history

type Move =
  | link_to_preview
  | link_away
  | load_away
  | back
  | forward
  | reload
  | got_it
  | press
  | stay

// Ann may lower Trousers, or put them back, before the director moves.
data Step { is_edited: Bool, move: Move }

// What the director is owed at one place in the history.
data Visit { saw_lowered: Bool, is_refusal_due: Bool = false, is_warned: Bool = false }

// `history` has none for a screen that isn't the preview.
data Journey { history: List<Visit?>, at: Size = 0, is_lowered: Bool = false }

fn Journey.open(edit self, visit: Visit?) {
  @history.truncate(@at + 1)
  @history.push(visit)
  @at += 1
}

fn Journey.see(edit self, is_lowered: Bool) {
  if @history[@at] is some(visit) and visit.saw_lowered != is_lowered {
    @history[@at] = Visit { saw_lowered: is_lowered, is_refusal_due: true, is_warned: true }
  }
}

// Until the server answers, the page may draw the last chain that it had at that address, even
// from another place in the history. That one has then been seen too.
fn Journey.return_to(edit self, at: Size, tab: BrowserTab) {
  tab.set_network(:late_reply(2s), only: "/_calls/what_if/preview", optional: true)
  if at < @at { tab.back() } else { tab.forward() }
  @at = at
  if edit @history[at] is some(visit) and visit.is_refusal_due { visit.is_warned = true }
  for button in tab.texts(css("#cut button")) { @see(button == "Cut, and drop 6 styles") }
  wait(3s)
  tab.set_network(:ok)
  @see(@is_lowered)
}

fn Journey.make(edit self, move: Move, room: Showroom, tab: BrowserTab) {
  (here, fresh) = (copy @history[@at], Visit { saw_lowered: @is_lowered })
  match move {
    :link_to_preview | :link_away => {
      if here is not none {
        tab.click("Collection")
        @open(none)
      }

      if move is :link_to_preview {
        tab.click(css("a.style", showing: "Jacket"))
        @open(fresh)
      }
    }
    :load_away if here is not none => {
      tab.visit("/")
      @open(none)
    }
    :back if @at > 0 => @return_to(@at - 1, tab)
    :forward if @at + 1 < @history.size => @return_to(@at + 1, tab)
    :reload => {
      tab.reload()
      if here is not none { @history[@at] = fresh }
    }
    :got_it if here is some(visit) and visit.is_warned => {
      tab.click("Got it")
      @history[@at] = Visit { ..visit, is_warned: false }
    }
    :press if here is some(visit) and visit.is_refusal_due => {
      expect_refusal(room, tab)
      @history[@at] = Visit { ..visit, is_refusal_due: false }
    }
    else => {}
  }
}

test "wherever the director goes, each preview warns of its changes and refuses one press for them" (
  steps: [Step; 12],
) with scenarios, test_tabs {
  set_time_limit(3m)
  play(() => {
    room = open_priced_showroom()
    tab = previewing(room, "Jacket")
    var journey = Journey { history: [some(Visit { saw_lowered: false })] }
    for step in steps {
      if step.is_edited {
        (was, now) = if journey.is_lowered { (100, 200) } else { (200, 100) }
        room.set_quantity(room.ann, "Trousers", was, now)
        journey.is_lowered = not journey.is_lowered
        wait(15s)
        journey.see(journey.is_lowered)
      }

      journey.make(step.move, room, tab)
      expect tab.is_visible("Got it") == (journey.history[journey.at]?.is_warned == true)
    }

    while journey.at > 0 { journey.make(:back, room, tab) }
    journey.make(:press, room, tab)
    drop(tab)
    expect room.dropped() == [if journey.is_lowered { (6, 133_600) } else { (5, 118_600) }]
  })
}
