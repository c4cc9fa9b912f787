// Leaving a preview, and coming back to it with the browser's Back or Forward.
import test_tabs { BrowserTab, css, wait }
import server/scenarios
import ./buying { approved }
import ./cuts
import ./deciding { drop, dropped, previewing }
import ./main { play }
import ./offers { buy }
import ./showroom { Showroom, open_priced_showroom }

const takes_trousers = "This has changed while you were looking. It now also takes Trousers. The sales lost went from €118,600 to €133,600."

fn warning(tab: BrowserTab) -> Text { tab.texts(css(".change p")).join(" ") }

fn expect_refusal(room: Showroom, tab: BrowserTab) {
  drop(tab)
  expect dropped(room) == [] and approved(room) == []
  expect tab.has_text(css("#cut"), "Nothing was cut")
}

test "after Back, a changed cut is pointed out and refused once, and keeps its note"
    with scenarios, test_tabs {
  play(() => {
    room = open_priced_showroom()
    tab = previewing(room, "Jacket")
    tab.type("Note for the team", "Five styles, agreed")
    tab.click("Fabrics")
    is_changed = each(true, false)
    room.set_quantity(room.ann, "Trousers", 200, if is_changed { 100 } else { 210 })

    // For five minutes, Back first draws the chain that was left.
    wait(each(0s, 10m))
    tab.back()
    expect warning(tab) == if is_changed { takes_trousers } else { "" }
    if is_changed { expect_refusal(room, tab) }
    drop(tab)
    expect dropped(room) == [if is_changed { (6, 133_600) } else { (5, 118_600) }]
    expect room.ann.send(Server.cuts.history())[0].note == "Five styles, agreed"
  })
}

test "after Back, surplus whose cost has changed isn't approved at the first press"
    with scenarios, test_tabs {
  play(() => {
    room = open_priced_showroom()
    tab = previewing(room, "Jacket")
    buy(tab, "Tweed")
    tab.click("Decisions")
    room.set_price("Tweed", 80)
    tab.back()
    expect warning(tab).ends_with("The cost of its surplus went from €7,000 to €14,000.")
    expect_refusal(room, tab)
    drop(tab)
    expect approved(room) == ["Tweed 175.00 for 14000.00"]
  })
}

test "a warning that was left is there after Back, and one press is refused"
    with scenarios, test_tabs {
  play(() => {
    room = open_priced_showroom()
    tab = previewing(room, "Jacket")
    room.set_quantity(room.ann, "Trousers", 200, 100)
    wait(15s)
    expect warning(tab) == takes_trousers
    if each(false, true) { tab.click("Got it") }
    tab.click("Fabrics")
    tab.back()
    expect warning(tab) == takes_trousers
    expect_refusal(room, tab)
    drop(tab)
    expect dropped(room) == [(6, 133_600)]
  })
}

// ## Any way through the tab's history

type Move = link_to_preview | link_away | back | forward | reload | got_it | press | stay

// Ann may lower Trousers, or put them back, before the director moves.
data Step { is_edited: Bool, move: Move }

// What the director is owed at one place in the history.
data Visit { saw_lowered: Bool, is_refusal_due: Bool = false, is_warned: Bool = false }

// `history` has none for a screen that isn't the preview.
data Journey { history: List<Visit?>, at: Size = 0, is_lowered: Bool = false }

fn Journey.open(edit self, visit: Visit?) {
  @history.truncate(@at + 1)
  @history.push(visit)
  @at += 1
}

fn Journey.look(edit self) {
  if @history[@at] is some(visit) and visit.saw_lowered != @is_lowered {
    @history[@at] = Visit { saw_lowered: @is_lowered, is_refusal_due: true, is_warned: true }
  }
}

fn Journey.return_to(edit self, at: Size) {
  @at = at
  if edit @history[at] is some(visit) and visit.is_refusal_due { visit.is_warned = true }
  @look()
}

fn Journey.make(edit self, move: Move, room: Showroom, tab: BrowserTab) {
  (here, fresh) = (copy @history[@at], Visit { saw_lowered: @is_lowered })
  match move {
    :link_to_preview | :link_away => {
      if here is not none {
        tab.click("Collection")
        @open(none)
      }

      if move is :link_to_preview {
        tab.click(css("a.style", showing: "Jacket"))
        @open(fresh)
      }
    }
    :back if @at > 0 => {
      tab.back()
      @return_to(@at - 1)
    }
    :forward if @at + 1 < @history.size => {
      tab.forward()
      @return_to(@at + 1)
    }
    :reload => {
      tab.reload()
      if here is not none { @history[@at] = fresh }
    }
    :got_it if here is some(visit) and visit.is_warned => {
      tab.click("Got it")
      @history[@at] = Visit { ..visit, is_warned: false }
    }
    :press if here is some(visit) and visit.is_refusal_due => {
      expect_refusal(room, tab)
      @history[@at] = Visit { ..visit, is_refusal_due: false }
    }
    else => {}
  }
}

test "wherever the director goes, each preview warns of its changes and refuses one press for them" (
  steps: [Step; 12],
) with scenarios, test_tabs {
  set_time_limit(3m)
  play(() => {
    room = open_priced_showroom()
    tab = previewing(room, "Jacket")
    var journey = Journey { history: [some(Visit { saw_lowered: false })] }
    for step in steps {
      if step.is_edited {
        (was, now) = if journey.is_lowered { (100, 200) } else { (200, 100) }
        room.set_quantity(room.ann, "Trousers", was, now)
        journey.is_lowered = not journey.is_lowered
        wait(15s)
        journey.look()
      }

      journey.make(step.move, room, tab)
      expect tab.is_visible("Got it") == (journey.history[journey.at]?.is_warned == true)
    }

    while journey.at > 0 { journey.make(:back, room, tab) }
    journey.make(:press, room, tab)
    drop(tab)
    expect dropped(room) == [if journey.is_lowered { (6, 133_600) } else { (5, 118_600) }]
  })
}
