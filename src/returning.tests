// Leaving a preview, and coming back to it with the browser's Back or Forward.
import test_tabs { BrowserTab, css, wait }
import server/scenarios
import ./buying { approved }
import ./cuts
import ./deciding { drop, dropped, previewing }
import ./main { play }
import ./offers { buy }
import ./showroom { Showroom, open_priced_showroom }

const takes_trousers = "This has changed while you were looking. It now also takes Trousers. The sales lost went from €118,600 to €133,600."

fn warning(tab: BrowserTab) -> Text { tab.texts(css(".change p")).join(" ") }

fn expect_refusal(room: Showroom, tab: BrowserTab) {
  drop(tab)
  expect dropped(room) == [] and approved(room) == []
  expect tab.has_text(css("#cut"), "Nothing was cut")
}

test "after Back, a changed cut is pointed out and refused once, and keeps its note"
    with scenarios, test_tabs {
  play(() => {
    room = open_priced_showroom()
    tab = previewing(room, "Jacket")
    tab.type("Note for the team", "Five styles, agreed")
    tab.click("Fabrics")
    is_changed = each(true, false)
    room.set_quantity(room.ann, "Trousers", 200, if is_changed { 100 } else { 210 })

    // For five minutes, Back first draws the chain that was left.
    wait(each(0s, 10m))
    tab.back()
    expect warning(tab) == if is_changed { takes_trousers } else { "" }
    if is_changed { expect_refusal(room, tab) }
    drop(tab)
    expect dropped(room) == [if is_changed { (6, 133_600) } else { (5, 118_600) }]
    expect room.ann.send(Server.cuts.history())[0].note == "Five styles, agreed"
  })
}

test "after Back, surplus whose cost has changed isn't approved at the first press"
    with scenarios, test_tabs {
  play(() => {
    room = open_priced_showroom()
    tab = previewing(room, "Jacket")
    buy(tab, "Tweed")
    tab.click("Decisions")
    room.set_price("Tweed", 80)
    tab.back()
    expect warning(tab).ends_with("The cost of its surplus went from €7,000 to €14,000.")
    expect_refusal(room, tab)
    drop(tab)
    expect approved(room) == ["Tweed 175.00 for 14000.00"]
  })
}

test "a warning that was left is there after Back, and one press is refused"
    with scenarios, test_tabs {
  play(() => {
    room = open_priced_showroom()
    tab = previewing(room, "Jacket")
    room.set_quantity(room.ann, "Trousers", 200, 100)
    wait(15s)
    expect warning(tab) == takes_trousers
    if each(false, true) { tab.click("Got it") }
    tab.click("Fabrics")
    tab.back()
    expect warning(tab) == takes_trousers
    expect_refusal(room, tab)
    drop(tab)
    expect dropped(room) == [(6, 133_600)]
  })
}
