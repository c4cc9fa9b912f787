// Offers for fabrics that only keep a style together, through the page.
import test_tabs { BrowserTab, css }
import server/scenarios
import ./deciding { drop, previewing }
import ./main { play }
import ./offers { buy }
import ./testing/showroom { Showroom, open_priced_showroom }

// Adds Wool and Velvet, with minimums of 200 m at €10 a meter. Wool has 20 caps and the suit's
// tops, and Velvet has 20 bags and 190 bottoms. Each piece takes 1 m, and the suit's two need each
// other.
fn open_with_suit(cap_needs: Str, bag_needs: Str, tops: Int) -> Showroom {
  var room = open_priced_showroom()
  for fabric in ["Wool", "Velvet"] { room.add_fabric(fabric, 200, price: 10) }
  room.add_style("Tailoring", room.details("Cap", "Wool", 20, 1, 10, needs: cap_needs))
  room.add_style("Tailoring", room.details("Bag", "Velvet", 20, 1, 10, needs: bag_needs))
  room.add_style("Tailoring", room.details("Suit top", "Wool", tops, 1, 500))
  room.add_style("Tailoring", room.details("Suit bottom", "Velvet", 190, 1, 300, needs: "Suit top"))
  room.edit_style(room.ann, "Suit top", it => { it.partner_id = room.id("Suit bottom") })
  room
}

fn open_with_cape() -> Showroom {
  var room = open_with_suit("Jacket", "Jacket", 40)
  room.add_style("Tailoring", room.details("Cape", "Wool", 150, 1, 100, needs: "Skirt"))
  room
}

// A fabric's offer without its title and its button, or "" if it has none.
fn offer(tab: BrowserTab, fabric: Str) -> Text {
  rows = tab.texts(css(".rescues li"))
  rows
    .filter_map(
      row => row.strip_prefix("Save {fabric} ")
        .map(rest => rest.replace(" Buy up to the minimum", ""))
    )
    .join("")
}

fn losses(tab: BrowserTab) -> Text { tab.texts(css(".stats dd:first-of-type"))[..2].join(", ") }

test "a joint offer names the fabric that it needs, and is true with just that one"
    with scenarios, test_tabs {
  play(() => {
    room = open_with_cape()
    tab = previewing(room, "Jacket")
    expect losses(tab) == "10, €211,000"
    expect offer(tab, "Wool")
      == "Ask Biella to accept 40 m, or sell 160 more of Suit top, which is now at 40 pieces. Or buy 160 m for €1,600, at €10 a meter. Keeps 2 styles and €77,000, but only if Velvet is saved too"
    expect offer(tab, "Velvet")
      == "Ask Biella to accept 190 m, or sell 10 more of Suit bottom, which is now at 190 pieces. Or buy 10 m for €100, at €10 a meter. Keeps 2 styles and €77,000, but only if Wool is saved too"

    buy(tab, "Wool")
    buy(tab, "Velvet")
    drop(tab)
    expect room.approved() == ["Velvet 10.00 for 100.00", "Wool 160.00 for 1600.00"]
    expect room.dropped() == [(8, 134_000)]
  })
}

test "a joint offer counts from the preview as it stands, and names no fabric that's been chosen"
    with scenarios, test_tabs {
  play(() => {
    tab = previewing(open_with_cape(), "Jacket")
    buy(tab, "Tweed")
    expect offer(tab, "Wool").ends_with("50 m for €500, at €10 a meter. Keeps 1 style and €15,000")
    expect offer(tab, "Velvet").ends_with(
      "10 m for €100, at €10 a meter. Keeps 3 styles and €92,000, but only if Wool is saved too"
    )
  })
}

fn keeping_the_suit(other: Str) -> Text {
  "10 m for €100, at €10 a meter. Keeps 2 styles and €152,000, but only if {other} is saved too"
}

fn buy_both_in_either_order(room: Showroom, tab: BrowserTab) {
  (first, second) = each(("Wool", "Velvet"), ("Velvet", "Wool"))
  buy(tab, first)
  expect tab.texts(css(".choices li"))
    == ["{first} buys nothing As things are, choosing it keeps no style. Take back"]
  expect offer(tab, second).ends_with("10 m for €100, at €10 a meter. Keeps 2 styles and €152,000")
  buy(tab, second)
  expect tab.has_text(css(".purchases"), "That's €200 in all.")
  drop(tab)
  expect room.approved() == ["Velvet 10.00 for 100.00", "Wool 10.00 for 100.00"]
  expect room.dropped() == [(7, 119_000)]
}

test "two fabrics that help together are offered, though the chain reaches them through a third"
    with scenarios, test_tabs {
  play(() => {
    room = open_with_suit("Skirt", "Skirt", 190)
    tab = previewing(room, "Jacket")
    expect losses(tab) == "9, €271,000"
    expect offer(tab, "Wool").ends_with(keeping_the_suit("Velvet"))
    expect offer(tab, "Velvet").ends_with(keeping_the_suit("Wool"))
    expect offer(tab, "Tweed")
      .ends_with("175 m for €7,000, at €40 a meter. Keeps 8 styles and €221,000")

    buy(tab, "Tweed")
    expect offer(tab, "Wool") == "" and offer(tab, "Velvet") == ""
    tab.click("Take back Tweed")
    buy_both_in_either_order(room, tab)
  })
}

test "a fabric that helps is offered, though no round lists it as short" with scenarios, test_tabs {
  play(() => {
    room = open_with_suit("Jacket", "Blouse", 190)
    tab = previewing(room, "Jacket")
    expect losses(tab) == "9, €271,000"
    expect not room.preview("Jacket").lists_as_short(room.id("Velvet"))
    expect offer(tab, "Velvet").ends_with(keeping_the_suit("Wool"))
    expect offer(tab, "Wool").ends_with(keeping_the_suit("Velvet"))
    buy_both_in_either_order(room, tab)
  })
}

test "an offer names each of the fabrics that it needs, even one with no price"
    with scenarios, test_tabs {
  play(() => {
    var room = open_with_suit("Jacket", "Jacket", 190)
    room.add_fabric("Lace", 200)
    room.add_style("Tailoring", room.details("Cuff", "Lace", 20, 1, 10, needs: "Jacket"))
    room.add_style("Tailoring", room.details("Collar", "Lace", 190, 1, 10, needs: "Suit top"))
    tab = previewing(room, "Jacket")
    expect offer(tab, "Wool").ends_with(keeping_the_suit("Velvet"))
    expect offer(tab, "Lace").ends_with(
      "Keeps 3 styles and €153,900, but only if Wool and Velvet are saved too Set a price"
    )

    room.set_price("Velvet", none)
    tab.reload()
    expect offer(tab, "Wool").ends_with(keeping_the_suit("Velvet"))
    expect offer(tab, "Velvet").contains("a director has to give it a price")
  })
}
