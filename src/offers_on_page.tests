// What a preview offers, as the page shows it. offers.tests compares the offers with a model, and
// buying_on_page.tests has what becomes of those that are chosen.
import test_tabs { BrowserTab, css }
import server/scenarios
import ./main { play }
import ./testing/preview_page { buy, choices, drop, falling, offers, previewing, rounds }
import ./testing/showroom { Showroom, open_priced_showroom }

test "the offer is what the fabric lacks once the whole chain has run" with scenarios, test_tabs {
  play(() => {
    var room = open_priced_showroom()
    room.add_style("Soft", room.details("Scarf", "Tweed", 40, 0.5, 50, needs: "Jacket"))
    tab = previewing(room, "Jacket")
    expect rounds(tab)[1].starts_with("Round 1 Tweed is 155 m short")
    expect offers(tab).values()[0].starts_with("175 m for €7,000")
    buy(tab, "Tweed")
    expect falling(tab) == "Jacket, Scarf"
    expect tab.texts(css(".stats > div"))[1] == "Sales lost €52,000 of €150,600 expected"
  })
}

test "an offer with no price asks for one, which a director can set there"
    with scenarios, test_tabs {
  play(() => {
    room = open_priced_showroom()
    ann = room.ann.open_tab(
      "/what-if/{room.id("Trousers")},buy-{room.id("Flannel")}",
      browser: "ann",
    )
    expect falling(ann) == "Trousers, Vest" and ann.count(css(".offers button")) == 0
    expect offers(ann).values()
      == ["the 200 m that it lacks, a director has to give it a price. Keeps 1 style and €5,000"]

    tab = previewing(room, "Trousers")
    tab.click("Set a price for Flannel")
    tab.type("Price per meter (€)", "18,30")
    tab.click("Save")
    buy(tab, "Flannel")
    drop(tab)
    expect room.approved() == ["Flannel 200.00 for 3660.00"]
  })
}

test "a fabric whose styles would fall anyway isn't offered" with scenarios, test_tabs {
  play(() => {
    room = open_priced_showroom()
    tab = room.director.open_tab("/what-if/{room.id("Skirt")},{room.id("Dress")}")
    expect tab.texts(css(".threads .fabric text")).has("Silk")
    expect offers(tab).values()
      == ["200 m for €8,000, at €40 a meter. Keeps 1 style and €50,000 Buy up to the minimum"]
  })
}

// ## Joint offers, for fabrics that only keep a style together

test "two fabrics that only keep a style together are both offered" with scenarios, test_tabs {
  play(() => {
    room = open_priced_showroom()
    room.edit_style(room.ann, "Skirt", it => { it.partner_id = room.id("Blouse") })
    tab = room.director.open_tab("/what-if/{room.id("Jacket")},{room.id("Dress")}")
    kept = "Keeps 2 styles and €39,600"
    expect offers(tab).values() == [
      "175 m for €7,000, at €40 a meter. {kept}, but only if Silk is saved too Buy up to the minimum",
      "130 m for €4,225, at €32.50 a meter. {kept}, but only if Tweed is saved too Buy up to the minimum",
    ]

    buy(tab, "Tweed")
    expect choices(tab)[0].starts_with("Tweed buys nothing")
    expect offers(tab).values()[1]
      == "130 m for €4,225, at €32.50 a meter. {kept} Buy up to the minimum"
    buy(tab, "Silk")
    drop(tab)
    expect room.approved() == ["Silk 130.00 for 4225.00", "Tweed 175.00 for 7000.00"]
    expect room.styles_that_are(:in_plan) == "Skirt, Trousers, Blouse"
  })
}

// Each of these fabrics has a minimum of 200 m, at €10 a meter.
fn open_with_fabrics(names: [Str]) -> Showroom {
  var room = open_priced_showroom()
  for name in names { room.add_fabric(name, 200, price: 10) }
  room
}

// Adds 20 pieces at €10, of 1 m each.
fn add_accessory(edit room: Showroom, name: Str, fabric: Str, needs: Str) {
  room.add_style("Tailoring", room.details(name, fabric, 20, 1, 10, needs: some(needs)))
}

// Adds a top in Wool at €500, and 190 bottoms at €300. Each takes 1 m, and needs the other.
fn add_suit(edit room: Showroom, name: Str, tops: Int, bottoms_in: Str) {
  (top, bottom) = ("{name} top", "{name} bottom")
  room.add_style("Tailoring", room.details(top, "Wool", tops, 1, 500))
  room.add_style("Tailoring", room.details(bottom, bottoms_in, 190, 1, 300, needs: top))
  room.edit_style(room.ann, top, it => { it.partner_id = room.id(bottom) })
}

fn open_with_suit(cap_needs: Str, bag_needs: Str, tops: Int) -> Showroom {
  var room = open_with_fabrics(["Wool", "Velvet"])
  add_accessory(edit room, "Cap", "Wool", cap_needs)
  add_accessory(edit room, "Bag", "Velvet", bag_needs)
  add_suit(edit room, "Suit", tops, "Velvet")
  room
}

fn open_with_cape() -> Showroom {
  var room = open_with_suit("Jacket", "Jacket", 40)
  room.add_style("Tailoring", room.details("Cape", "Wool", 150, 1, 100, needs: "Skirt"))
  room
}

fn losses(tab: BrowserTab) -> Text { tab.texts(css(".stats dd:first-of-type"))[..2].join(", ") }

test "a joint offer names the fabric that it needs, and is true with just that one"
    with scenarios, test_tabs {
  play(() => {
    room = open_with_cape()
    tab = previewing(room, "Jacket")
    expect losses(tab) == "10, €211,000"
    expect tab.texts(css(".offers li", showing: "Save Wool")) == [
      "Save Wool Ask Biella to accept 40 m, or sell 160 more of Suit top, which is now at 40 pieces. Or buy 160 m for €1,600, at €10 a meter. Keeps 2 styles and €77,000, but only if Velvet is saved too Buy up to the minimum",
    ]
    expect tab.texts(css(".offers li", showing: "Save Velvet")) == [
      "Save Velvet Ask Biella to accept 190 m, or sell 10 more of Suit bottom, which is now at 190 pieces. Or buy 10 m for €100, at €10 a meter. Keeps 2 styles and €77,000, but only if Wool is saved too Buy up to the minimum",
    ]

    buy(tab, "Wool")
    buy(tab, "Velvet")
    drop(tab)
    expect room.approved() == ["Velvet 10.00 for 100.00", "Wool 160.00 for 1600.00"]
    expect room.dropped() == [(8, 134_000)]
  })
}

test "a joint offer counts from the preview as it stands, and names no fabric that's been chosen"
    with scenarios, test_tabs {
  play(() => {
    tab = previewing(open_with_cape(), "Jacket")
    buy(tab, "Tweed")
    expect offers(tab)["Wool"]
      == "50 m for €500, at €10 a meter. Keeps 1 style and €15,000 Buy up to the minimum"
    expect offers(tab)["Velvet"]
      == "10 m for €100, at €10 a meter. Keeps 3 styles and €92,000, but only if Wool is saved too Buy up to the minimum"
  })
}

fn keeping_the_suit(other: Str) -> Text {
  "10 m for €100, at €10 a meter. Keeps 2 styles and €152,000, but only if {other} is saved too Buy up to the minimum"
}

fn buy_both_in_either_order(room: Showroom, tab: BrowserTab) {
  (first, second) = each(("Wool", "Velvet"), ("Velvet", "Wool"))
  buy(tab, first)
  expect choices(tab)
    == ["{first} buys nothing As things are, choosing it keeps no style. Take back"]
  expect offers(tab)[second]
    == "10 m for €100, at €10 a meter. Keeps 2 styles and €152,000 Buy up to the minimum"
  buy(tab, second)
  expect tab.has_text(css(".purchases"), "That's €200 in all.")
  drop(tab)
  expect room.approved() == ["Velvet 10.00 for 100.00", "Wool 10.00 for 100.00"]
  expect room.dropped() == [(7, 119_000)]
}

test "two fabrics that help together are offered, though the chain reaches them through a third"
    with scenarios, test_tabs {
  play(() => {
    room = open_with_suit("Skirt", "Skirt", 190)
    tab = previewing(room, "Jacket")
    expect losses(tab) == "9, €271,000"
    expect offers(tab)["Wool"] == keeping_the_suit("Velvet")
    expect offers(tab)["Velvet"] == keeping_the_suit("Wool")
    expect offers(tab)["Tweed"]
      == "175 m for €7,000, at €40 a meter. Keeps 8 styles and €221,000 Buy up to the minimum"

    buy(tab, "Tweed")
    expect not offers(tab).has("Wool") and not offers(tab).has("Velvet")
    tab.click("Take back Tweed")
    buy_both_in_either_order(room, tab)
  })
}

test "a fabric that helps is offered, though no round lists it as short" with scenarios, test_tabs {
  play(() => {
    room = open_with_suit("Jacket", "Blouse", 190)
    tab = previewing(room, "Jacket")
    expect losses(tab) == "9, €271,000"
    expect not room.preview("Jacket").lists_as_short(room.id("Velvet"))
    expect offers(tab)["Velvet"] == keeping_the_suit("Wool")
    expect offers(tab)["Wool"] == keeping_the_suit("Velvet")
    buy_both_in_either_order(room, tab)
  })
}

test "an offer names each of the fabrics that it needs, even one with no price"
    with scenarios, test_tabs {
  play(() => {
    var room = open_with_suit("Jacket", "Jacket", 190)
    room.add_fabric("Lace", 200)
    add_accessory(edit room, "Cuff", "Lace", "Jacket")
    room.add_style("Tailoring", room.details("Collar", "Lace", 190, 1, 10, needs: "Suit top"))
    tab = previewing(room, "Jacket")
    expect offers(tab)["Wool"] == keeping_the_suit("Velvet")
    expect offers(tab)["Lace"].ends_with(
      "Keeps 3 styles and €153,900, but only if Wool and Velvet are saved too Set a price"
    )

    room.set_price("Velvet", none)
    tab.reload()
    expect offers(tab)["Wool"] == keeping_the_suit("Velvet")
    expect offers(tab)["Velvet"].contains("a director has to give it a price")
  })
}

test "of two groups that keep as much, an offer names the one that keeps the fabric's older style"
    with scenarios, test_tabs {
  play(() => {
    fabrics: [Str] = ["Wool", "Velvet", "Lace"]
    var room = open_with_fabrics(fabrics)
    for fabric in fabrics { add_accessory(edit room, "{fabric} cap", fabric, "Jacket") }
    (older, newer) = each(("Velvet", "Lace"), ("Lace", "Velvet"))
    for fabric in [older, newer] { add_suit(edit room, "{fabric} suit", 95, fabric) }
    expect offers(previewing(room, "Jacket"))["Wool"]
      == "105 m for €1,050, at €10 a meter. Keeps 2 styles and €104,500, but only if {older} is saved too Buy up to the minimum"
  })
}

test "offers are in the order of the chain, and then come the fabrics that it doesn't list"
    with scenarios, test_tabs {
  play(() => {
    var room = open_with_fabrics(["Velvet", "Wool"])
    add_accessory(edit room, "Cap", "Wool", "Jacket")
    add_accessory(edit room, "Bag", "Velvet", "Blouse")
    add_suit(edit room, "Suit", 190, "Velvet")
    expect offers(previewing(room, "Jacket")).keys() == ["Tweed", "Wool", "Silk", "Velvet"]
  })
}
