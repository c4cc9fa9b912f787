import csv
import test_tabs { BrowserTab, css, wait }
import server/scenarios
import ./cuts
import ./main { play }
import ./testing/accounts { joined }
import ./testing/model {
  Dropped, Grants, Several, Sketch, model_short_by, model_length, model_surplus, sketched_plan,
}
import ./testing/showroom { Showroom, open_priced_showroom }

test "each fabric that's needed is either short or ordered, as the model says" (
  sketches: List<Sketch>,
  minimums: [Several; 4],
  dropped: Dropped,
  grants: Grants,
) {
  plan = sketched_plan(sketches, minimums, dropped, grants)
  book = order_book(plan)
  var cents = 0
  for id, fabric in plan.fabrics {
    orders = book.mills.flat_map(mill => mill.orders).filter(order => order.id == id)
    short = book.mills.flat_map(mill => mill.short).filter(it => it.id == id).map(it => it.short_by)
    (planned, short_by) = (model_length(plan, id, []), model_short_by(plan, id, []))
    if not plan.styles.any((_, style) => style.fall is none and style.details.fabric_id == id) {
      expect orders == [] and short == []
    } else if short_by > 0 {
      expect orders == [] and short == [short_by]
    } else {
      length = max(planned.units, fabric.minimum * 100)
      expect orders.map(order => order.length.units) == [length] and short == []
      expect orders[0].surplus <= model_surplus(plan, id)
      cents += (length * (fabric.price?.units else 0) + 50) / 100
    }
  }

  expect book.total.cost.units == cents
}

fn rows(tab: BrowserTab) -> List<Text> { tab.texts(css("tbody tr")) }

// The jacket has been cut, with 175 m of Tweed.
fn after_the_cut() -> Showroom {
  room = open_priced_showroom()
  _ = room.cut("Jacket", buying: ["Tweed"])
  room
}

const rows_after_the_cut: List<Text> = [
  "Tweed 225 m 175 m 400 m €40 €16,000",
  "Flannel 300 m 0 m 300 m No price –",
  "Silk 300 m 0 m 300 m €32.50 €9,750",
]

test "everyone sees the orders by mill, with totals that say what they leave out"
    with scenarios, test_tabs {
  play(() => {
    tab = after_the_cut().bo.open_tab("/")
    tab.click("Orders")
    expect tab.texts(css("main h2")) == ["Biella", "Como"] and rows(tab) == rows_after_the_cut
    expect tab.texts(css(".total")) == [
      "Total: 700 m for €16,000 525 m planned and 175 m of surplus. Leaves out Flannel, which has no price.",
      "Total: 300 m for €9,750 300 m planned and 0 m of surplus.",
    ]
    expect tab.texts(css(".stats > div")) == [
      "Total cost €25,750 Leaves out Flannel, which has no price.",
      "To order 1,000 m",
      "Planned 825 m",
      "Surplus 175 m",
    ]
  })
}

test "the surplus shrinks as a forecast grows, and a fabric that's short again isn't ordered"
    with scenarios, test_tabs {
  play(() => {
    room = after_the_cut()
    tab = room.bo.open_tab("/orders", browser: "bo")
    for (was, now, row) in [
      (150, 200, "Tweed 300 m 100 m 400 m €40 €16,000"),
      (200, 300, "Tweed 450 m 0 m 450 m €40 €18,000"),
    ] {
      room.set_quantity(room.ann, "Skirt", was, now)
      wait(15s)
      expect rows(tab)[0] == row
    }

    room.set_quantity(room.ann, "Skirt", 300, 140)
    expect_short_of_tweed(room, tab)

    director = room.director.open_tab("/fabrics")
    director.click("Approve 15 m for €600")
    director.click("Approve")
    wait(15s)
    expect rows(tab) == [Text("Tweed 210 m 190 m 400 m €40 €16,000")] + rows_after_the_cut[1..]
    expect room.styles_that_are(:at_risk) == "" and tab.count(css(".short")) == 0

    director.click("Withdraw 15 m of Tweed")
    director.click("Withdraw")
    expect_short_of_tweed(room, tab)
  })
}

fn expect_short_of_tweed(room: Showroom, tab: BrowserTab) {
  wait(15s)
  expect tab.texts(css(".short")) == ["Tweed is 15 m short, so it isn't ordered. See the fabrics"]
  expect rows(tab) == [
    "Flannel Includes styles at risk: Vest 300 m 0 m 300 m No price –",
    "Silk Includes styles at risk: Blouse and Dress 300 m 0 m 300 m €32.50 €9,750",
  ]
  expect room.styles_that_are(:at_risk) == "Skirt, Blouse, Dress, Vest"
  expect room.styles_that_are(:dropped) == "Jacket"
}

// The fabric's planned meters, surplus, meters to order and cost.
fn ordered(room: Showroom, fabric: Str) -> (Meters, Meters, Meters, Euros?)? {
  orders = room.ann.send(Server.orders.by_mill()).mills.flat_map(mill => mill.orders)
  order = try orders.first_where(it => it.name == fabric)
  (order.planned, order.surplus, order.length, order.cost)
}

test "surplus that's approved but no longer needed isn't ordered" with scenarios {
  play(() => {
    var room = open_priced_showroom()
    room.add_style("Tailoring", room.details("Coat", "Tweed", 50, 2, 600))
    (jacket, coat) = (room.cut("Jacket", buying: ["Tweed"]), room.cut("Coat", buying: ["Tweed"]))
    room.director.send(Server.cuts.undo(jacket))
    expect ordered(room, "Tweed") == some((425, 0, 425, some(17_000)))
    room.director.send(Server.cuts.undo(coat))
    expect ordered(room, "Tweed") == some((525, 0, 525, some(21_000)))
  })
}

test "a fabric with approvals and no styles isn't ordered until they come back"
    with scenarios, test_tabs {
  play(() => {
    room = after_the_cut()
    skirt = room.cut("Skirt")
    tab = room.ann.open_tab("/orders")
    expect room.styles_that_are(:in_plan) == "Trousers"
    expect rows(tab) == ["Flannel 250 m 0 m 250 m No price –"] and tab.count(css(".short")) == 0
    room.director.send(Server.cuts.undo(skirt))
    wait(15s)
    expect rows(tab) == rows_after_the_cut
  })
}

test "an order is at the present price, and totals add the rounded costs" with scenarios {
  play(() => {
    room = open_priced_showroom()
    room.set_quantity(room.ann, "Trousers", 200, 100)
    room.set_price("Flannel", 18.3)
    _ = room.approve("Flannel", 75, 18.3)
    expect ordered(room, "Flannel") == some((175, 75, 250, some(4_575)))

    // 426.5 m of Tweed and 301.5 m of Silk each end in half a cent.
    room.set_quantity(room.ann, "Skirt", 150, 151)
    room.set_quantity(room.bo, "Blouse", 80, 81)
    for fabric in ["Tweed", "Silk", "Flannel"] { room.set_price(fabric, 0.01) }
    expect room.ann.send(Server.orders.by_mill()).total.cost.units == 427 + 302 + 250
  })
}

test "mills whose names read alike are one" with scenarios {
  play(() => {
    room = open_priced_showroom()
    room.edit_fabric("Flannel", it => { it.mill = each(" BIELLA ", "Bi\u{200b}ella") })
    mills = room.ann.send(Server.orders.by_mill()).mills
    expect mills.map(mill => "{mill.name} {mill.orders.size}") == ["Biella 2", "Como 1"]
  })
}

test "an empty plan has nothing to order" with scenarios, test_tabs {
  play(() => {
    tab = joined("ann").open_tab("/orders")
    expect tab.is_visible("There's nothing to order, since no style is in the plan.")
  })
}

// ## Files

// Returns the file's rows, after its heading.
fn download(tab: BrowserTab, mill: Str) -> List<Text> {
  tab.click("Download the order for {mill}")
  file = tab.downloads().last() else panic("nothing was downloaded")
  expect file.name == "Order for {mill}.csv" and file.body.starts_with("\u{feff}")
  lines = csv.rows(file.text(), ';').map(cells => cells.join(" | "))
  expect lines[0].ends_with("Fabric | Meters | Price per meter (EUR) | Cost (EUR)")
  lines[1..]
}

test "a mill's file has semicolons between its cells, and decimal commas"
    with scenarios, test_tabs {
  play(() => {
    tab = open_priced_showroom().ann.open_tab("/orders")
    for mill in ["Como", "Biella"] { tab.click("Download the order for {mill}") }
    heading = "\u{feff}Fabric;Meters;Price per meter (EUR);Cost (EUR)\r\n"
    expect tab.downloads().map(file => file.body.utf8_lossy()) == [
      "{heading}Silk;300,00;32,50;9750,00\r\n",
      "{heading}Tweed;425,00;40,00;17000,00\r\nFlannel;300,00;;\r\n",
    ]
  })
}

test "a mill's file has only its own fabrics, and none that's short" with scenarios, test_tabs {
  play(() => {
    room = after_the_cut()
    tab = room.ann.open_tab("/orders")
    flannel: Text = "Flannel | 300,00 |  | "
    expect download(tab, "Biella") == ["Tweed | 400,00 | 40,00 | 16000,00", flannel]
    expect download(tab, "Como") == ["Silk | 300,00 | 32,50 | 9750,00"]

    room.set_quantity(room.ann, "Skirt", 150, 140)
    room.set_quantity(room.bo, "Dress", 60, 1)
    wait(15s)
    expect download(tab, "Biella") == [flannel]
    expect tab.is_visible("Como") and not tab.is_visible("Download the order for Como")
  })
}

test "a fabric's name stays in its cell, and can't run as a formula" with scenarios, test_tabs {
  play(() => {
    room = open_priced_showroom()
    room.edit_fabric("Silk", it => { it.name = `=Crêpe "no.1", light; soft` })
    tab = room.ann.open_tab("/orders")
    expect download(tab, "Como") == [`'=Crêpe "no.1", light; soft | 300,00 | 32,50 | 9750,00`]
  })
}

test "a fabric's name that would be taken for a date has an apostrophe" with scenarios, test_tabs {
  play(() => {
    room = open_priced_showroom()
    room.edit_fabric("Silk", it => { it.name = "2/60" })
    tab = room.ann.open_tab("/orders")
    tab.click("Download the order for Como")
    expect tab.downloads()[0].text().lines()[1..] == [`"'2/60";300,00;32,50;9750,00`]
  })
}
