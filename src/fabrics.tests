import test_tabs { BrowserTab, css, open_blank_tab }
import server/scenarios
import ./main { play }
import ./testing/accounts { joined, sign_in_by_form, signed_in }
import ./testing/showroom { open_showroom }

const tweed = FabricDetails { name: "Tweed", mill: "Biella", minimum: 500 }

fn cards(tab: BrowserTab) -> List<Text> { tab.texts(css("article")) }

test "a director adds a fabric, and a merchandiser can only see it" with scenarios, test_tabs {
  play(() => {
    ann = joined("ann")
    expect ann.send(Server.fabrics.add(tweed)) fails e and e.kind is :forbidden
    _ = signed_in("director").send(Server.fabrics.add(tweed))
    tab = ann.open_tab("/fabrics")
    expect cards(tab) == ["Tweed Biella No style in the plan needs it. The minimum is 500 m."]
    expect tab.count(css("main button")) == 0

    saved = copy ann.send(Server.fabrics.list())[0].fabric
    lowering = Edit.of(tweed, FabricDetails { ..tweed, minimum: 0 })
    expect ann.send(Server.fabrics.update(saved.id, lowering)) fails e and e.kind is :forbidden
    expect ann.send(Server.fabrics.remove(Seen.of(saved))) fails e and e.kind is :forbidden
  })
}

test "two fabrics can't have the same name" with scenarios {
  play(() => {
    director = signed_in("director")
    _ = director.send(Server.fabrics.add(tweed))
    expect director.send(Server.fabrics.add(FabricDetails { ..tweed, name: " TWEED" })) fails e
      and e.message == "There's already a fabric with that name."
  })
}

test "each fabric shows what its standing styles take, with the tightest first"
    with scenarios, test_tabs {
  play(() => {
    room = open_showroom()
    _ = room.cut("Vest")
    tab = room.director.open_tab("/fabrics")
    tab.click("Edit Silk")
    tab.type("Minimum (meters)", "301")
    tab.click("Save")
    expect cards(tab) == [
      "Silk Biella 300 m planned 1 m short The minimum is 301 m. To approve what it lacks, give it a price. Dress 180 m Blouse 120 m What if we give this fabric up?",
      "Flannel Biella 250 m planned 0 m to spare The minimum is 250 m. Trousers 250 m What if we give this fabric up?",
      "Tweed Biella 425 m planned 25 m to spare The minimum is 400 m. Skirt 225 m Jacket 200 m What if we give this fabric up?",
    ]
    (card, styles) = each((1, "Blouse and Dress"), (3, "Jacket and Skirt"))
    tab.click(css("article:nth-child({card}) > a", text: "What if we give this fabric up?"))
    expect tab.is_visible("If we drop {styles}")
  })
}

test "a fabric can be removed only if no style has it, even a fallen one"
    with scenarios, test_tabs {
  play(() => {
    room = open_showroom()
    _ = room.cut("Jacket")
    tab = room.director.open_tab("/fabrics")
    tab.click("Add a fabric")
    tab.type("Name", "Linen")
    tab.type("Mill", "Albino")
    tab.type("Minimum (meters)", "300")
    tab.click("Sage")
    tab.click("Add")
    expect tab.count(css("article .color-sage")) == 1 and not tab.is_visible("Remove Tweed")
    tab.click("Remove Linen")
    tab.click("Remove")
    expect cards(tab).size == 3

    for it in room.director.send(Server.fabrics.list()) {
      expect room.director.send(Server.fabrics.remove(Seen.of(it.fabric))) fails e
        and e.message == "That fabric has styles, so it can't be removed."
    }
  })
}

// ## Prices

// What's typed, with _ for the decimal mark, and the cents that it stands for.
const prices: List<(Text, Int?)> = [
  ("0", none), ("18_305", none), ("10000_01", none), ("-1", none), ("1_000", none),
  ("1.2_5", none), ("18_30", 1_830), ("0_01", 1), (" 10000 ", 1_000_000),
]

test "a price is from a cent to 10,000 euros, and a comma counts as a point in any language"
    with scenarios, test_tabs {
  set_time_limit(2m)
  play(() => {
    director = signed_in("director")
    _ = director.send(Server.fabrics.add(tweed))
    tab = open_blank_tab()
    tab.set_language(each("en-US", "it-IT"))
    tab.visit("/fabrics")
    sign_in_by_form(tab, "director", "a-password")
    mark = each(".", ",")
    for (written, cents) in prices {
      tab.click("Edit Tweed")
      tab.type("Price per meter (€)", written.replace("_", mark))
      tab.click("Save")
      expect (tab.count(css(".field-error")) == 1) == (cents is none)
      if cents is none { tab.click("Cancel") }
      expect director.send(Server.fabrics.list())[0].fabric.details.price?.units == cents
    }
  })
}

test "a price shows on its card, lasts through another edit, and can be cleared"
    with scenarios, test_tabs {
  play(() => {
    director = signed_in("director")
    _ = director.send(Server.fabrics.add(FabricDetails { ..tweed, price: 32.5 }))
    tab = director.open_tab("/fabrics")
    for (field, text, shown) in [
      ("Mill", "Como", "Como · €32.50 a meter"),
      ("Price per meter (€)", "40", "Como · €40 a meter"),
      ("Price per meter (€)", "", "Como"),
    ] {
      tab.click("Edit Tweed")
      tab.type(field, text)
      tab.click("Save")
      expect tab.texts(css("article hgroup p")) == [shown]
    }
  })
}
