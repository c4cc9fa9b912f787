// Choosing a preview's offers, and cutting with them, through the page. offers_on_page.tests has
// what's offered, and buying.tests what the server then buys.
import calls { Edit }
import test_tabs { BrowserTab, css, wait }
import server/scenarios
import ./account
import ./main { play }
import ./testing/accounts { end_session, invited, sign_in_by_form, signed_in }
import ./testing/preview_page { also_drop, buy, choices, drop, falling, offers, previewing }
import ./testing/showroom { open_priced_showroom }

test "each choice redraws the chain, and the cut approves what its question and record show"
    with scenarios, test_tabs {
  play(() => {
    room = open_priced_showroom()
    tab = previewing(room, "Jacket")
    tab.type("Note for the team", "The tweed is worth it.")
    expect falling(tab) == "Jacket, Skirt, Blouse, Dress, Vest"
    expect offers(tab).values() == [
      "175 m for €7,000, at €40 a meter. Keeps 4 styles and €68,600 Buy up to the minimum",
      "70 m for €2,275, at €32.50 a meter. Keeps 2 styles and €29,000 Buy up to the minimum",
    ]

    buy(tab, "Silk")
    expect falling(tab) == "Jacket, Skirt, Blouse"
    expect offers(tab).values()
      == ["175 m for €7,000, at €40 a meter. Keeps 2 styles and €39,600 Buy up to the minimum"]
    buy(tab, "Tweed")
    tab.reload()
    expect falling(tab) == "Jacket" and offers(tab).is_empty()
    expect choices(tab) == [
      "Buying Tweed 175 m for €7,000, at €40 a meter Take back",
      "Silk buys nothing The chain doesn't need it. Take back",
    ]

    tab.click("Cut, and drop 1 style")
    bought = "surplus: Tweed, 175 m for €7,000, at €40 a meter."
    expect tab.has_text(css("dialog"), bought) and room.approved() == []
    tab.click("Drop")
    expect tab.texts(css(".purchases")) == ["This cut approved {bought}"]
    expect room.approved() == ["Tweed 175.00 for 7000.00"] and room.styles_that_are(:at_risk) == ""

    room.set_price("Tweed", 50)
    expect room.bo.open_tab("/decisions", browser: "bo").texts(css(".decisions li")) == [
      "Jacket Director, Mar 1, 2027, 9:00 AM With €7,000 of surplus The tweed is worth it. €50,000 1 style",
    ]

    tab.click("Undo this cut")
    expect tab.has_text(css("dialog"), "That brings back 1 style, and withdraws the cut's surplus.")
    tab.click("Undo")
    expect room.approved() == []
  })
}

test "anyone may choose and take back, and the choices stay as styles are added"
    with scenarios, test_tabs {
  play(() => {
    room = open_priced_showroom()
    tab = room.ann.open_tab("/what-if/{room.id("Jacket")}")
    buy(tab, "Silk")
    buy(tab, "Tweed")
    also_drop(tab, "Blouse")
    expect falling(tab) == "Jacket, Blouse" and tab.count(css("#cut")) == 0
    expect tab.texts(css(".purchases")) == [
      "This cut would approve surplus: Tweed, 175 m for €7,000, at €40 a meter; Silk, 70 m for €2,275, at €32.50 a meter. That's €9,275 in all.",
    ]

    tab.click("Take back Tweed")
    expect falling(tab) == "Jacket, Blouse, Skirt" and room.approved() == []
    expect choices(tab) == ["Buying Silk 70 m for €2,275, at €32.50 a meter Take back"]
  })
}

type Meanwhile = fewer_skirts | tweeds_price | silks_price
type Arrival = shown | on_its_way | while_signed_out

test "the first press is refused just if the surplus or its cost has changed"
    with scenarios, test_tabs {
  set_time_limit(2m)
  play(() => {
    room = open_priced_showroom()
    (dina, _) = invited("dina", :director)
    tab = dina.open_tab("/what-if/{room.id("Jacket")}", browser: "dina")
    buy(tab, "Silk")
    buy(tab, "Tweed")
    (meanwhile, arrival) = (each(Meanwhile.all), each(Arrival.all))
    if arrival is :while_signed_out { end_session(dina, tab) }
    if arrival is :on_its_way {
      tab.set_network(:late_request(2s), only: "/_calls/cuts/make")
      drop(tab)
    }

    match meanwhile {
      :fewer_skirts => room.set_quantity(room.ann, "Skirt", 150, 140)
      :tweeds_price => room.set_price("Tweed", 41)
      :silks_price => room.set_price("Silk", 33)
    }

    wait(15s)
    tab.set_network(:ok)
    if arrival is :while_signed_out {
      tab.reload()
      sign_in_by_form(tab, "dina", "a-password")
    }

    if arrival is not :on_its_way { drop(tab) }
    if meanwhile is not :silks_price {
      expect room.approved() == [] and room.styles_that_are(:dropped) == ""
      expect tab.has_text(css("#cut"), "Nothing was cut")
      expect tab.has_text(css(".change"), "The cost of its surplus went from €7,000 to €7,")
      drop(tab)
    }

    expect room.styles_that_are(:dropped) == "Jacket"
    expect room.approved() == [
      match meanwhile {
        :fewer_skirts => "Tweed 190.00 for 7600.00"
        :tweeds_price => "Tweed 175.00 for 7175.00"
        :silks_price => "Tweed 175.00 for 7000.00"
      },
    ]
  })
}

test "a choice that keeps no style buys nothing" with scenarios, test_tabs {
  play(() => {
    room = open_priced_showroom()
    tab = previewing(room, "Jacket")
    buy(tab, "Silk")
    also_drop(tab, "Dress")
    expect choices(tab)
      == ["Silk buys nothing As things are, choosing it keeps no style. Take back"]
    drop(tab)
    expect room.approved() == [] and room.styles_that_are(:in_plan) == "Trousers"
  })
}

// This is the example in README.md.
test "in the sample, 326 m of tweed keep all but the Brera jacket" with scenarios, test_tabs {
  play(() => {
    tab = signed_in("director").open_tab("/")
    tab.click("Load a sample collection")
    expect tab.texts(css(".stats > div"))[..2]
      == ["Expected sales €1,175,250 4,780 pieces", "In the plan 27 styles"]
    tab.click(css("a.style", showing: "Brera jacket"))
    expect tab.is_visible("9 other styles would fall, in 5 rounds.")
    expect tab.texts(css(".stats > div"))[1] == "Sales lost €428,100 of €1,175,250 expected"
    expect offers(tab).values()[0]
      == "326 m for €12,388, at €38 a meter. Keeps 9 styles and €335,700 Buy up to the minimum"
    buy(tab, "Herringbone tweed")
    expect tab.texts(css(".stats > div"))[1] == "Sales lost €92,400 of €1,175,250 expected"
    tab.click("Cut, and drop 1 style")
    tab.click("Drop")
    expect tab.is_visible("We dropped Brera jacket") and falling(tab) == "Brera jacket"

    tab.click("Orders")
    expect tab.texts(css("tbody tr")).has("Herringbone tweed 574 m 326 m 900 m €38 €34,200")
    expect tab.texts(css(".stats > div"))[..2] == ["Total cost €232,750.70", "To order 7,116 m"]
    expect tab.texts(css(".short"))
      == ["Wide corduroy is 70 m short, so it isn't ordered. See the fabrics"]

    // The approval goes with the sample, or the plan wouldn't be empty enough to load it again.
    tab.click("Collection")
    tab.click("Remove the sample")
    tab.click("Remove it all")
    tab.click("Load a sample collection")
    expect tab.count(css(".board li")) == 27
  })
}

test "a cut and its approval show their director's present name" with scenarios, test_tabs {
  play(() => {
    room = open_priced_showroom()
    _ = room.cut("Jacket", buying: ["Tweed"])
    _ = room.director.send(Server.account.rename(Edit.of("Director", "Dina")))
    tab = room.ann.open_tab("/decisions")
    expect tab.texts(css(".decisions li"))
      == ["Jacket Dina, Mar 1, 2027, 9:00 AM With €7,000 of surplus €50,000 1 style"]
    tab.click("Fabrics")
    expect tab.texts(css(".approvals li"))
      == ["175 m for €7,000, at €40 a meter Approved by Dina, Mar 1, 2027, 9:00 AM"]
  })
}
