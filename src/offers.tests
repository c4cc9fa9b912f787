// Buying up to a minimum with a cut, through the page.
import test_tabs { BrowserTab, css, wait }
import server/scenarios
import ./deciding { also_drop, drop, previewing }
import ./main { play }
import ./what_if { rounds }
import ./testing/accounts { end_session, invited, sign_in_by_form, signed_in }
import ./testing/showroom { open_priced_showroom }

pub fn buy(tab: BrowserTab, fabric: Str) { tab.click("Buy up to the minimum of {fabric}") }

fn falling(tab: BrowserTab) -> Text { tab.texts(css(".rounds ul strong")).join(", ") }
fn choices(tab: BrowserTab) -> List<Text> { tab.texts(css(".choices li")) }

// Each offer, from where it speaks of buying.
fn offers(tab: BrowserTab) -> List<Text> {
  tab.texts(css(".rescues li")).map(text => Text(text.cut_text(" buy ").1 else text))
}

test "each choice redraws the chain, and the cut approves what its question and record show"
    with scenarios, test_tabs {
  play(() => {
    room = open_priced_showroom()
    tab = previewing(room, "Jacket")
    tab.type("Note for the team", "The tweed is worth it.")
    expect falling(tab) == "Jacket, Skirt, Blouse, Dress, Vest"
    expect offers(tab) == [
      "175 m for €7,000, at €40 a meter. Keeps 4 styles and €68,600 Buy up to the minimum",
      "70 m for €2,275, at €32.50 a meter. Keeps 2 styles and €29,000 Buy up to the minimum",
    ]

    buy(tab, "Silk")
    expect falling(tab) == "Jacket, Skirt, Blouse"
    expect offers(tab)
      == ["175 m for €7,000, at €40 a meter. Keeps 2 styles and €39,600 Buy up to the minimum"]
    buy(tab, "Tweed")
    tab.reload()
    expect falling(tab) == "Jacket" and offers(tab) == []
    expect choices(tab) == [
      "Buying Tweed 175 m for €7,000, at €40 a meter Take back",
      "Silk buys nothing The chain doesn't need it. Take back",
    ]

    tab.click("Cut, and drop 1 style")
    bought = "surplus: Tweed, 175 m for €7,000, at €40 a meter."
    expect tab.has_text(css("dialog"), bought) and room.approved() == []
    tab.click("Drop")
    expect tab.texts(css(".purchases")) == ["This cut approved {bought}"]
    expect room.approved() == ["Tweed 175.00 for 7000.00"] and room.styles_that_are(:at_risk) == ""

    room.set_price("Tweed", 50)
    expect room.bo.open_tab("/decisions", browser: "bo").texts(css(".decisions li")) == [
      "Jacket Director, Mar 1, 2027, 9:00 AM With €7,000 of surplus The tweed is worth it. €50,000 1 style",
    ]

    tab.click("Undo this cut")
    expect tab.has_text(css("dialog"), "That brings back 1 style, and withdraws the cut's surplus.")
    tab.click("Undo")
    expect room.approved() == []
  })
}

test "anyone may choose and take back, and the choices stay as styles are added"
    with scenarios, test_tabs {
  play(() => {
    room = open_priced_showroom()
    tab = room.ann.open_tab("/what-if/{room.id("Jacket")}")
    buy(tab, "Silk")
    buy(tab, "Tweed")
    also_drop(tab, "Blouse")
    expect falling(tab) == "Jacket, Blouse" and tab.count(css("#cut")) == 0
    expect tab.texts(css(".purchases")) == [
      "This cut would approve surplus: Tweed, 175 m for €7,000, at €40 a meter; Silk, 70 m for €2,275, at €32.50 a meter. That's €9,275 in all.",
    ]

    tab.click("Take back Tweed")
    expect falling(tab) == "Jacket, Blouse, Skirt" and room.approved() == []
    expect choices(tab) == ["Buying Silk 70 m for €2,275, at €32.50 a meter Take back"]
  })
}

type Meanwhile = fewer_skirts | tweeds_price | silks_price
type Arrival = shown | on_its_way | while_signed_out

test "the first press is refused just if the surplus or its cost has changed"
    with scenarios, test_tabs {
  set_time_limit(2m)
  play(() => {
    room = open_priced_showroom()
    (dina, _) = invited("dina", :director)
    tab = dina.open_tab("/what-if/{room.id("Jacket")}", browser: "dina")
    buy(tab, "Silk")
    buy(tab, "Tweed")
    (meanwhile, arrival) = (each(Meanwhile.all), each(Arrival.all))
    if arrival is :while_signed_out { end_session(dina, tab) }
    if arrival is :on_its_way {
      tab.set_network(:late_request(2s), only: "/_calls/cuts/make")
      drop(tab)
    }

    match meanwhile {
      :fewer_skirts => room.set_quantity(room.ann, "Skirt", 150, 140)
      :tweeds_price => room.set_price("Tweed", 41)
      :silks_price => room.set_price("Silk", 33)
    }

    wait(15s)
    tab.set_network(:ok)
    if arrival is :while_signed_out {
      tab.reload()
      sign_in_by_form(tab, "dina", "a-password")
    }

    if arrival is not :on_its_way { drop(tab) }
    if meanwhile is not :silks_price {
      expect room.approved() == [] and room.styles_that_are(:dropped) == ""
      expect tab.has_text(css("#cut"), "Nothing was cut")
      expect tab.has_text(css(".change"), "The cost of its surplus went from €7,000 to €7,")
      drop(tab)
    }

    expect room.styles_that_are(:dropped) == "Jacket"
    expect room.approved() == [
      match meanwhile {
        :fewer_skirts => "Tweed 190.00 for 7600.00"
        :tweeds_price => "Tweed 175.00 for 7175.00"
        :silks_price => "Tweed 175.00 for 7000.00"
      },
    ]
  })
}

test "the offer is what the fabric lacks once the whole chain has run" with scenarios, test_tabs {
  play(() => {
    var room = open_priced_showroom()
    room.add_style("Soft", room.details("Scarf", "Tweed", 40, 0.5, 50, needs: "Jacket"))
    tab = previewing(room, "Jacket")
    expect rounds(tab)[1].starts_with("Round 1 Tweed is 155 m short")
    expect offers(tab)[0].starts_with("175 m for €7,000")
    buy(tab, "Tweed")
    expect falling(tab) == "Jacket, Scarf"
    expect tab.texts(css(".stats > div"))[1] == "Sales lost €52,000 of €150,600 expected"
  })
}

test "an offer with no price asks for one, which a director can set there"
    with scenarios, test_tabs {
  play(() => {
    room = open_priced_showroom()
    ann = room.ann.open_tab(
      "/what-if/{room.id("Trousers")},buy-{room.id("Flannel")}",
      browser: "ann",
    )
    expect falling(ann) == "Trousers, Vest" and ann.count(css(".rescues button")) == 0
    expect offers(ann)
      == ["the 200 m that it lacks, a director has to give it a price. Keeps 1 style and €5,000"]

    tab = previewing(room, "Trousers")
    tab.click("Set a price for Flannel")
    tab.type("Price per meter (€)", "18,30")
    tab.click("Save")
    buy(tab, "Flannel")
    drop(tab)
    expect room.approved() == ["Flannel 200.00 for 3660.00"]
  })
}

test "a choice that keeps no style buys nothing" with scenarios, test_tabs {
  play(() => {
    room = open_priced_showroom()
    tab = previewing(room, "Jacket")
    buy(tab, "Silk")
    also_drop(tab, "Dress")
    expect choices(tab)
      == ["Silk buys nothing As things are, choosing it keeps no style. Take back"]
    drop(tab)
    expect room.approved() == [] and room.styles_that_are(:in_plan) == "Trousers"
  })
}

test "two fabrics that only keep a style together are both offered" with scenarios, test_tabs {
  play(() => {
    room = open_priced_showroom()
    room.edit_style(room.ann, "Skirt", it => { it.partner_id = room.id("Blouse") })
    tab = room.director.open_tab("/what-if/{room.id("Jacket")},{room.id("Dress")}")
    kept = "Keeps 2 styles and €39,600"
    expect offers(tab) == [
      "175 m for €7,000, at €40 a meter. {kept}, but only if Silk is saved too Buy up to the minimum",
      "130 m for €4,225, at €32.50 a meter. {kept}, but only if Tweed is saved too Buy up to the minimum",
    ]

    buy(tab, "Tweed")
    expect choices(tab)[0].starts_with("Tweed buys nothing")
    expect offers(tab)[1] == "130 m for €4,225, at €32.50 a meter. {kept} Buy up to the minimum"
    buy(tab, "Silk")
    drop(tab)
    expect room.approved() == ["Silk 130.00 for 4225.00", "Tweed 175.00 for 7000.00"]
    expect room.styles_that_are(:in_plan) == "Skirt, Trousers, Blouse"
  })
}

test "a fabric whose styles would fall anyway isn't offered" with scenarios, test_tabs {
  play(() => {
    room = open_priced_showroom()
    tab = room.director.open_tab("/what-if/{room.id("Skirt")},{room.id("Dress")}")
    expect tab.texts(css(".threads .fabric text")).has("Silk")
    expect offers(tab)
      == ["200 m for €8,000, at €40 a meter. Keeps 1 style and €50,000 Buy up to the minimum"]
  })
}

test "in the sample, 326 m of tweed keep all but the Brera jacket" with scenarios, test_tabs {
  play(() => {
    tab = signed_in("director").open_tab("/")
    tab.click("Load a sample collection")
    tab.click(css("a.style", showing: "Brera jacket"))
    expect offers(tab)[0]
      == "326 m for €12,388, at €38 a meter. Keeps 9 styles and €335,700 Buy up to the minimum"
    buy(tab, "Herringbone tweed")
    drop(tab)
    expect tab.is_visible("We dropped Brera jacket") and falling(tab) == "Brera jacket"

    // The approval goes with the sample, or the plan wouldn't be empty enough to load it again.
    tab.click("Collection")
    tab.click("Remove the sample")
    tab.click("Remove it all")
    tab.click("Load a sample collection")
    expect tab.count(css(".board li")) == 27
  })
}
