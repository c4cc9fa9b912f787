import tasks
import test_tabs { BrowserTab, css, wait }
import server/scenarios { kill, start }
import ./main { play }
import ./testing/accounts { invited }
import ./testing/preview_page { rounds }
import ./testing/showroom { Showroom, open_priced_showroom }

// Tweed is 50 m short, which puts all but the trousers at risk.
fn short_of_tweed() -> Showroom {
  room = open_priced_showroom()
  room.set_quantity(room.ann, "Skirt", 150, 100)
  room
}

const five_styles = "Jacket, Skirt, Blouse, Dress, Vest"

test "approvals add up and last, and withdrawing one drops nothing" with scenarios {
  play(() => {
    room = short_of_tweed()
    first = room.approve("Tweed", 50, 40)
    room.set_quantity(room.ann, "Skirt", 100, 90)
    expect room.styles_that_are(:at_risk) == five_styles
    _ = room.approve("Tweed", 15, 40)
    kill()
    start([])
    expect room.styles_that_are(:at_risk) == ""

    withdrawing = Server.surplus.withdraw(room.id("Tweed"), first)
    room.director.send(withdrawing)
    expect room.styles_that_are(:at_risk) == five_styles and room.styles_that_are(:dropped) == ""
    expect room.director.send(withdrawing) fails e
      and e.message == "That approval has already been withdrawn."
  })
}

test "only what a short fabric lacks is approved, at its price" with scenarios {
  play(() => {
    var room = short_of_tweed()
    for lot in [
      Lot { length: 49.99, price: 40 },
      Lot { length: 50.01, price: 40 },
      Lot { length: 50, price: 39 },
    ] {
      expect room.approve("Tweed", lot.length, lot.price) fails e
        and e.message.contains("have changed")
    }

    expect room.approve("Silk", 1, 32.5) fails e and e.message.ends_with("Silk isn't short.")
    room.set_quantity(room.ann, "Trousers", 200, 101)
    expect room.approve("Flannel", 73.75, 1) fails e
      and e.message.ends_with("Flannel has no price.")
    room.add_fabric("Linen", 100, price: 10)
    expect room.approve("Linen", 100, 10) fails e and e.message.contains("no style in the plan")
  })
}

test "a merchandiser can't approve or withdraw" with scenarios {
  play(() => {
    room = short_of_tweed()
    approving = Server.surplus.approve(room.id("Tweed"), Seen.of(Lot { length: 50, price: 40 }))
    expect room.ann.send(approving) fails e and e.kind is :forbidden
    withdrawing = Server.surplus.withdraw(room.id("Tweed"), room.director.send(approving))
    expect room.ann.send(withdrawing) fails e and e.kind is :forbidden
  })
}

test "of two directors who approve the same meters at once, only one does" with scenarios {
  play(() => {
    room = short_of_tweed()
    directors = [copy room.director, invited("dina", :director).0]
    approving = Server.surplus.approve(room.id("Tweed"), Seen.of(Lot { length: 50, price: 40 }))
    simulate(only: [], () => {
      replies = tasks.map_index(2, i => directors[i].post_call(approving))
      expect replies.count(reply => reply.status() == 200) == 1
    })
  })
}

// ## On the page

fn approvals(tab: BrowserTab) -> List<Text> { tab.texts(css(".approvals li")) }

test "a price is asked for first, and an answer is refused once the meters have changed"
    with scenarios, test_tabs {
  play(() => {
    room = open_priced_showroom()
    room.set_quantity(room.ann, "Trousers", 200, 101)
    tab = room.director.open_tab("/fabrics")
    expect tab.has_text(css(".card.short"), "73.75 m short")
    expect tab.is_visible("To approve what it lacks, give it a price.")
    tab.click("Edit Flannel")
    tab.type("Price per meter (€)", "18,30")
    tab.click("Save")

    tab.click("Approve 73.75 m for €1,349.63")
    room.set_quantity(room.ann, "Trousers", 101, 100)
    wait(each(0s, 15s))  // The page may catch up, behind the question.
    expect tab.has_text(css("dialog"), "73.75 m for €1,349.63, at €18.30 a meter")
    tab.click("Approve")
    expect tab.screen().contains("Nothing was approved") and approvals(tab) == []

    tab.click("Approve 75 m for €1,372.50")
    tab.click("Approve")
    expect approvals(tab) == [
      "75 m for €1,372.50, at €18.30 a meter Approved by Director, Mar 1, 2027, 9:00 AM Withdraw",
    ]
  })
}

type Meanwhile = other_price | no_price | no_longer_short | other_name | other_fabrics_price

test "an answer is refused just if the meters or the price have changed" with scenarios, test_tabs {
  play(() => {
    room = short_of_tweed()
    tab = room.director.open_tab("/fabrics")
    tab.click("Approve 50 m for €2,000")
    meanwhile = each(Meanwhile.all)
    match meanwhile {
      :other_price => room.set_price("Tweed", 41)
      :no_price => room.set_price("Tweed", none)
      :no_longer_short => room.set_quantity(room.ann, "Skirt", 100, 150)
      :other_name => room.edit_fabric("Tweed", tweed => { tweed.name = "Donegal" })
      :other_fabrics_price => room.set_price("Silk", 33)
    }

    wait(15s)
    tab.click("Approve")
    is_approved = meanwhile is :other_name | :other_fabrics_price
    expect (approvals(tab).size == 1) == is_approved
    expect tab.screen().contains("Nothing was approved") != is_approved
  })
}

test "everyone sees an approval at the price that it had, and who withdrew it"
    with scenarios, test_tabs {
  play(() => {
    room = short_of_tweed()
    _ = room.approve("Tweed", 50, 40)
    room.set_price("Tweed", 45)
    ann = room.ann.open_tab("/fabrics", browser: "ann")
    given = "50 m for €2,000, at €40 a meter Approved by Director, Mar 1, 2027, 9:00 AM"
    expect approvals(ann) == [given]

    wait(1h)
    dina = invited("dina", :director).0.open_tab("/fabrics", browser: "dina")
    dina.click("Withdraw 50 m of Tweed")
    dina.click("Withdraw")
    wait(15s)
    expect approvals(ann) == ["{given} Withdrawn by dina, Mar 1, 2027, 10:00 AM"]
    expect ann.has_text(css(".card.short"), "50 m short") and ann.count(css("main button")) == 0
  })
}

test "gauges, chains and advice count the surplus, and show the mill's own minimum"
    with scenarios, test_tabs {
  play(() => {
    room = short_of_tweed()
    _ = room.approve("Tweed", 50, 40)
    tab = room.ann.open_tab("/fabrics")
    expect tab.texts(css(".supply"))[0]
      == "350 m planned, plus 50 m of surplus 0 m to spare The minimum is 400 m."
    expect tab.count(css(".short")) == 0

    tab.visit("/categories/{room.id("Tailoring")}")
    tab.type("Quantity of Skirt", "90")
    expect tab.is_visible("Leaves 15 m short")

    tab.visit("/what-if/{room.id("Jacket")}")
    expect rounds(tab)[1].starts_with(
      "Round 1 Tweed is 200 m short From 350 m to 150 m, plus 50 m of surplus. The minimum is 400 m. "
    )
    expect tab.texts(css(".threads .fabric text"))[..2] == ["Tweed", "200 m short"]
    expect tab.texts(css(".offers li"))[0].contains("accept 200 m, or sell 134 more of Skirt")

    room.set_quantity(room.ann, "Skirt", 100, 240)
    tab.reload()
    expect tab.texts(css(".survivors li"))
      == ["Tweed From 560 m to 360 m, plus 50 m of surplus, with 10 m to spare."]
    expect tab.attribute(css(".survivors .surplus"), "style") == "width: 8.1%;"
    expect tab.count(css(".short")) == 0
  })
}
