import test_tabs { BrowserTab, css, role }
import server/scenarios
import ./main { play }
import ./testing/preview_page { rounds }
import ./testing/showroom { open_showroom }

test "the preview has each round, its cause and what it costs" with scenarios, test_tabs {
  play(() => {
    tab = open_showroom().bo.open_tab("/")
    tab.click(css("a.style", showing: "Jacket"))
    expect tab.texts(css("main hgroup"))
      == ["If we drop Jacket 4 other styles would fall, in 4 rounds."]
    expect rounds(tab) == [
      "The cut Chosen to be cut Jacket Tailoring · 100 pieces €50,000",
      "Round 1 Tweed is 175 m short From 425 m to 225 m. The minimum is 400 m. Skirt Tailoring · 150 pieces €30,000",
      "Round 2 Sold only with Skirt Blouse Soft · 80 pieces €9,600",
      "Round 3 Silk is 70 m short From 300 m to 180 m. The minimum is 250 m. Dress Soft · 60 pieces €24,000",
      "Round 4 Sold only with Dress Vest Soft · 50 pieces €5,000",
    ]
    expect tab.texts(css(".stats > div")) == [
      "Styles lost 5 of 6 in the plan",
      "Sales lost €118,600 of €148,600 expected",
      "Lost beyond the cut €68,600 340 pieces",
      "Fabrics that fall short 2",
    ]
    expect tab.texts(css(".threads .style text")) == ["Jacket", "Skirt", "Blouse", "Dress", "Vest"]
    expect tab.texts(css(".threads .fabric text")) == ["Tweed", "175 m short", "Silk", "70 m short"]
    expect tab.texts(css(".offers li")) == [
      "Save Tweed Ask Biella to accept 225 m, or sell 117 more of Skirt, which is now at 150 pieces. To buy the 175 m that it lacks, a director has to give it a price. Keeps 4 styles and €68,600",
      "Save Silk Ask Biella to accept 180 m, or sell 24 more of Dress, which is now at 60 pieces. To buy the 70 m that it lacks, a director has to give it a price. Keeps 2 styles and €29,000",
    ]
    expect tab.texts(css(".tolls li"))
      == ["Tailoring ann · 2 of 3 styles €80,000", "Soft bo · 3 of 3 styles €38,600"]
    expect tab.texts(css(".survivors li")) == ["Flannel From 300 m to 250 m, with 0 m to spare."]
    expect tab.attribute(css(".survivors .left"), "style") == "width: 83.3%;"
    expect tab.is_visible("This is only a preview. The director decides what to drop.")
  })
}

test "the ways to break a chain come before the cut button" with scenarios, test_tabs {
  play(() => {
    room = open_showroom()
    tab = room.director.open_tab("/what-if/{room.id("Jacket")}")
    expect tab.texts(css("aside h2"))[..2] == ["Ways to break the chain", "Your decision"]
  })
}

test "a preview leaves out what has already fallen, and fabrics that it doesn't reach"
    with scenarios, test_tabs {
  play(() => {
    room = open_showroom()
    _ = room.cut("Vest")
    tab = room.ann.open_tab("/what-if/{room.id("Dress")}")
    expect tab.texts(css(".stats > div"))[..2]
      == ["Styles lost 2 of 5 in the plan", "Sales lost €33,600 of €143,600 expected"]
    expect tab.texts(css(".tolls li")) == ["Soft bo · 2 of 2 styles €33,600"]
    expect tab.count(css(".survivors li")) == 0
  })
}

test "several styles can be previewed together" with scenarios, test_tabs {
  play(() => {
    room = open_showroom()
    tab = room.ann.open_tab("/what-if/{room.id("Vest")}")
    expect tab.texts(css("main hgroup")) == ["If we drop Vest Nothing else would fall."]
    tab.type("Styles to drop", "blo")
    tab.click(role(:option, "Blouse"))
    tab.reload()
    expect tab.texts(css("main hgroup"))
      == ["If we drop Blouse and Vest 1 other style would fall, in 1 round."]
  })
}

test "a fabric that was short before the cut says so" with scenarios, test_tabs {
  play(() => {
    room = open_showroom()
    room.set_quantity(room.bo, "Blouse", 80, 10)
    tab = room.ann.open_tab("/what-if/{room.id("Blouse")}")
    expect rounds(tab)[1]
      .contains("From 195 m to 180 m. The minimum is 250 m, so it was already short.")
  })
}

test "a link to a style that has fallen, or never existed, says so" with scenarios, test_tabs {
  play(() => {
    room = open_showroom()
    _ = room.cut("Dress")
    tab = room.director.open_tab("/what-if/{each(room.id("Vest"), "nothing")}")
    expect tab.is_visible("That's no longer in the plan")
  })
}
