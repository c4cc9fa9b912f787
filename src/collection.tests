import test_tabs { BrowserTab, becomes_true, css }
import server/scenarios
import ./main { play }
import ./testing/accounts { joined, signed_in }
import ./testing/showroom { open_showroom }

fn cards(tab: BrowserTab) -> List<Text> { tab.texts(css(".board li")) }

test "the board has each style, what it would take with it, and the totals"
    with scenarios, test_tabs {
  play(() => {
    tab = open_showroom().bo.open_tab("/")
    expect tab.texts(css(".board hgroup")) == ["Tailoring ann", "Soft bo"]
    expect cards(tab) == [
      "Jacket 100 pieces Takes 4 with it",
      "Skirt 150 pieces Takes 4 with it",
      "Trousers 200 pieces Takes 1 with it",
      "Blouse 80 pieces Takes 2 with it",
      "Dress 60 pieces Takes 2 with it",
      "Vest 50 pieces Falls alone",
    ]
    expect tab.texts(css(".stats > div")) == [
      "Expected sales €148,600 640 pieces",
      "In the plan 6 styles",
      "At risk 0 styles €0",
      "Dropped 0 styles €0",
    ]
  })
}

test "pointing at a style marks what would fall with it" with scenarios, test_tabs {
  play(() => {
    tab = open_showroom().bo.open_tab("/")
    tab.hover(css(".board li", showing: "Blouse"))
    expect tab.texts(css(".falling")) == [
      "Blouse 80 pieces Takes 2 with it",
      "Dress 60 pieces Falls in round 1",
      "Vest 50 pieces Falls in round 2",
    ]
  })
}

test "a low forecast puts styles at risk without dropping them, and others see it at once"
    with scenarios, test_tabs {
  play(() => {
    room = open_showroom()
    tab = room.ann.open_tab("/")
    _ = room.cut("Trousers")
    room.set_quantity(room.bo, "Blouse", 80, 45)
    expect becomes_true(15s, () => tab.count(css(".alert")) == 1)
    expect tab.texts(css(".alert")) == ["Silk is 2.5 m below its minimum. See the fabrics"]
    expect cards(tab) == [
      "Jacket 100 pieces Takes 3 with it",
      "Skirt 150 pieces Takes 3 with it",
      "Trousers 200 pieces Dropped",
      "Blouse 45 pieces At risk",
      "Dress 60 pieces At risk",
      "Vest 50 pieces Dropped",
    ]
    expect tab.texts(css(".stats > div")) == [
      "Expected sales €109,400 355 pieces",
      "In the plan 4 styles",
      "At risk 2 styles €29,400",
      "Dropped 2 styles €35,000",
    ]
  })
}

test "a director loads the sample into an empty plan, and removes it" with scenarios, test_tabs {
  play(() => {
    ann = joined("ann").open_tab("/", browser: "ann")
    expect not ann.is_visible("Load a sample collection")
    tab = signed_in("director").open_tab("/")
    tab.click("Load a sample collection")
    expect cards(tab).size == 27 and cards(tab).has("Navigli scarf 190 pieces At risk")
    expect becomes_true(15s, () => ann.has_text(css("main"), "hasn't given you a category"))
    expect not ann.is_visible("Remove the sample")
    tab.click("Remove the sample")
    tab.click("Remove it all")
    expect tab.is_visible("The rails are empty")
  })
}

test "the table ranks styles by the cost of dropping them, and previews several together"
    with scenarios, test_tabs {
  play(() => {
    room = open_showroom()
    _ = room.cut("Vest")
    tab = room.ann.open_tab("/")
    tab.click("Table")
    expect tab.texts(css("tbody tr")) == [
      "Jacket Tailoring Tweed In the plan 100 €50,000 3 €113,600",
      "Skirt Tailoring Tweed In the plan 150 €30,000 3 €113,600",
      "Blouse Sold only with Skirt Soft Silk In the plan 80 €9,600 1 €33,600",
      "Dress Soft Silk In the plan 60 €24,000 1 €33,600",
      "Trousers Tailoring Flannel In the plan 200 €30,000 0 €30,000",
      "Vest Sold only with Dress Soft Flannel Dropped 50 €5,000",
    ]

    for name in ["Dress", "Trousers", "Vest"] { tab.click("Select {name}") }
    tab.click("What if we drop 2 styles?")
    expect tab.is_visible("If we drop Trousers and Dress")
  })
}
