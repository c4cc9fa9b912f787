import test_tabs { BrowserTab, becomes_true, css, open_blank_tab, role }
import server/scenarios
import ./fabrics
import ./main { play }
import ./testing/accounts { sign_in_by_form }
import ./testing/showroom { open_showroom }

fn lines(tab: BrowserTab) -> List<Text> { tab.texts(css("tbody tr")) }

test "anyone can read a category, but only its merchandiser gets the fields"
    with scenarios, test_tabs {
  play(() => {
    room = open_showroom()
    _ = room.cut("Trousers")
    tab = each(copy room.ann, copy room.director).open_tab("/")
    tab.click("Soft")
    expect tab.is_visible("Only bo can edit these styles.") and tab.count(css("main input")) == 0
    expect lines(tab) == [
      "Blouse Sold only with Skirt Silk 1.5 m each · 50 m to spare In the plan €120 80 €9,600",
      "Dress Silk 3 m each · 50 m to spare In the plan €400 60 €24,000",
      "Vest Sold only with Dress Flannel 1 m each Dropped €100 50 €5,000",
    ]
    expect tab.texts(css(".stats > div"))
      == ["Expected sales €33,600", "Pieces 140", "In the plan 2 styles", "At risk 0 styles"]
  })
}

test "a merchandiser sees what a quantity does to the fabric, and then saves it"
    with scenarios, test_tabs {
  play(() => {
    tab = open_showroom().bo.open_tab("/")
    tab.click("My styles")
    tab.type("Quantity of Dress", "lots")
    tab.click("Save Dress")
    expect tab.has_text(css("tbody"), "Enter a whole number")

    tab.type("Quantity of Dress", "40")
    expect tab.is_visible("Leaves 10 m short")
    tab.press("enter")
    expect lines(tab) == [
      "Blouse Sold only with Skirt Silk 1.5 m each · 10 m short At risk €120 €9,600 Edit Remove",
      "Dress Needed by Vest Silk 3 m each · 10 m short At risk €400 €16,000 Edit Remove",
      "Vest Sold only with Dress Flannel 1 m each · 50 m to spare At risk €100 €5,000 Edit Remove",
    ]
  })
}

test "a merchandiser whose style is cut while they save is told so" with scenarios, test_tabs {
  play(() => {
    room = open_showroom()
    tab = room.bo.open_tab("/categories/{room.id("Soft")}")
    tab.type("Quantity of Dress", "500")
    tab.set_network(:late_request(2s))
    tab.click("Save Dress")
    _ = room.cut("Jacket")
    expect becomes_true(15s, () => tab.has_text(css("body"), "That style has been dropped"))
    expect becomes_true(15s, () => lines(tab)[1].ends_with("Dropped €400 60 €24,000"))
  })
}

test "a merchandiser adds a style that needs another's, and later frees it"
    with scenarios, test_tabs {
  play(() => {
    room = open_showroom()
    tab = room.ann.open_tab("/categories/{room.id("Tailoring")}")
    tab.click("Add a style")
    expect tab.attribute("Meters per piece", "inputmode") == "decimal"  // A phone's keypad
    tab.type("Name", "Dress")
    tab.click("Coat")
    tab.type("Fabric", "Tweed")
    tab.type("Meters per piece", each("2.75", "2,75"))
    tab.type("Wholesale price (€)", "600")
    tab.type("Expected quantity", "10")
    tab.type("Sold only with", "blo")
    tab.click(role(:option, "Blouse"))
    tab.click("Add")
    expect tab.is_visible("There's already a style with that name.")
    tab.type("Name", "Cape")
    tab.click("Add")
    expect lines(tab)[0]
      == "Cape Sold only with Blouse Tweed 2.75 m each · 52.5 m to spare In the plan €600 €6,000 Edit Remove"

    tab.click("Edit Cape")
    expect tab.value("Sold only with") == "Blouse" and tab.is_checked("Coat")
    tab.type("Sold only with", "")
    tab.type("Fabric", "Silk")
    tab.click("Save")
    expect lines(tab)[0]
      == "Cape Silk 2.75 m each · 77.5 m to spare In the plan €600 €6,000 Edit Remove"
  })
}

test "meters per piece may be written with a comma, within the same limits"
    with scenarios, test_tabs {
  play(() => {
    room = open_showroom()
    tab = room.ann.open_tab("/categories/{room.id("Tailoring")}")
    typed = each("2,25", "2.25", "2,255", "2,2,5", "50,01")
    is_fair = typed is "2,25" | "2.25"
    tab.click("Edit Jacket")
    tab.type("Meters per piece", typed)
    tab.click("Save")
    expect tab.count(css(".field-error")) == if is_fair { 0 } else { 1 }
    tweed = room.ann.send(Server.fabrics.list()).first_where(it => it.fabric.id == room.id("Tweed"))
    expect tweed?.planned == if is_fair { Meters.units(450_00) } else { Meters.units(425_00) }
  })
}

// What may be typed, with _ for the decimal mark, and the centimeters that it means if it's
// allowed.
const lengths: List<(Text, Int?)> = [
  ("0_01", 1), ("1_5", 150), ("_5", 50), ("3_", 300), (" 12_75 ", 1275), ("50_00", 5000),
  ("0_00", none), ("50_01", none), ("-1_5", none), ("1_000", none), ("0_025", none),
  ("1_2_5", none), ("1.2_5", none), ("1,2_5", none), ("_", none),
]

test "in any language, a comma in a length counts just as a point does" with scenarios, test_tabs {
  set_time_limit(2m)
  play(() => {
    room = open_showroom()
    tab = open_blank_tab()
    tab.set_language(each("en-US", "it-IT", "de-CH"))
    tab.visit("/categories/{room.id("Tailoring")}")
    sign_in_by_form(tab, "ann", "a-password")
    mark = each(".", ",")
    var saved = 200
    for (written, centimeters) in lengths {
      tab.click("Edit Jacket")
      tab.type("Meters per piece", written.replace("_", mark))
      tab.click("Save")
      expect (tab.count(css(".field-error")) == 1) == (centimeters is none)
      if centimeters is none { tab.click("Cancel") }
      saved = centimeters else saved
      jacket = copy room.ann.send(Server.worksheet.of_category(room.id("Tailoring"))).lines[0]
      expect jacket.details.meters_each.units == saved
    }
  })
}

// Bo's category has his three styles, and this many scarves.
fn long_worksheet(scarves: Int) -> BrowserTab {
  var room = open_showroom()
  for at in 0..scarves {
    room.add_style("Soft", room.details("Scarf {at}", "Silk", at, 1, at))
  }

  room.bo.open_tab("/categories/{room.id("Soft")}")
}

test "a quantity that isn't saved yet lasts through sorting a long category"
    with scenarios, test_tabs {
  play(() => {
    tab = long_worksheet(30)
    tab.type("Quantity of Dress", "70")
    tab.click("Style")
    tab.click("Style")
    expect tab.value("Quantity of Dress") == "70"
  })
}

// A typed quantity is kept by its row, so this fails for anything that stops drawing a row.
test "however long a category is, and however its rows move, every typed quantity stays"
    with scenarios, test_tabs {
  set_time_limit(2m)
  play(() => {
    scarves = each(2, 23, 110)
    tab = long_worksheet(scarves)
    names: List<Text> = ["Blouse", "Dress", "Scarf 0", "Scarf {scarves - 1}"]
    for at, name in names { tab.type("Quantity of {name}", "{700 + at}") }

    for heading in ["Style", "Fabric", "Status", "Price", "Sales", "Quantity", "Quantity"] {
      tab.click(heading)
      expect names.map(name => tab.value("Quantity of {name}")) == ["700", "701", "702", "703"]
    }

    // The largest quantity comes first now, so saving this one moves its row past all the others.
    tab.click("Save Scarf 0")
    expect lines(tab)[0].starts_with("Scarf 0 ") and lines(tab).size == scarves + 3
    expect names.map(name => tab.value("Quantity of {name}")) == ["700", "701", "702", "703"]
  })
}
