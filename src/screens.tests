// What every screen has to get right, whatever is on it.
import test_tabs { css, open_tab, wait }
import server/scenarios
import ./cuts
import ./main { play }
import ./testing/showroom { open_priced_showroom, open_showroom }

test "no screen runs off a phone, even with the longest names" with scenarios, test_tabs {
  set_time_limit(2m)
  play(() => {
    var room = open_showroom()
    (cloth, coat) = ("M".repeat(60), "W".repeat(60))
    room.add_fabric(cloth, 1_000_000)
    room.add_style("Tailoring", room.details(coat, cloth, 100_000, 50, 100_000, needs: "Jacket"))
    room.add_style("Soft", room.details("Belt", cloth, 1, 0.01, 1, needs: coat))
    room.edit_fabric(cloth, it => { (it.mill, it.price) = ("L".repeat(60), 9_999.99) })
    cut_id = room.cut(coat)
    room.director.send(Server.cuts.undo(cut_id))
    room.add_style("Soft", room.details("Cap", cloth, 1, 0.01, 1))
    buying_id = room.cut(coat, buying: [cloth])
    room.director.send(Server.cuts.undo(buying_id))

    tab = room.director.open_tab("/")
    tab.resize(390, 800)
    addresses: List<Text> = [
      "/",
      "/?show=list",
      "/fabrics",
      "/orders",
      "/team",
      "/account",
      "/decisions",
      "/decisions/{cut_id}",
      "/what-if/{room.id("Jacket")}",
      "/categories/{room.id("Tailoring")}",
      "/what-if/{room.id(coat)},buy-{room.id(cloth)}",
      "/decisions/{buying_id}",
    ]
    too_wide = addresses.filter(address => {
      tab.visit(address)
      tab.overflows_horizontally(css("html"))
    })

    expect too_wide == []
  })
}

test "on a phone, a chain's drawing starts large enough to read, with the cut in view"
    with scenarios, test_tabs {
  set_time_limit(2m)
  play(() => {
    room = open_showroom()
    tab = room.director.open_tab("/")
    tab.resize(each(320, 390, 1280), 800)
    tab.visit("/what-if/{room.id("Jacket")}")
    frame = tab.bounding_box(css(".zoomable-frame"))
    for text in ["The cut", "Jacket", "175 m short"] {
      words = tab.bounding_box(css(".threads text", text: text))
      expect 11.0 <= words.height <= 22.0
      expect frame.x <= words.x and words.x + words.width <= frame.x + frame.width
      expect frame.y <= words.y and words.y + words.height <= frame.y + frame.height
    }
  })
}

test "on a phone, the ways to break a chain stay in view as they're chosen"
    with scenarios, test_tabs {
  set_time_limit(2m)
  play(() => {
    room = open_priced_showroom()
    tab = room.director.open_tab("/what-if/{room.id("Jacket")}")
    tab.resize(390, 800)
    for button in ["Buy up to the minimum of Tweed", "Take back Tweed"] {
      tab.click(button)
      wait(1s)
      expect tab.is_focused(css("#ways")) and 52.0 <= tab.bounding_box(css("#ways")).y <= 700.0
    }
  })
}

test "a visitor is asked to sign in, and a merchandiser is kept off the team's screen"
    with scenarios, test_tabs {
  play(() => {
    room = open_showroom()
    visitor = open_tab("/what-if/{room.id("Jacket")}", browser: "visitor")
    expect visitor.is_visible("Sign in") and not visitor.screen().contains("Tweed")

    tab = room.ann.open_tab("/")
    expect tab.texts(css("nav a")) == ["Collection", "My styles", "Fabrics", "Orders", "Decisions"]
    tab.visit("/team")
    expect tab.is_visible("Go to the collection") and not tab.screen().contains("@example.com")
  })
}
