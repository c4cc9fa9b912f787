import calls { Edit }
import test_tabs { BrowserTab, css }
import server/scenarios
import ./account { joined, signed_in }
import ./categories { CategoryDetails }
import ./collection
import ./fabrics
import ./main { play }
import ./people { invited }
import ./showroom { Showroom, open_showroom }

test "only a director loads the sample, or removes it" with scenarios {
  play(() => {
    (director, ann) = (signed_in("director"), joined("ann"))
    expect ann.send(Server.sample.load()) fails e and e.kind is :forbidden
    director.send(Server.sample.load())
    expect ann.send(Server.fabrics.list()).size == 9
      and ann.send(Server.categories.list()).size == 6

    expect ann.send(Server.sample.remove()) fails e and e.kind is :forbidden
    director.send(Server.sample.remove())
    expect ann.send(Server.fabrics.list()).is_empty() and not ann.send(Server.sample.is_loaded())
    director.send(Server.sample.load())
  })
}

test "a real collection is neither mixed with the sample nor removed in its place" with scenarios {
  play(() => {
    room = open_showroom()
    expect room.director.send(Server.sample.load()) fails e and e.message.contains("empty plan")
    expect room.director.send(Server.sample.remove()) fails e
      and e.message.contains("isn't the sample")
    expect room.preview("Jacket").losses().size == 5
  })
}

// ## What people add to it

fn open_sample() -> Showroom {
  (director, (ann, _), (bo, _)) = (signed_in("director"), invited("ann"), invited("bo"))
  var room = Showroom { director, ann, bo, ids: Map() }
  load_for_bo(edit room)
  room
}

// Loads the sample, and gives Bo its jackets.
fn load_for_bo(edit room: Showroom) {
  room.director.send(Server.sample.load())
  for it in room.bo.send(Server.fabrics.list()) { room.ids[it.fabric.details.name] = it.fabric.id }
  for it in room.bo.send(Server.categories.list()) { room.ids[it.details.name] = it.id }
  bo_id = room.director.send(Server.people.list()).first_where(it => it.name == "bo")?.id
  jackets = CategoryDetails { name: "Jackets" }
  change = Edit.of(jackets, CategoryDetails { ..jackets, merchandiser_id: bo_id })
  _ = room.director.send(Server.categories.update(room.id("Jackets"), change))
}

fn add_jacket(edit room: Showroom, name: Str) {
  room.add_style("Jackets", room.details(name, "Worsted flannel", 10, 2, 300))
}

fn style_count(room: Showroom) -> Int { room.bo.send(Server.collection.overview()).styles.size }

fn ask(tab: BrowserTab, expected: Str) {
  tab.click("Remove the sample")
  expect tab.has_text(css("dialog"), expected)
}

const sample_warning = "This style will go when the sample is removed."

test "removing the sample counts the added styles, and is refused if another comes meanwhile"
    with scenarios, test_tabs {
  play(() => {
    var room = open_sample()
    for name in ["Blazer", "Bolero"] { add_jacket(edit room, name) }
    tab = room.director.open_tab("/")
    ask(tab, "People have added 2 styles to the sample.")
    add_jacket(edit room, "Bomber")
    tab.click("Remove it all")
    expect tab.is_visible(
      "Nothing was removed, because a style has been added since the question. Press Remove the sample again to see how many would go."
    )
    expect style_count(room) == 30

    ask(tab, "People have added 3 styles to the sample.")
    tab.click("Remove it all")
    expect tab.is_visible("The rails are empty") and style_count(room) == 0
  })
}

test "the form for a new style warns about the sample, just while that's loaded"
    with scenarios, test_tabs {
  play(() => {
    is_sample = each(false, true)
    tab = (if is_sample { open_sample() } else { open_showroom() }).bo.open_tab("/")
    tab.click("My styles")
    tab.click("Add a style")
    expect tab.has_text(css("dialog"), sample_warning) == is_sample
  })
}
