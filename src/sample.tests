import calls { Edit }
import test_tabs { BrowserTab, css, wait }
import server/scenarios
import ./categories
import ./collection
import ./fabrics
import ./main { play }
import ./testing/accounts { invited, joined, signed_in }
import ./testing/showroom { Showroom, open_showroom }

test "only a director loads the sample, or removes it" with scenarios {
  play(() => {
    (director, ann) = (signed_in("director"), joined("ann"))
    expect ann.send(Server.sample.load()) fails e and e.kind is :forbidden
    director.send(Server.sample.load())
    expect ann.send(Server.fabrics.list()).size == 9
      and ann.send(Server.categories.list()).size == 6
    expect ann.send(Server.fabrics.list()).all(it => it.fabric.details.price is not none)

    expect ann.send(Server.sample.remove([])) fails e and e.kind is :forbidden
    director.send(Server.sample.remove([]))
    expect ann.send(Server.fabrics.list()).is_empty() and not ann.send(Server.sample.is_loaded())
    director.send(Server.sample.load())
  })
}

test "a real collection is neither mixed with the sample nor removed in its place" with scenarios {
  play(() => {
    room = open_showroom()
    expect room.director.send(Server.sample.load()) fails e and e.message.contains("empty plan")
    expect room.director.send(Server.sample.remove([])) fails e
      and e.message.contains("isn't the sample")
    expect room.preview("Jacket").losses().size == 5
  })
}

// ## What people add to it

fn open_sample() -> Showroom {
  (director, (ann, _), (bo, _)) = (signed_in("director"), invited("ann"), invited("bo"))
  var room = Showroom { director, ann, bo, ids: Map() }
  load_for_bo(edit room)
  room
}

// Loads the sample, and gives Bo its jackets.
fn load_for_bo(edit room: Showroom) {
  room.director.send(Server.sample.load())
  for it in room.bo.send(Server.fabrics.list()) { room.ids[it.fabric.details.name] = it.fabric.id }
  for it in room.bo.send(Server.categories.list()) { room.ids[it.details.name] = it.id }
  for it in room.bo.send(Server.collection.overview()).styles { room.ids[it.name] = it.id }
  room.hand_over("Jackets", to: "bo")
}

fn add_jacket(edit room: Showroom, name: Str) {
  room.add_style("Jackets", room.details(name, "Worsted flannel", 10, 2, 300))
}

fn style_count(room: Showroom) -> Int { room.bo.send(Server.collection.overview()).styles.size }

fn ask(tab: BrowserTab, expected: Str) {
  tab.click("Remove the sample")
  expect tab.has_text(css("dialog"), expected)
}

const sample_warning = "This style will go when the sample is removed."

test "removing the sample counts the added styles, and is refused if another comes meanwhile"
    with scenarios, test_tabs {
  play(() => {
    var room = open_sample()
    for name in ["Blazer", "Bolero"] { add_jacket(edit room, name) }
    tab = room.director.open_tab("/")
    ask(tab, "People have added 2 styles to the sample.")
    add_jacket(edit room, "Bomber")
    tab.click("Remove it all")
    expect tab.is_visible(
      "Nothing was removed, because a style has been added since the question. Press Remove the sample again to see how many would go."
    )
    expect style_count(room) == 30

    ask(tab, "People have added 3 styles to the sample.")
    tab.click("Remove it all")
    expect tab.is_visible("The rails are empty") and style_count(room) == 0
  })
}

test "the form for a new style warns about the sample, just while that's loaded"
    with scenarios, test_tabs {
  play(() => {
    is_sample = each(false, true)
    tab = (if is_sample { open_sample() } else { open_showroom() }).bo.open_tab("/")
    tab.click("My styles")
    tab.click("Add a style")
    expect tab.has_text(css("dialog"), sample_warning) == is_sample
  })
}

// What others may do between the question and its answer.
type Meanwhile = nothing | add | add_and_cut | edit_and_cut | load_again_and_add_as_many

test "the answer removes the sample just if its question counted every added style"
    with scenarios, test_tabs {
  set_time_limit(2m)
  play(() => {
    var room = open_sample()
    (added, meanwhile) = (each(0..3), each(Meanwhile.all))
    for at in 0..added { add_jacket(edit room, "Blazer {at}") }
    if added == 2 { _ = room.cut("Blazer 0") }

    // Renaming one of the sample's styles, or taking its name, has no effect on which were added.
    room.edit_style(room.bo, "Brera jacket", it => { it.name = "Our jacket" })
    room.ids["Our jacket"] = room.id("Brera jacket")

    tab = room.director.open_tab("/")
    ask(tab, ["Nobody has added any styles", "added 1 style ", "added 2 styles"][added])
    match meanwhile {
      :nothing => {}
      :add | :add_and_cut => {
        add_jacket(edit room, "Brera jacket")
        if meanwhile is :add_and_cut { _ = room.cut("Brera jacket") }
      }
      :edit_and_cut => {
        room.set_quantity(room.bo, "Our jacket", 220, 200)
        _ = room.cut("Our jacket")
      }
      :load_again_and_add_as_many => {
        tab.set_network(:offline)  // If the page saw the sample go, the question would go too.
        other = room.director.open_tab("/", browser: "other")
        other.click("Remove the sample")
        other.click("Remove it all")
        load_for_bo(edit room)
        for at in 0..added { add_jacket(edit room, "Blazer {at}") }
        tab.set_network(:ok)
      }
    }

    wait(15s)  // The page catches up, behind the question.
    before = style_count(room)
    tab.click("Remove it all")
    has_uncounted =
      meanwhile is :add | :add_and_cut or (meanwhile is :load_again_and_add_as_many and added > 0)
    expect style_count(room) == if has_uncounted { before } else { 0 }
  })
}
