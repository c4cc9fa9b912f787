// Remembers what the director previewed, while the screen follows other people's edits, and while
// they're elsewhere. `calls.deciding_on` won't do for this, since it overlooks a change that comes
// with a sign-in or with Back.
import browser
import calls { Seen }
import json { Json }
import router
import storage
import ../../share/chain { Chain, has_changed }
import ./outline { Outline, difference }

// This is outside the screen, which may have started over by the time that a refusal comes.
var was_refused = false

pub helper deciding_on_cut(chain: Chain) {
  var visit: Visit? = none

  // This is none once the chain has changed, until a press has been refused for that.
  var previewed: Chain? = none

  pub live change = @visit?.unread_change()

  // While another screen loads, the address and the place in the history are already that one's.
  task follow {
    run while router.shown_url() == router.url
    restart on chain, @was_refused

    shown = Outline.of(chain)
    var current = (@visit else arrive(shown)).showing(shown)
    if @was_refused { current.unrefused = none }
    @was_refused = false
    @previewed = if current.unrefused is none { chain } else { none }
    keep(current)
  }

  fn keep(current: Visit) {
    @visit = current
    remember(current)
  }

  // The server compares this with the saved plan, which catches a change that the page hasn't had.
  pub fn seen() -> Seen<Chain> {
    // allow(unchecked-edit): a refresh never puts another chain in its place.
    Seen.of(@previewed else fail calls.invalid(has_changed).with_code("changed_elsewhere"))
  }

  // A refusal that comes once the director has left doesn't count.
  pub fn start_again() { @was_refused = @visit?.place.path == path() }

  pub fn acknowledge() {
    if @visit is some(current) { keep(Visit { ..current, unread: none }) }
  }
}

// A place in the tab's history. Two links to one address lead to different entries, though an older
// browser has no name for those, and so has one place for each address.
data Place { entry: Text, path: Text }

// One preview, and the chain that it last showed. `unread` is the chain from before the changes
// that haven't been acknowledged, and `unrefused` from before those that haven't stopped a press.
data Visit { place: Place, shown: Outline, unread: Outline? = none, unrefused: Outline? = none }

Visit is Json

fn Visit.showing(self, chain: Outline) -> Visit {
  if chain.hash == @shown.hash { return Visit { ..self, shown: chain } }
  Visit { ..self, shown: chain, unread: @unread else @shown, unrefused: @unrefused else @shown }
}

fn Visit.unread_change(self) -> Text? { difference(try @unread, @shown) }

fn Visit.hashes_only(self) -> Visit {
  Visit {
    place: @place,
    shown: @shown.hash_only(),
    unread: @unread?.hash_only(),
    unrefused: @unrefused?.hash_only(),
  }
}

// ## Coming back
// A screen's vars don't outlast a link, and even start over when Back finds a new chain.

// The account's storage goes at a sign-out. The tab's doesn't, but anyone at the tab can read it.
live in_full = storage.slot("previews", List<Visit>(), area: :session, shows_notice: false)
live as_hashes = storage.slot("preview-hashes", List<Visit>(), area: :tab, shows_notice: false)

// A long chain takes room, so older previews only have their hashes.
const kept_in_full = 20

// A screen that starts over in the same place goes on with its preview, however it was opened.
var last_drawn: Place? = none

fn path() -> Text { router.segments().join("/") }

fn here() -> Place {
  entry = if window.supports("navigation") { window.navigation.current_entry?.key } else { none }
  Place { entry: entry else "", path: path() }
}

fn remember(visit: Visit) {
  @in_full.change(visits => {
    put_last(edit visits, visit)
    if visits.size > kept_in_full { _ = visits.remove(0) }
  })

  @as_hashes.change(visits => put_last(edit visits, visit.hashes_only()))
  @last_drawn = visit.place
  _ = Storage.set(:tab, "interrupted", none)
}

fn put_last(edit visits: List<Visit>, take newest: Visit) {
  visits.retain(it => it.place != newest.place)
  visits.push(newest)
}

// The sign-in screen calls this. If it has taken a preview's place, that preview goes on after it.
pub fn interrupt() { _ = Storage.set(:tab, "interrupted", path()) }

// Goes on with the preview that was left here, or else begins a new one.
fn arrive(shown: Outline) -> Visit {
  place = here()
  left = left_at(place) else return Visit { place, shown }
  Visit { ..left, place, unread: left.unread else left.unrefused }
}

fn left_at(place: Place) -> Visit? {
  visits = @as_hashes.value + @in_full.value
  same_place = copy visits.last_where(it => it.place == place)
  if Storage.get(:tab, "interrupted") == place.path {
    return same_place else visits.last_where(it => it.place.path == place.path)
  }

  if @last_drawn == place or came_by_history() { same_place } else { none }
}

// The router only says `loaded` if Back or Forward had to load the page again.
fn came_by_history() -> Bool {
  if router.arrival is not :loaded { return router.arrival is :back_forward }

  // This reads it as JSON, since the tests' simulated browser has no PerformanceNavigationTiming.
  window.performance.get_entries_by_type("navigation").any(load => {
    timing = JSON.parse(load.as_json()) catch _ { panic("the browser wrote this JSON") }
    timing.get("type")?.as_text() == "back_forward"
  })
}
