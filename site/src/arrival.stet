// Works out where the tab is, and how it came there.
import browser
import router
import ./visit { Place }

// The first of these that fits is the one that counts.
pub type Arrival =
  | after_sign_in  // The sign-in screen has been at this address since a preview was last drawn.
  | started_over   // The screen has been drawn anew, at the place where a preview last was.
  | by_history     // Back or Forward led here.
  | afresh         // A link or a reload did.

pub fn path() -> Text { router.segments().join("/") }

pub fn here() -> Place {
  entry = if window.supports("navigation") { window.navigation.current_entry?.key } else { none }
  Place { entry: entry else "", path: path() }
}

// Signing in loads the page again, so the path where it was asked for is kept in the tab's storage.
const sign_in_path_key = "interrupted"

var last_preview: Place? = none

pub fn note_sign_in() { _ = Storage.set(:tab, sign_in_path_key, path()) }

pub fn note_preview_at(place: Place) {
  @last_preview = place
  _ = Storage.set(:tab, sign_in_path_key, none)
}

pub fn how() -> Arrival {
  if Storage.get(:tab, sign_in_path_key) == path() { return :after_sign_in }
  if @last_preview == here() { return :started_over }
  if came_by_history() { :by_history } else { :afresh }
}

// The router only says `loaded` if Back or Forward had to load the page again.
fn came_by_history() -> Bool {
  if router.arrival is not :loaded { return router.arrival is :back_forward }

  // This reads it as JSON, since the tests' simulated browser has no PerformanceNavigationTiming.
  window.performance.get_entries_by_type("navigation").any(load => {
    timing = JSON.parse(load.as_json()) catch _ { panic("the browser wrote this JSON") }
    timing.get("type")?.as_text() == "back_forward"
  })
}
