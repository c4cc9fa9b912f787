// Keeps the tab's previews while the director is elsewhere, one for each place in its history.
import storage
import ./visit { Visit }

// Each is kept twice. The account's storage goes at a sign-out. The tab's doesn't, but anyone at
// the tab can read it, so it only gets hashes.
live in_full = storage.slot("previews", List<Visit>(), area: :session, shows_notice: false)
live as_hashes = storage.slot("preview-hashes", List<Visit>(), area: :tab, shows_notice: false)

// A long chain takes room, so older previews only have their hashes.
const kept_in_full = 20

pub fn save(visit: Visit) {
  @in_full.change(visits => {
    put_last(edit visits, visit)
    if visits.size > kept_in_full { _ = visits.remove(0) }
  })

  @as_hashes.change(visits => put_last(edit visits, visit.hashes_only()))
}

fn put_last(edit visits: List<Visit>, take newest: Visit) {
  visits.retain(it => it.place != newest.place)
  visits.push(newest)
}

// One that's kept in full comes before any that only has its hashes.
pub fn newest_where(is_wanted: fn(Visit) -> Bool) -> Visit? {
  @in_full.value.last_where(is_wanted) else @as_hashes.value.last_where(is_wanted)
}
