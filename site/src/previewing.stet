// Decides whether a press of the cut button is refused, while the screen follows other people's
// edits, and after the director has been elsewhere. `calls.deciding_on` won't do for this, since it
// overlooks a change that comes with a sign-in or with Back.
import calls { Seen }
import router
import ../../share/chain { Chain, has_changed }
import ./arrival
import ./outline { Outline }
import ./visit { Visit }
import ./visit_storage

// A press reports its refusal here, for `follow` to count. It can't do that itself, since the chain
// that came with the refusal hasn't been drawn yet, and would make a second one due. This is
// outside the screen, which may have started over while the press was waiting for its answer.
var has_refusal_to_count = false

pub helper deciding_on_cut(chain: Chain) {
  var visit: Visit? = none
  var shown: Chain? = none  // The chain that `visit` last showed, in full.

  pub live warning = @visit?.warning()

  // While another screen loads, the address and the place in the history are already that one's.
  task follow {
    run while router.shown_url() == router.url
    restart on chain, @has_refusal_to_count

    outline = Outline.of(chain)
    current = (@visit else resume_or_begin(outline)).showing(outline)
    keep(if @has_refusal_to_count { current.after_refusal() } else { current })
    @has_refusal_to_count = false
    @shown = chain
  }

  fn keep(current: Visit) {
    @visit = current
    visit_storage.save(current)
    arrival.note_preview_at(current.place)
  }

  // The server compares this with the saved plan, which catches a change that the page hasn't had.
  pub fn seen() -> Seen<Chain> {
    if @visit?.is_refusal_due() == false and @shown is some(previewed) {
      // allow(unchecked-edit): a refresh that changes the chain makes a refusal due.
      return Seen.of(previewed)
    }

    fail calls.invalid(has_changed).with_code("changed_elsewhere")
  }

  // The page's refusal counts just as the server's does, but not once the director has left.
  pub fn report_refusal() { @has_refusal_to_count = @visit?.place.path == arrival.path() }

  pub fn acknowledge() {
    if @visit is some(current) { keep(current.acknowledged()) }
  }
}

// Which preview goes on, if any, depends only on how the tab arrived.
fn resume_or_begin(shown: Outline) -> Visit {
  place = arrival.here()
  left_here = visit_storage.newest_where(it => it.place == place)
  left = match arrival.how() {
    :after_sign_in => left_here else visit_storage.newest_where(it => it.place.path == place.path)
    :started_over | :by_history => left_here
    :afresh => none
  }

  left?.resumed_at(place) else Visit { place, shown }
}
