// Remembers the chain that the director previewed, while the screen follows other people's edits.
// `calls.deciding_on` won't do for this, since it overlooks a change that comes with a sign-in.
import calls { Seen }
import codec
import json { Json }
import router
import sha256
import ../../share/chain { Chain, has_changed }

pub helper deciding_on_cut(chain: Chain) {
  // This is none once the chain has changed, until a press has been refused for that.
  var previewed: Chain? = if has_changed_since_sign_out(chain) { none } else { chain }
  var was_refused = false

  task follow {
    restart on chain, @was_refused

    if @was_refused { @previewed = chain } else if @previewed != chain { @previewed = none }
    @was_refused = false
    remember(@previewed)
  }

  // The server compares this with the saved plan, which catches a change that the page hasn't had.
  pub fn seen() -> Seen<Chain> {
    // allow(unchecked-edit): a refresh never puts another chain in its place.
    Seen.of(@previewed else fail calls.invalid(has_changed).with_code("changed_elsewhere"))
  }

  pub fn start_again() { @was_refused = true }
}

// ## Signing in on a page that has been loaded afresh
// The tab's storage outlasts the session, and anyone at the tab can read it, so it only has a hash.

data Previewed { chain: Chain? }

Previewed is Json

fn path() -> Text { router.segments().join("/") }

fn fingerprint(take chain: Chain?) -> Text {
  "{path()} {codec.hex(sha256.sha256(json.encode(Previewed { chain })))}"
}

fn remember(previewed: Chain?) {
  _ = Storage.set(:tab, "previewed", fingerprint(previewed))
  _ = Storage.set(:tab, "interrupted", none)
}

// The sign-in screen calls this. If it has taken a preview's place, that preview goes on after it.
pub fn interrupt() { _ = Storage.set(:tab, "interrupted", path()) }

fn has_changed_since_sign_out(chain: Chain) -> Bool {
  previewed = Storage.get(:tab, "previewed") else return false
  Storage.get(:tab, "interrupted") == path()
    and previewed.starts_with("{path()} ")
    and previewed != fingerprint(chain)
}
