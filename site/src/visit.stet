// What the director has been shown of one preview, and what they're owed because it has changed.
import json { Json }
import ./outline { Outline, difference }

// A place in the tab's history. Two links to one address lead to different entries, though an older
// browser has no name for those, and so has one place for each address.
pub data Place { entry: Text, path: Text }

// One preview, and the chain that it last showed. `unread` is the chain from before the changes
// that haven't been acknowledged, and `unrefused` from before those that haven't stopped a press.
pub data Visit { place: Place, shown: Outline, unread: Outline? = none, unrefused: Outline? = none }

pub Visit is Json

pub fn Visit.warning(self) -> Text? { difference(try @unread, @shown) }
pub fn Visit.is_refusal_due(self) -> Bool { @unrefused is not none }

pub fn Visit.showing(self, chain: Outline) -> Visit {
  if chain.hash == @shown.hash { return Visit { ..self, shown: chain } }
  Visit { ..self, shown: chain, unread: @unread else @shown, unrefused: @unrefused else @shown }
}

pub fn Visit.acknowledged(self) -> Visit { Visit { ..self, unread: none } }
pub fn Visit.after_refusal(self) -> Visit { Visit { ..self, unrefused: none } }

// A warning that was dismissed comes back if its press is still due to be refused.
pub fn Visit.resumed_at(self, place: Place) -> Visit {
  Visit { ..self, place, unread: @unread else @unrefused }
}

pub fn Visit.hashes_only(self) -> Visit {
  Visit {
    place: @place,
    shown: @shown.hash_only(),
    unread: @unread?.hash_only(),
    unrefused: @unrefused?.hash_only(),
  }
}
