// As much of a chain as it takes to tell that it has changed, and to say how.
import codec
import json { Json }
import locale
import sha256
import ../../share/chain { Chain }
import ../../share/values { Euros }
import ./figures { euros_and_cents, whole_euros }

// `styles` has the id and the name of each that falls.
pub data Totals { styles: List<(Text, Text)>, sales: Int, cost: Euros }

pub data Outline { hash: Text, totals: Totals? }

pub Outline is Json

data Hashed { chain: Chain }

Hashed is Json

pub fn Outline.of(chain: Chain) -> Outline {
  styles = chain.losses().map(loss => (loss.id, loss.name))
  Outline {
    hash: codec.hex(sha256.sha256(json.encode(Hashed { chain }))),
    totals: Totals { styles, sales: chain.sales(), cost: chain.cost() },
  }
}

pub fn Outline.hash_only(self) -> Outline { Outline { hash: @hash, totals: none } }

pub fn difference(earlier: Outline, later: Outline) -> Text {
  if earlier.hash == later.hash { return "It has since changed back." }
  (some(before), some(now)) =
    (earlier.totals, later.totals) else return "It isn't the chain that was previewed here before."

  var sentences = List<Text>()
  (added, spared) = (only_in(now, before), only_in(before, now))
  if not added.is_empty() { sentences.push("It now also takes {locale.list(added)}.") }
  if not spared.is_empty() { sentences.push("It no longer takes {locale.list(spared)}.") }
  if now.sales != before.sales {
    sentences.push(
      "The sales lost went from {whole_euros(before.sales)} to {whole_euros(now.sales)}."
    )
  }

  if now.cost != before.cost {
    sentences.push(
      "The cost of its surplus went from {euros_and_cents(before.cost)} to {euros_and_cents(now.cost)}."
    )
  }

  if sentences.is_empty() {
    "The same styles fall, but some details differ."
  } else {
    sentences.join(" ")
  }
}

fn only_in(totals: Totals, other: Totals) -> List<Text> {
  others = Set.of(other.styles.map(((id, _)) => id))
  totals.styles.filter(((id, _)) => not others.has(id)).map(((_, name)) => name)
}
