// How the screens speak of a chain.
import locale
import ../../share/chain { Chain }
import ./figures { euros_and_cents, priced }

// The styles that were chosen to be cut, or how many there are.
pub fn cut_names(chain: Chain) -> Text {
  names = chain.cut_styles().map(style => style.name)
  if names.size > 3 { figures.styles(names.size) } else { locale.list(names) }
}

pub fn round_name(round: Int) -> Text {
  if round == 0 { "The cut" } else { "Round {round}" }
}

// This is for a cut that buys something, and follows a colon.
pub fn purchases_sentence(chain: Chain) -> Text {
  lots = chain.purchases.map(purchase => "{purchase.name}, {priced(purchase.lot)}")
  total = if lots.size > 1 { " That's {euros_and_cents(chain.cost())} in all." } else { "" }
  "{lots.join("; ")}.{total}"
}
