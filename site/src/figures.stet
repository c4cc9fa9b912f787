// How amounts and signatures are written.
import locale
import ../../share/cost { Lot }
import ../../share/values { Euros, Meters }
import ../../src/signature { Signature }

// Sales and the prices of styles are in whole euros.
pub fn whole_euros(amount: Int) -> Text { locale.money(amount, "EUR", decimals: 0) }

// A fabric's price or cost shows its cents, if there are any.
pub fn euros_and_cents(amount: Euros) -> Text {
  locale.money(amount, "EUR", decimals: if amount.units % 100 == 0 { 0 } else { 2 })
}

// A length keeps its centimeters, so that one just below a minimum never reads as reaching it.
pub fn meters(length: Meters) -> Text { "{locale.number(length, max_decimals: 2)} m" }

// How far a fabric is above its minimum, or below it.
pub fn margin(spare: Meters) -> Text {
  if spare < 0 { "{meters(-spare)} short" } else { "{meters(spare)} to spare" }
}

pub fn priced(lot: Lot) -> Text {
  "{meters(lot.length)} for {euros_and_cents(lot.cost())}, at {euros_and_cents(lot.price)} a meter"
}

// This follows a fabric's planned length.
pub fn plus_surplus(surplus: Meters) -> Text {
  if surplus == 0 { "" } else { ", plus {meters(surplus)} of surplus" }
}

pub fn signed(signature: Signature) -> Text { "{signature.name}, {locale.date_time(signature.at)}" }

pub fn pieces(count: Int) -> Text {
  "{locale.number(count)} {if count == 1 { "piece" } else { "pieces" }}"
}

pub fn styles(count: Int) -> Text { count.with_noun("style", "styles") }

pub view Stat(label: Str, figure: Str, detail: Str = "") {
  <div>
    <dt>{label}</dt>
    <dd>{figure}</dd>
    if not detail.is_empty() { <dd>{detail}</dd> }
  </div>
}
