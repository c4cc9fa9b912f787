// What people enter, and its limits. A form shows the message that follows each `where`.

pub type Name = Text
  where not it.is_blank() and it.char_count() <= 60, "Enter a name of up to 60 characters."

pub type Minimum = Int where 0 <= it <= 1_000_000, "Enter whole meters, from 0 to 1,000,000."

pub type Meters = Decimal(2)
pub type MetersEach = Meters where 0.01 <= it <= 50, "Enter a length from 0.01 to 50 meters."
pub type Price = Int where 0 <= it <= 100_000, "Enter whole euros, from 0 to 100,000."
pub type Quantity = Int where 0 <= it <= 100_000, "Enter a whole number, from 0 to 100,000."

pub type Euros = Decimal(2)
pub type MeterPrice = Euros where 0.01 <= it <= 10_000, "Enter a price from 0.01 to 10,000 euros."

pub type Note = Text where it.char_count() <= 500, "Keep the note to 500 characters."
