// What people enter, and its limits. A form shows the message that follows each `where`.

pub type Name = Text
  where not it.is_blank() and it.char_count() <= 60, "Enter a name of up to 60 characters."

pub type Minimum = Int where 0 <= it <= 1_000_000, "Enter whole meters, from 0 to 1,000,000."
