// What it means for a fabric to be short, for the server and the page alike.
import ./values { Meters }

// How far below its minimum a fabric is, given how many styles are on it and what it has to spare.
// Returns none if it isn't short. One with no styles never is, since none of it has to be ordered.
pub fn short_by(style_count: Int, spare: Meters) -> Meters? {
  if style_count > 0 and spare < 0 { -spare } else { none }
}
