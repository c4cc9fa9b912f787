// A bar for a fabric's length, with a mark at the mill's minimum.
import ../../share/values { Meters }

// What's `left` comes first, and then the approved `surplus`, which is paler. `lost` is the length
// that a cut takes away, which is drawn hatched after them.
pub view Gauge(left: Meters, surplus: Meters, minimum: Meters, lost: Meters = 0) {
  live whole = max(left + surplus + lost, minimum)

  <div class="gauge" class.short={left + surplus < minimum} aria-hidden="true">
    <div class="left" style.width="{percent(left, @whole)}%"></div>
    <div class="surplus" style.width="{percent(surplus, @whole)}%"></div>
    <div class="lost" style.width="{percent(lost, @whole)}%"></div>
    <div class="minimum" style.inset-inline-start="{percent(minimum, @whole)}%"></div>
  </div>
}

fn percent(part: Meters, whole: Meters) -> F64 {
  if whole == 0 { 0.0 } else { F64(part.units * 1_000 / whole.units) / 10.0 }
}
