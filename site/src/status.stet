// Where a style stands.
import ../../src/plan { Status }

pub table status_label(status: Status) -> Str {
  :in_plan => "In the plan"
  :at_risk => "At risk"
  :dropped => "Dropped"
}

pub view StatusBadge(status: Status) {
  <span class="badge" class.warning={status is :at_risk} class.danger={status is :dropped}>
    {status_label(status)}
  </span>
}

// A style leads to the cut that dropped it, or else to a preview of its own.
pub fn style_address(id: Str, cut_id: Text?) -> Href {
  if cut_id is some(cut) { "/decisions/{cut}" } else { "/what-if/{id}" }
}
