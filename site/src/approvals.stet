// The surplus that's approved for a fabric, and the director's buttons to change it.
import calls { Seen }
import widgets/dialog
import ../../share/cost { Lot }
import ../../share/values { Meters }
import ../../src/fabrics { ListedApproval, ListedFabric }
import ../../src/surplus
import ./figures { euros_and_cents, meters, priced, signed }

pub view Approvals(listed: ListedFabric, short_by: Meters?, is_director: Bool) {
  live fabric = listed.fabric
  live to_approve: Lot? = if short_by is some(length) and @fabric.details.price is some(price) {
    Lot { length, price }
  } else {
    none
  }

  fn approve(lot: Lot) {
    if await dialog.confirm(
      "Approve surplus of {@fabric.details.name}?",
      detail: "That's {priced(lot)}. You can withdraw it later.",
      accept: "Approve",
    ) {
      // allow(unchecked-edit): these are the question's figures, whatever the card has by now.
      _ = await Server.surplus.approve(@fabric.id, Seen.of(lot))
    }
  }

  fn withdraw(take approval: ListedApproval) {
    if await dialog.confirm(
      "Withdraw {meters(approval.lot.length)} of {@fabric.details.name}?",
      detail: "That drops nothing, but it may put styles at risk.",
      accept: "Withdraw",
      is_destructive: true,
    ) {
      await Server.surplus.withdraw(@fabric.id, approval.id)
    }
  }

  if is_director {
    // If this button went, its open question would go too, with no word of why.
    <button hidden={@to_approve is none} on.click={await approve(@to_approve else return)}>
      if @to_approve is some(lot) {
        "Approve {meters(lot.length)} for {euros_and_cents(lot.cost())}"
      }
    </button>
    if short_by is not none and @to_approve is none {
      <p class="muted">"To approve what it lacks, give it a price."</p>
    }
  }
  if not listed.approvals.is_empty() {
    <ul class="list approvals" aria-label="Approvals of {@fabric.details.name}">
      for approval in listed.approvals.sorted_by(it => it.withdrawn is not none) {
        <li>
          <div>
            <span class.struck={approval.withdrawn is not none}>{priced(approval.lot)}</span>
            <small>"Approved by {signed(approval.given)}"</small>
            if approval.withdrawn is some(withdrawal) {
              <small>"Withdrawn by {signed(withdrawal)}"</small>
            }
          </div>
          if is_director and approval.withdrawn is none {
            <button
              class="ghost small"
              aria-label="Withdraw {meters(approval.lot.length)} of {@fabric.details.name}"
              on.click={await withdraw(approval)}
            >
              "Withdraw"
            </button>
          }
        </li>
      }
    </ul>
  }
}
