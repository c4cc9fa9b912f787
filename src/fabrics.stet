// The fabrics, and the least of each that its mill will supply.
import calls { Edit, Seen }
import server/backend { Staff, Tx, User }
import ../share/cost { Lot }
import ../share/looks { Color, Shape }
import ../share/values { MeterPrice, Meters, Minimum, Name }
import ./plan { Plan }
import ./signature { Signature }
import ./state { Fabric, State }

pub data FabricDetails {
  name: Name,
  mill: Name,
  color: Color = :camel,
  minimum: Minimum,
  price: MeterPrice? = none,
}

pub data SavedFabric { key id: Text, details: FabricDetails }

// A style in the plan, and how much of the fabric it takes.
pub data Use { key id: Text, name: Text, shape: Shape, length: Meters }

pub data ListedApproval { key id: Text, lot: Lot, given: Signature, withdrawn: Signature? }

// `spare` counts the approved `surplus`, and is negative if the fabric is short.
pub data ListedFabric {
  fabric: SavedFabric,
  minimum: Meters,
  planned: Meters,
  surplus: Meters,
  spare: Meters,
  styles: List<Use>,
  approvals: List<ListedApproval>,
  may_remove: Bool,
}

pub fn details_of(fabric: Fabric) -> FabricDetails {
  FabricDetails {
    name: fabric.name,
    mill: fabric.mill,
    color: fabric.color,
    minimum: fabric.minimum,
    price: fabric.price,
  }
}

fn to_fabric(details: FabricDetails) -> Fabric {
  FabricDetails { name, mill, color, minimum, price } = details
  Fabric { name, mill, color, minimum, price }
}

// Those with the least to spare come first, and those that no style needs come last.
export query list(user: User, db: State) -> List<ListedFabric> {
  plan = db.plan(user)
  plan.fabrics
    .map((id, fabric) => listed(db, plan, id, fabric))
    .sorted_by(it => (it.styles.is_empty(), it.spare.units))
}

fn listed(db: State, plan: Plan, id: Text, fabric: Fabric) -> ListedFabric {
  styles = plan.made_of(id).map(entry => {
    details = entry.style.details
    Use { id: entry.id, name: details.name, shape: details.shape, length: entry.style.length() }
  })

  ListedFabric {
    fabric: SavedFabric { id, details: details_of(fabric) },
    minimum: fabric.least_length(),
    planned: plan.planned_length(id),
    surplus: plan.surplus(id),
    spare: plan.spare_length(id),
    styles: styles.sorted_by(style => -style.length.units),
    approvals: approvals_of(db, plan, id),
    may_remove: not plan.styles.any((_, style) => style.details.fabric_id == id),
  }
}

fn approvals_of(db: State, plan: Plan, fabric_id: Str) -> List<ListedApproval> {
  var found = List<ListedApproval>()
  for key, approval in plan.approvals {
    if key.0 != fabric_id { continue }
    (given, withdrawn) =
      (Signature.of(db, approval.given), approval.withdrawn.map(act => Signature.of(db, act)))
    found.push(ListedApproval { id: key.1, lot: approval.lot, given, withdrawn })
  }

  found
}

export mutation add(_: Staff, edit db: State, edit tx: Tx, details: FabricDetails) -> Text {
  id = tx.new_id()
  db.put_fabric(id, to_fabric(details))
  id
}

export mutation update(
  director: Staff,
  edit db: State,
  id: Text,
  change: Edit<FabricDetails>,
) -> FabricDetails {
  details = change.over(details_of(db.fabric(User.of_staff(director), id)))
  db.put_fabric(id, to_fabric(details))
  details
}

export mutation remove(director: Staff, edit db: State, seen: Seen<SavedFabric>) {
  id = seen.value.id
  seen.check_unchanged(SavedFabric {
    id,
    details: details_of(db.fabric(User.of_staff(director), id)),
  })

  db.remove_fabric(id)
}
