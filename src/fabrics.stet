// The fabrics, and the least of each that its mill will supply.
import server/backend { Staff, Tx, User }
import ../share/looks { Color }
import ../share/values { Minimum, Name }
import ./state { Fabric, State }

pub data FabricDetails { name: Name, mill: Name, color: Color = :camel, minimum: Minimum }
pub data ListedFabric { key id: Text, details: FabricDetails }

fn details_of(fabric: Fabric) -> FabricDetails {
  FabricDetails {
    name: fabric.name,
    mill: fabric.mill,
    color: fabric.color,
    minimum: fabric.minimum,
  }
}

fn to_fabric(details: FabricDetails) -> Fabric {
  Fabric { name: details.name, mill: details.mill, color: details.color, minimum: details.minimum }
}

export query list(user: User, db: State) -> List<ListedFabric> {
  var listed = List<ListedFabric>()
  for id, fabric in db.all_fabrics(user) {
    listed.push(ListedFabric { id, details: details_of(fabric) })
  }

  listed
}

export mutation add(_director: Staff, edit db: State, edit tx: Tx, details: FabricDetails) -> Text {
  id = tx.new_id()
  db.put_fabric(id, to_fabric(details))
  id
}
