// The consequences of a cut, as the director previews them and as they're recorded.
import ./cost { Lot }
import ./looks { Color, Shape }
import ./values { Euros, Meters }

// A style that falls. `sales` is in euros.
pub data Loss {
  key id: Text,
  name: Text,
  shape: Shape,
  color: Color,
  category: Text,
  fabric_id: Text,
  quantity: Int,
  sales: Int,
}

// A fabric that's below its minimum, even with the `surplus` that's approved. It had `planned`
// before the cut, and has `left` once the earlier rounds have fallen.
pub data Shortfall {
  fabric_id: Text,
  name: Text,
  color: Color,
  minimum: Meters,
  planned: Meters,
  left: Meters,
  surplus: Meters = 0,
}

pub fn Shortfall.short_by(self) -> Meters { @minimum - @left - @surplus }

pub data Partner { id: Text, name: Text }
pub type Cause = cut | fabric(Shortfall) | partner(Partner)

// The styles that fall in one round, for one cause.
pub data Link { cause: Cause, losses: List<Loss> }

// Surplus that's approved with a cut, to bring a fabric up to its minimum.
pub data Purchase { key fabric_id: Text, name: Text, lot: Lot }

// Round 0 is the cut itself. The rounds are what falls once the `purchases` are counted.
pub data Chain { rounds: List<List<Link>>, purchases: List<Purchase> = [] }

pub const has_changed = "Nothing was cut, because the consequences have changed since you previewed them. Look at the new chain, and then decide again."

pub fn Chain.links(self) -> List<Link> { @rounds.flat_map(links => links) }
pub fn Chain.losses(self) -> List<Loss> { @links().flat_map(link => link.losses) }
pub fn Chain.sales(self) -> Int { @losses().sum(loss => loss.sales) }
pub fn Chain.cost(self) -> Euros { @purchases.sum(purchase => purchase.lot.cost()) }

pub fn Chain.lists(self, round: Int, id: Str) -> Bool {
  0 <= round < @rounds.size and @rounds[round].any(link => link.losses.any(loss => loss.id == id))
}

pub fn Chain.cut_styles(self) -> List<Loss> {
  @links().filter(link => link.cause is :cut).flat_map(link => link.losses)
}

pub fn Chain.shortfalls(self) -> List<Shortfall> {
  @links().filter_map(link => if link.cause is :fabric(shortfall) { some(shortfall) } else { none })
}

pub fn Chain.lists_as_short(self, fabric_id: Str) -> Bool {
  @rounds.any(links => {
    links.any(link => link.cause is :fabric(shortfall) and shortfall.fabric_id == fabric_id)
  })
}

// The styles that fall without having been chosen.
pub fn Chain.knock_on(self) -> List<Loss> {
  @links().filter(link => link.cause is not :cut).flat_map(link => link.losses)
}
