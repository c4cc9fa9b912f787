// Lays a chain out from left to right. Each round is a column of styles, and a fabric that falls
// short stands halfway between its round and the one before.
import ../../share/chain { Chain, Link, Loss, Shortfall }

pub const column_width = 208
const row_height = 88
const side_margin = 56
const top_margin = 36

pub data Spot { x: Int, y: Int }
pub data StyleNode { loss: Loss, at: Spot }
pub data FabricNode { shortfall: Shortfall, at: Spot }

// A thread leads from what fell to what that takes with it.
pub data Thread { from: Spot, to: Spot, is_partner: Bool = false }

pub data Drawing {
  width: Int,
  height: Int,
  styles: List<StyleNode> = [],
  fabrics: List<FabricNode> = [],
  threads: List<Thread> = [],
}

pub fn column_x(round: Int) -> Int { side_margin + round * column_width }

pub fn lay_out(chain: Chain) -> Drawing {
  most_rows = chain.rounds.map(links => row_count(links)).max() else 0
  var drawing = Drawing {
    width: column_x(chain.rounds.size - 1) + side_margin,
    height: top_margin + most_rows * row_height,
  }

  var previous = List<StyleNode>()
  for round, links in chain.rounds {
    first_node = drawing.styles.size
    var top = top_margin + (most_rows - row_count(links)) * row_height / 2

    // Following the order of the column before keeps the threads from crossing where they needn't.
    for link in links.sorted_by(it => sources(it, previous).first()?.y else 0) {
      drawing.add(link, sources(link, previous), column_x(round), top)
      top += link.losses.size * row_height
    }

    previous = copy drawing.styles[first_node..]
  }

  drawing
}

fn row_count(links: [Link]) -> Int { links.sum(link => link.losses.size) }

// Where the styles are, in the round before, that set this link off.
fn sources(link: Link, previous: [StyleNode]) -> List<Spot> {
  culprits = previous.filter(node => match link.cause {
    :cut => false
    :fabric(shortfall) => node.loss.fabric_id == shortfall.fabric_id
    :partner(partner) => node.loss.id == partner.id
  })

  culprits.map(node => node.at)
}

fn Drawing.add(edit self, link: Link, from: [Spot], x: Int, top: Int) {
  spots = List.filled_by(link.losses.size, row => Spot { x, y: top + row * row_height + 26 })
  for row, loss in link.losses { @styles.push(StyleNode { loss, at: spots[row] }) }

  if link.cause is :fabric(shortfall) {
    at = Spot { x: x - column_width / 2, y: spots.sum(spot => spot.y) / spots.size }
    @fabrics.push(FabricNode { shortfall, at })
    for source in from { @threads.push(Thread { from: source, to: at }) }
    for spot in spots { @threads.push(Thread { from: at, to: spot }) }
  } else {
    for source in from {
      for spot in spots {
        @threads.push(Thread { from: source, to: spot, is_partner: true })
      }
    }
  }
}
