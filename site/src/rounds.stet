// A chain in words and figures, round by round.
import icons { Icon }
import ../../share/chain { Cause, Chain, Link, Loss, Shortfall }
import ./figures { euros, meters, money, pieces, plus_surplus, priced }
import ./garment { Garment, Swatch }
import ./gauge { Gauge }

pub fn round_name(round: Int) -> Text {
  if round == 0 { "The cut" } else { "Round {round}" }
}

pub view Rounds(chain: Chain) {
  <ol class="rounds">
    for round, links in chain.rounds key round {
      <li>
        <h3>{round_name(round)}</h3>
        for i, link in links key i { <LinkRow link={link}/> }
      </li>
    }
  </ol>
}

// What a cut buys, if it buys anything.
pub fn purchases_of(chain: Chain) -> Text {
  lots = chain.purchases.map(purchase => "{purchase.name}, {priced(purchase.lot)}")
  total = if lots.size > 1 { " That's {money(chain.cost())} in all." } else { "" }
  "{lots.join("; ")}.{total}"
}

view LinkRow(link: Link) {
  <div class="link-row">
    <div class="cause">
      match link.cause {
        :cut => <p><Icon name={icons.scissors}/><span>"Chosen to be cut"</span></p>
        :partner(partner) => <p>
          <Icon name={icons.unlink}/><span>"Sold only with " <strong>{partner.name}</strong></span>
        </p>
        :fabric(shortfall) => <ShortFabric shortfall={shortfall}/>
      }
    </div>
    <ul>
      for loss in link.losses { <LossRow loss={loss}/> }
    </ul>
  </div>
}

view ShortFabric(shortfall: Shortfall) {
  Shortfall { name, color, minimum, planned, left, surplus, .. } = shortfall

  <p>
    <Swatch color={color}/>
    <span><strong>{name}</strong> " is {meters(shortfall.short_by())} short"</span>
  </p>
  <Gauge left={left} surplus={surplus} lost={planned - left} minimum={minimum}/>
  <small>
    "From {meters(planned)} to {meters(left)}{plus_surplus(surplus)}. The minimum is {meters(minimum)}"
    if planned + surplus < minimum { ", so it was already short" }
    "."
  </small>
}

view LossRow(loss: Loss) {
  <li>
    <Garment shape={loss.shape} color={loss.color}/>
    <div>
      <strong>{loss.name}</strong><small>"{loss.category} · {pieces(loss.quantity)}"</small>
    </div>
    <span class="number">{euros(loss.sales)}</span>
  </li>
}
