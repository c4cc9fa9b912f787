// A chain in words and figures, round by round.
import icons { Icon }
import ../../share/chain { Cause, Chain, Link, Loss, Shortfall }
import ./chain_words { round_name }
import ./figures { meters, pieces, plus_surplus, whole_euros }
import ./garment { Garment, Swatch }
import ./gauge { Gauge }

pub view Rounds(chain: Chain) {
  <ol class="rounds">
    for round, links in chain.rounds key round {
      <li>
        <h3>{round_name(round)}</h3>
        for i, link in links key i { <LinkRow link={link}/> }
      </li>
    }
  </ol>
}

view LinkRow(link: Link) {
  <div class="link-row">
    <div class="cause">
      match link.cause {
        :cut => <p><Icon name={icons.scissors}/><span>"Chosen to be cut"</span></p>
        :partner(partner) => <p>
          <Icon name={icons.unlink}/><span>"Sold only with " <strong>{partner.name}</strong></span>
        </p>
        :fabric(shortfall) => <ShortFabric shortfall={shortfall}/>
      }
    </div>
    <ul>
      for loss in link.losses { <LossRow loss={loss}/> }
    </ul>
  </div>
}

view ShortFabric(shortfall: Shortfall) {
  Shortfall { name, color, minimum, planned, left, surplus, .. } = shortfall

  <p>
    <Swatch color={color}/>
    <span><strong>{name}</strong> " is {meters(shortfall.short_by())} short"</span>
  </p>
  <Gauge left={left} surplus={surplus} lost={planned - left} minimum={minimum}/>
  <small>
    "From {meters(planned)} to {meters(left)}{plus_surplus(surplus)}. The minimum is {meters(minimum)}"
    if planned + surplus < minimum { ", so it was already short" }
    "."
  </small>
}

view LossRow(loss: Loss) {
  <li>
    <Garment shape={loss.shape} color={loss.color}/>
    <div>
      <strong>{loss.name}</strong><small>"{loss.category} · {pieces(loss.quantity)}"</small>
    </div>
    <span class="number">{whole_euros(loss.sales)}</span>
  </li>
}
