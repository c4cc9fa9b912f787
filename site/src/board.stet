// The collection as a rail of styles for each category. Pointing at a style marks those that would
// fall with it.
import ../../share/chain { Chain }
import ../../src/collection { Overview, Rail, StyleRow }
import ../../src/what_if
import ./figures { pieces }
import ./garment { Garment }
import ./status { style_address }

pub view Board(overview: Overview) {
  var pointed_at: Text? = none
  live chain = Server.what_if.chain(if @pointed_at is some(id) { [id] } else { [] })
  live rounds = rounds_by_style(@chain else Chain { rounds: [] })

  <div class="board" class.tracing={not @rounds.is_empty()}>
    for rail in overview.rails {
      rows = overview.styles.filter(row => row.category_id == rail.id)
      <section aria-label={rail.name}>
        <RailHeading rail={rail}/>
        if rows.is_empty() { <p class="muted">"No styles yet"</p> }
        <ul>
          for row in rows.sorted_by(it => it.status is :dropped) {
            <li
              on.pointerenter={@pointed_at = row.id}
              on.pointerleave={@pointed_at = none}
              on.focusin={@pointed_at = row.id}
              on.focusout={@pointed_at = none}
            >
              <StyleCard row={row} round={@rounds.get(row.id)}/>
            </li>
          }
        </ul>
      </section>
    }
  </div>
}

fn rounds_by_style(chain: Chain) -> Map<Text, Int> {
  var rounds = Map<Text, Int>()
  for round, links in chain.rounds {
    for loss in links.flat_map(link => link.losses) { rounds[loss.id] = round }
  }

  rounds
}

view RailHeading(rail: Rail) {
  <hgroup>
    <h2><a href="/categories/{rail.id}">{rail.name}</a></h2>
    <p>{rail.merchandiser else "No merchandiser"}</p>
  </hgroup>
}

// `round` is when it would fall with the style that's being pointed at.
view StyleCard(row: StyleRow, round: Int?) {
  <a
    class="style"
    class.dropped={row.status is :dropped}
    class.falling={round is not none}
    href={style_address(row.id, row.cut_id)}
  >
    <Garment shape={row.shape} color={row.color}/>
    <span>
      <strong>{row.name}</strong>
      <small>{pieces(row.quantity)}</small>
      if round is some(number) and number > 0 {
        <small class="danger">"Falls in round {number}"</small>
      } else if row.status is :dropped {
        <small>"Dropped"</small>
      } else if row.status is :at_risk {
        <small class="warning">"At risk"</small>
      } else if row.also_lost > 0 {
        <small>"Takes {row.also_lost} with it"</small>
      } else {
        <small>"Falls alone"</small>
      }
    </span>
  </a>
}
