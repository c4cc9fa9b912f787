// A chain as one picture. The list of rounds says the same in words.
import page { Window }
import extra/zoomable { Zoom, Zoomable }
import ../../share/chain { Chain }
import ./chain_words { round_name }
import ./figures { meters }
import ./garment { Flat, Patch }
import ./thread_layout { FabricNode, StyleNode, Thread, column_width, column_x, lay_out }

// These follow threads.css: the window that counts as narrow, and what's beside the picture in it.
const narrow_window = 768
const side_room = 66

// In a narrow window the whole of a long chain is too small to read. So it starts at its full size
// there, with the cut in view.
fn first_zoom(drawing_width: Int, window_width: Int) -> Zoom {
  if window_width >= narrow_window { return Zoom.new() }
  scale = F64(drawing_width) / F64(max(window_width - side_room, 1))
  if scale <= 1.0 { Zoom.new() } else { Zoom.new(scale: scale, x: 0.5 / scale) }
}

pub view Threads(chain: Chain) {
  live drawing = lay_out(chain)
  var zoom = first_zoom(@drawing.width, Window.size().0)
  var most_zoom = max(8.0, @zoom.scale * 2.0)

  <figure>
    <Zoomable label="The chain" zoom={edit @zoom} most={@most_zoom}>
      <svg
        class="threads"
        viewBox="0 0 {@drawing.width} {@drawing.height}"
        style.max-width="{@drawing.width}px"
        style.--full-height="{@drawing.height}px"
        role="img"
        aria-label="A picture of the rounds that are listed below"
      >
        for round in 0..chain.rounds.size {
          <text class="round" x="{column_x(round)}" y="16">{round_name(round)}</text>
        }
        for i, thread in @drawing.threads key i { <ThreadLine thread={thread}/> }
        for node in @drawing.fabrics key node.shortfall.fabric_id { <FabricMark node={node}/> }
        for node in @drawing.styles key node.loss.id { <StyleMark node={node}/> }
      </svg>
    </Zoomable>
    <figcaption>
      <span class="key">"Through a fabric's minimum"</span>
      <span class="key partner">"Through a matching piece"</span>
    </figcaption>
  </figure>
}

// It bends within half a column, and then runs straight, so that it misses other links' fabrics.
view ThreadLine(thread: Thread) {
  Thread { from, to, is_partner } = thread
  (start, bend, level) = (from.x + 26, from.x + column_width / 4, from.x + column_width / 2 - 26)

  <path
    class="thread"
    class.partner={is_partner}
    d="M{start} {from.y}C{bend} {from.y} {bend} {to.y} {level} {to.y}H{to.x - 26}"
  />
}

view FabricMark(node: FabricNode) {
  <g class="fabric" transform="translate({node.at.x} {node.at.y})">
    <Patch color={node.shortfall.color}/>
    <text y="32">{shortened(node.shortfall.name)}</text>
    <text class="short" y="46">"{meters(node.shortfall.short_by())} short"</text>
  </g>
}

view StyleMark(node: StyleNode) {
  <g class="style" transform="translate({node.at.x} {node.at.y})">
    <g transform="scale(0.85) translate(-32 -32)">
      <Flat shape={node.loss.shape} color={node.loss.color}/>
    </g>
    <text y="41">{shortened(node.loss.name)}</text>
  </g>
}

// SVG's text doesn't wrap, and a longer name would run into the next column.
fn shortened(name: Str) -> Text {
  if name.char_count() <= 17 { name } else { "{name.first_bytes(15).trim()}…" }
}
