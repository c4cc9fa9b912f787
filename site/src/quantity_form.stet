// A quantity that's edited in its row. It says what the new one would do to the fabric before it's
// saved.
import editing { Draft }
import ../../share/values { Meters }
import ../../src/styles
import ../../src/worksheet { Line }
import ./figures { margin }

pub view QuantityForm(line: Line) {
  var draft = Draft.of(line.details.quantity)
  live is_changed = @draft.value() != line.details.quantity

  <form
    edits={edit @draft}
    key={line.id}
    on.submit={await Server.styles.set_quantity(line.id, form)}
  >
    <div class="entry">
      <button
        class="primary small"
        class.idle={not @is_changed}
        aria-label="Save {line.details.name}"
      >
        "Save"
      </button>
      <input
        aria-label="Quantity of {line.details.name}"
        inputmode="numeric"
        value={edit @draft}
        required
      />
    </div>
    if @is_changed and @draft.value() is some(quantity) {
      spare: Meters =
        line.spare + Meters(line.details.meters_each) * (quantity - line.details.quantity)
      <small role="status" class.danger={spare < 0}>"Leaves {margin(spare)}"</small>
    }
  </form>
}
