// One category's styles. Its merchandiser enters quantities here, and anyone else can look.
import calls { Seen }
import icons { Icon }
import locale
import extra/data_table { Query, actions_column, column }
import widgets/dialog
import ../../src/styles { Removal }
import ../../src/worksheet { Line, Worksheet }
import ./figures { Stat, whole_euros }
import ./garment { Garment }
import ./layout { Shell }
import ./quantity_form { QuantityForm }
import ./status { StatusBadge, style_address }
import ./style_forms { NewStyle, StyleEditor }

view CategoryScreen(id: Text) at "/categories/{id}" in Shell {
  live sheet = await Server.worksheet.of_category(id)
  var is_adding = false
  var editing_id: Text? = none

  fn remove(style_id: Text) {
    removal = await Server.styles.removal(style_id)
    if await dialog.confirm(
      "Remove {removal.style.details.name}?",
      detail: consequences(removal),
      accept: "Remove",
      is_destructive: true,
    ) {
      // allow(unchecked-edit): this is what the question said, whatever its row has by now.
      await Server.styles.remove(Seen.of(removal.style), removal.short_by)
    }
  }

  <title>{@sheet.name}</title>
  <header>
    <hgroup><h1>{@sheet.name}</h1><p>{introduction(@sheet)}</p></hgroup>
    if @sheet.may_edit {
      <button class="primary" on.click={@is_adding = true}>
        <Icon name={icons.plus}/>"Add a style"
      </button>
    }
  </header>
  <Totals lines={@sheet.lines}/>
  <Lines sheet={@sheet} on.open={@editing_id = value} on.remove={await remove(value)}/>
  if @is_adding {
    <NewStyle category_id={id} sheet={@sheet} on.close={@is_adding = false}/>
  }
  if @sheet.lines.first_where(it => it.id == @editing_id) is some(line) {
    <StyleEditor line={line} sheet={@sheet} on.close={@editing_id = none}/>
  }
}

fn introduction(sheet: Worksheet) -> Text {
  if sheet.may_edit { return "Enter the quantities that you expect to sell." }
  name = sheet.merchandiser
    else return "Nobody looks after this category yet. The director can choose someone under Team."
  "Only {name} can edit these styles."
}

fn consequences(removal: Removal) -> Text {
  pieces = figures.pieces(removal.style.details.quantity)
  shortage =
    removal.short_by.map(length => " {removal.fabric} would be {figures.meters(length)} short.")
  "That takes {pieces} and {whole_euros(removal.sales)} of expected sales out of the plan.{shortage else ""} This can't be undone."
}

view Totals(lines: [Line]) {
  live standing = lines.filter(line => line.status is not :dropped)

  <dl class="stats">
    <Stat label="Expected sales" figure={whole_euros(@standing.sum(line => line.sales))}/>
    <Stat label="Pieces" figure={locale.number(@standing.sum(line => line.details.quantity))}/>
    <Stat label="In the plan" figure={figures.styles(@standing.size)}/>
    <Stat label="At risk" figure={figures.styles(lines.count(line => line.status is :at_risk))}/>
  </dl>
}

view Lines(sheet: Worksheet, on.open: Text, on.remove: Text) {
  var sort = ""
  live columns = [
    column("details.name", "Style", cell_class: "wrap"),
    column("fabric", "Fabric", cell_class: "wrap"),
    column("status", "Status"),
    column("details.price", "Price"),
    column("details.quantity", "Quantity"),
    column("sales", "Sales"),
    actions_column("Edit or remove", width: 144),
  ]

  // A row keeps the quantity that's being typed in it, so they're all drawn, on one page.
  live table = data_table.table(
    sheet.lines,
    line => line.id,
    @columns,
    query: Query { sort: @sort, page_size: max(sheet.lines.size, 1) },
    default_sort: "details.name",
    on.query: @sort = value.sort,
  )

  <data_table.Table table={@table} label="Styles" empty="There are no styles in this category yet.">
    view cell(line, field) {
      match field {
        "details.name" => <StyleCell line={line}/>
        "fabric" => <FabricCell line={line}/>
        "status" => <StatusBadge status={line.status}/>
        "details.price" => "{whole_euros(line.details.price)}"
        "details.quantity" if may_edit(sheet, line) => <QuantityForm line={line}/>
        "details.quantity" => "{locale.number(line.details.quantity)}"
        "sales" => <span class.struck={line.status is :dropped}>{whole_euros(line.sales)}</span>
        else => if may_edit(sheet, line) {
          <button
            class="ghost small"
            aria-label="Edit {line.details.name}"
            on.click={on.open(line.id)}
          >
            "Edit"
          </button>
          " "
          <button
            class="ghost small"
            aria-label="Remove {line.details.name}"
            on.click={await on.remove(line.id)}
          >
            "Remove"
          </button>
        }
      }
    }
  </data_table.Table>
}

fn may_edit(sheet: Worksheet, line: Line) -> Bool { sheet.may_edit and line.status is not :dropped }

view StyleCell(line: Line) {
  <div class="pictured">
    <Garment shape={line.details.shape} color={line.color}/>
    <div>
      <a href={style_address(line.id, line.cut_id)}>{line.details.name}</a>
      if line.partner is some(partner) { <small>"Sold only with {partner}"</small> }
      if not line.needed_by.is_empty() { <small>"Needed by {locale.list(line.needed_by)}"</small> }
    </div>
  </div>
}

view FabricCell(line: Line) {
  <div class="two-lines">
    {line.fabric}
    <small>
      "{figures.meters(line.details.meters_each)} each"
      if line.status is not :dropped {
        " · " <span class.danger={line.spare < 0}>{figures.margin(line.spare)}</span>
      }
    </small>
  </div>
}
