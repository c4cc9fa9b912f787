// The collection as a table, for finding the styles that cost the least to drop, or the most.
import locale
import router
import extra/data_table { DataTable, FilterOption, column }
import ../../src/collection { StyleRow }
import ../../src/plan { Status }
import ./figures { whole_euros }
import ./garment { Garment }
import ./status { StatusBadge, status_label, style_address }
import ./what_if_screen { what_if_address }

pub view StyleTable(rows: List<StyleRow>) {
  live statuses = Status.all.map(it => FilterOption { value: it.name, label: status_label(it) })
  live columns = [
    column("name", "Style", cell_class: "wrap", also_shows: ["partner"]),
    column("category", "Category", filter: true, cell_class: "wrap"),
    column("fabric", "Fabric", filter: true, cell_class: "wrap"),
    column("status", "Status", options: @statuses),
    column("quantity", "Pieces"),
    column("sales", "Sales"),
    column("also_lost", "Others lost"),
    column("sales_lost", "Cost of dropping"),
  ]
  live table =
    data_table.table(rows, row => row.id, @columns, default_sort: "-sales_lost", selectable: true)
  live chosen = @table.selected_rows().filter(row => row.status is not :dropped).map(row => row.id)

  <DataTable table={@table} label="Styles" empty="There are no styles yet.">
    view cell(row, field) { <StyleCell row={row} field={field}/> }
    view buttons() {
      if not @chosen.is_empty() {
        <button class="primary" on.click={router.push(what_if_address(@chosen))}>
          "What if we drop {figures.styles(@chosen.size)}?"
        </button>
      }
    }
  </DataTable>
}

view StyleCell(row: StyleRow, field: Str) {
  live is_dropped = row.status is :dropped

  match field {
    "name" => <div class="pictured">
      <Garment shape={row.shape} color={row.color}/>
      <div>
        <a href={style_address(row.id, row.cut_id)}>{row.name}</a>
        if row.partner is some(partner) { <small>"Sold only with {partner}"</small> }
      </div>
    </div>
    "category" => "{row.category}"
    "fabric" => "{row.fabric}"
    "status" => <StatusBadge status={row.status}/>
    "quantity" => "{locale.number(row.quantity)}"
    "sales" => <span class.struck={@is_dropped}>{whole_euros(row.sales)}</span>
    "also_lost" => if not @is_dropped { "{row.also_lost}" }
    else => if not @is_dropped { "{whole_euros(row.sales_lost)}" }
  }
}
