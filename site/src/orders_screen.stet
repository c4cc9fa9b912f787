// What to order from each mill, and what it costs.
import icons { Icon }
import locale
import extra/data_table { Query, column }
import ../../src/orders { Mill, Order, Total }
import ./figures { Stat, euros_and_cents, meters }
import ./garment { Swatch }
import ./layout { Shell }
import ./order_file { download_order }

view OrdersScreen() at "/orders" in Shell {
  live book = await Server.orders.by_mill()

  <title>"Orders"</title>
  <hgroup>
    <h1>"Orders"</h1>
    <p>
      "What's planned of each fabric or its mill's minimum, whichever is more, at today's prices."
    </p>
  </hgroup>
  if @book.mills.is_empty() {
    <p class="empty">"There's nothing to order, since no style is in the plan."</p>
  } else {
    <dl class="stats">
      <Stat
        label="Total cost"
        figure={euros_and_cents(@book.total.cost)}
        detail={left_out(@book.total)}
      />
      <Stat label="To order" figure={meters(@book.total.length)}/>
      <Stat label="Planned" figure={meters(@book.total.planned)}/>
      <Stat label="Surplus" figure={meters(@book.total.surplus)}/>
    </dl>
  }
  for mill in @book.mills { <MillOrder mill={mill}/> }
}

fn left_out(total: Total) -> Text {
  if total.unpriced.is_empty() { return "" }
  have = if total.unpriced.size == 1 { "has" } else { "have" }
  "Leaves out {locale.list(total.unpriced)}, which {have} no price."
}

view MillOrder(mill: Mill) {
  Total { planned, surplus, length, cost, .. } = mill.total

  <section aria-label={mill.name}>
    <header>
      <h2>{mill.name}</h2>
      if not mill.orders.is_empty() {
        <button
          class="small"
          aria-label="Download the order for {mill.name}"
          on.click={download_order(mill)}
        >
          <Icon name={icons.download}/>"Download"
        </button>
      }
    </header>
    if not mill.orders.is_empty() {
      <OrderTable mill={mill}/>
      <p class="total">
        <strong>"Total: {meters(length)} for {euros_and_cents(cost)}"</strong>
        <small>
          "{meters(planned)} planned and {meters(surplus)} of surplus. {left_out(mill.total)}"
        </small>
      </p>
    }
    for fabric in mill.short {
      <p class="alert warning short">
        <span>
          "{fabric.name} is {meters(fabric.short_by)} short, so it isn't ordered. "
          <a href="/fabrics">"See the fabrics"</a>
        </span>
      </p>
    }
  </section>
}

view OrderTable(mill: Mill) {
  var sort = ""
  live columns = [
    column("name", "Fabric", cell_class: "wrap"),
    column("planned", "Planned", width: 130),
    column("surplus", "Surplus", width: 130),
    column("length", "To order", width: 130),
    column("price", "Price per meter", width: 160),
    column("cost", "Cost", width: 150),
  ]

  // The total is of all the rows, so they're all on one page.
  live table = data_table.table(
    mill.orders,
    order => order.id,
    @columns,
    query: Query { sort: @sort, page_size: mill.orders.size },
    on.query: @sort = value.sort,
  )

  <data_table.Table table={@table} label="Order for {mill.name}">
    view cell(order, field) {
      match field {
        "name" => <FabricCell order={order}/>
        "planned" => "{meters(order.planned)}"
        "surplus" => "{meters(order.surplus)}"
        "length" => <strong>{meters(order.length)}</strong>
        "price" => "{order.price.map(price => euros_and_cents(price)) else "No price"}"
        else => "{order.cost.map(cost => euros_and_cents(cost)) else "–"}"
      }
    }
  </data_table.Table>
}

view FabricCell(order: Order) {
  <div class="pictured">
    <Swatch color={order.color}/>
    <div>
      {order.name}
      if not order.at_risk.is_empty() {
        <small class="at-risk">"Includes styles at risk: {locale.list(order.at_risk)}"</small>
      }
    </div>
  </div>
}
