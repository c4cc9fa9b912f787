// What to order from each mill, as the plan stands.
import fields
import server/backend { User }
import ../share/cost { cost_of }
import ../share/looks { Color }
import ../share/values { Euros, MeterPrice, Meters }
import ./plan { Falls, Plan, ShortFabric, length_approved }
import ./state { State }

// `length` is what to order, of which `surplus` isn't planned. `at_risk` names the fabric's styles
// that are.
pub data Order {
  key id: Text,
  name: Text,
  color: Color,
  planned: Meters,
  surplus: Meters,
  length: Meters,
  price: MeterPrice?,
  cost: Euros?,
  at_risk: List<Text>,
}

pub Order is fields.Fields

// `unpriced` names the ordered fabrics that `cost` leaves out.
pub data Total {
  planned: Meters,
  surplus: Meters,
  length: Meters,
  cost: Euros,
  unpriced: List<Text>,
}

pub data Mill { key name: Text, orders: List<Order>, short: List<ShortFabric>, total: Total }
pub data OrderBook { mills: List<Mill>, total: Total }

// ## The rule

// An order is of the planned length or the minimum, whichever is more, at the fabric's price.
spec fn follows_rule(plan: Plan, order: Order) -> Bool {
  plan.fabrics.get(order.id) is some(fabric)
    and order.planned.units == plan.length_planned(order.id)
    and order.length.units == max(order.planned.units, fabric.minimum * 100)
    and order.surplus.units == order.length.units - order.planned.units
    and order.price == fabric.price
}

// No mill is asked for less than it will supply, and nothing is bought that nobody planned or
// approved.
spec fn does_no_harm(plan: Plan, order: Order) -> Bool {
  plan.fabrics.get(order.id) is some(fabric)
    and order.length.units >= fabric.minimum * 100
    and order.length.units
      <= plan.length_planned(order.id) + length_approved(plan.approvals, order.id)
}

spec fn has_sound_orders(plan: Plan, mill: Mill) -> Bool {
  every order in mill.orders { follows_rule(plan, order) and does_no_harm(plan, order) }
}

// ## The code

export query by_mill(user: User, db: State) -> OrderBook {
  claim succeeds and any plan: Plan {
    db.holds(plan) and every mill in result.mills { has_sound_orders(plan, mill) }
  }

  order_book(db.plan(user))
}

fn order_book(plan: Plan) -> OrderBook {
  proved require plan.purchases.is_empty()
  claim every mill in result.mills { has_sound_orders(plan, mill) }

  at_risk = plan.at_risk()
  var ids_by_mill = Map<Text, List<Text>>()
  for id, fabric in plan.fabrics {
    if not plan.made_of(id).is_empty() { ids_by_mill.get_or_insert(fabric.mill_key(), []).push(id) }
  }

  mills = ids_by_mill.keys().sorted().map(key => mill_of(plan, at_risk, ids_by_mill[key]))
  OrderBook { mills, total: total_of(mills.flat_map(mill => mill.orders)) }
}

fn mill_of(plan: Plan, at_risk: Falls, fabric_ids: [Text]) -> Mill {
  proved require plan.purchases.is_empty()
  claim has_sound_orders(plan, result)

  orders = fabric_ids.filter_map(id => order_of(plan, at_risk, id))
  short = plan.short_among(fabric_ids)
  Mill { name: plan.fabric(fabric_ids[0]).mill, orders, short, total: total_of(orders) }
}

// Returns none if the fabric is below its minimum.
fn order_of(plan: Plan, at_risk: Falls, id: Text) -> Order? {
  proved require plan.purchases.is_empty()
  claim if result is some(order) { follows_rule(plan, order) and does_no_harm(plan, order) }
  claim plan.fabrics.get(id) is some(saved)
    and (result is none)
      == (plan.length_planned(id) + plan.length_of_surplus(id) < saved.minimum * 100)

  if plan.spare_length(id) < 0 { return none }
  (fabric, planned) = (plan.fabric(id), plan.planned_length(id))
  length = max(planned, fabric.least_length())
  Order {
    id,
    name: fabric.name,
    color: fabric.color,
    planned,
    surplus: length - planned,
    length,
    price: fabric.price,
    cost: fabric.price.map(price => cost_of(length, price)),
    at_risk: plan.made_of(id).filter(it => at_risk.has(it.id)).map(it => it.style.details.name),
  }
}

fn total_of(orders: [Order]) -> Total {
  Total {
    planned: orders.sum(order => order.planned),
    surplus: orders.sum(order => order.surplus),
    length: orders.sum(order => order.length),
    cost: orders.filter_map(order => order.cost).sum(cost => cost),
    unpriced: orders.filter(order => order.cost is none).map(order => order.name),
  }
}
