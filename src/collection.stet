// The whole collection at a glance, with what each style would take with it.
import fields
import server/backend { User }
import ../share/looks { Color, Shape }
import ./account
import ./plan { Falls, Plan, ShortFabric, Status }
import ./state { State, Style }

// `also_lost` counts the other styles that would fall with this one. `sales_lost` has its own too.
pub data StyleRow {
  key id: Text,
  name: Text,
  shape: Shape,
  color: Color,
  category_id: Text,
  category: Text,
  fabric: Text,
  partner: Text?,
  quantity: Int,
  sales: Int,
  status: Status,
  cut_id: Text?,
  also_lost: Int,
  sales_lost: Int,
}

pub StyleRow is fields.Fields

pub data Rail { key id: Text, name: Text, merchandiser: Text? }
pub data Overview { styles: List<StyleRow>, rails: List<Rail>, short_fabrics: List<ShortFabric> }

export query overview(user: User, db: State) -> Overview {
  plan = db.plan(user)
  at_risk = plan.at_risk()
  Overview {
    styles: plan.styles.map((id, style) => row_of(plan, at_risk, id, style)),
    rails: plan.categories.map((id, category) => Rail {
      id,
      name: category.name,
      merchandiser: account.merchandiser_of(db, category),
    }),
    short_fabrics: plan.short_among(plan.fabrics.keys()),
  }
}

fn row_of(plan: Plan, at_risk: Falls, id: Text, style: Style) -> StyleRow {
  (details, fabric) = (style.details, plan.fabric(style.details.fabric_id))
  falls = plan.falls([id])
  StyleRow {
    id,
    name: details.name,
    shape: details.shape,
    color: fabric.color,
    category_id: style.category_id,
    category: plan.category(style.category_id).name,
    fabric: fabric.name,
    partner: details.partner_id.map(partner_id => plan.style(partner_id).details.name),
    quantity: details.quantity,
    sales: style.sales(),
    status: Status.of(style, is_at_risk: at_risk.has(id)),
    cut_id: style.fall?.cut_id,
    also_lost: falls.count((_, round) => round > 0),
    sales_lost: plan.sales_of(falls.keys()),
  }
}
