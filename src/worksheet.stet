// One category's styles, as its merchandiser works on them.
import fields
import server/backend { User }
import ../share/choice { Choice }
import ../share/looks { Color }
import ../share/values { Meters }
import ./account
import ./plan { Falls, Plan, Status }
import ./state { State, Style, StyleDetails }

// `spare` is how far its fabric is above the minimum, counting every category's styles.
pub data Line {
  key id: Text,
  details: StyleDetails,
  color: Color,
  fabric: Text,
  spare: Meters,
  partner: Text?,
  needed_by: List<Text>,
  sales: Int,
  status: Status,
  cut_id: Text?,
}

pub Line is fields.Fields

// `fabrics` and `partners` are what a style may be given.
pub data Worksheet {
  name: Text,
  merchandiser: Text?,
  may_edit: Bool,
  is_sample: Bool,
  lines: List<Line>,
  fabrics: List<Choice>,
  partners: List<Choice>,
}

// The id of the category that the user looks after.
export query mine(user: User, db: State) -> Text? {
  db.all_categories(user).keys().first_where(id => db.looks_after(user.id, id))
}

export query of_category(user: User, db: State, id: Text) -> Worksheet {
  (category, plan) = (db.category(user, id), db.plan(user))
  at_risk = plan.at_risk()
  own_ids = plan.styles.keys().filter(style_id => plan.style(style_id).category_id == id)
  Worksheet {
    name: category.name,
    merchandiser: account.merchandiser_of(db, category),
    may_edit: db.looks_after(user.id, id),
    is_sample: db.is_sample,
    lines: own_ids.map(style_id => line_of(plan, at_risk, style_id, plan.style(style_id))),
    fabrics: plan.fabrics.map((fabric_id, fabric) => Choice { id: fabric_id, name: fabric.name }),
    partners: plan.standing.map(entry => Choice { id: entry.id, name: entry.style.details.name }),
  }
}

fn line_of(plan: Plan, at_risk: Falls, id: Text, style: Style) -> Line {
  (details, fabric) = (style.details, plan.fabric(style.details.fabric_id))
  followers = plan.standing.filter(other => other.style.details.partner_id == id)
  Line {
    id,
    details,
    color: fabric.color,
    fabric: fabric.name,
    spare: plan.spare_length(details.fabric_id),
    partner: details.partner_id.map(partner_id => plan.style(partner_id).details.name),
    needed_by: followers.map(other => other.style.details.name),
    sales: style.sales(),
    status: Status.of(style, is_at_risk: at_risk.has(id)),
    cut_id: style.fall?.cut_id,
  }
}
