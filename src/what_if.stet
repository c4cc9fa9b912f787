// The preview of a cut. Anyone in the showroom may ask for one, and it saves nothing.
import json { Json }
import server/backend { User }
import ../share/chain { Chain }
import ../share/choice { Choice }
import ../share/looks { Color }
import ../share/values { Meters }
import ./account
import ./buying
import ./offers { Offer, offers_beside }
import ./plan { Falls, Plan, length_of }
import ./state { State }
import ./tracing

// How much of one category the cut would take.
pub data Toll {
  key id: Text,
  name: Text,
  merchandiser: Text?,
  lost: Int,
  styles: Int,
  sales_lost: Int,
}

// A fabric that would lose some styles, and still reach its minimum, counting its `surplus`.
pub data Survivor {
  key id: Text,
  name: Text,
  color: Color,
  minimum: Meters,
  planned: Meters,
  left: Meters,
  surplus: Meters,
}

// `chosen_fabrics` has those that were chosen to be bought, even if they buy nothing. `standing`
// and `planned_sales` describe the plan before the cut.
pub data Preview {
  chain: Chain,
  chosen_fabrics: List<Choice>,
  offers: List<Offer>,
  tolls: List<Toll>,
  survivors: List<Survivor>,
  standing: List<Choice>,
  planned_sales: Int,
}

pub Preview is Json { offers as "rescues" }  // Callers of the server know them by that name.

export query chain(user: User, db: State, cut_ids: List<Text>) -> Chain {
  claim succeeds and db.leads_to(cut_ids, result) and result.purchases.is_empty()

  tracing.chain_of(db.plan(user), cut_ids)
}

// `buy_ids` has the fabrics that were chosen to be bought up to their minimums.
export query preview(
  user: User,
  db: State,
  cut_ids: List<Text>,
  buy_ids: List<Text> = [],
) -> Preview {
  claim succeeds and db.leads_to(cut_ids, result.chain)
  claim succeeds and every purchase in result.chain.purchases { buy_ids.has(purchase.fabric_id) }

  saved = db.plan(user)
  plan = buying.with_choices(saved, cut_ids, buy_ids)
  (falls, traced) = (plan.falls(cut_ids), tracing.chain_of(plan, cut_ids))
  tolls = plan.categories.keys().map(id => toll_of(db, plan, falls, id))
  (to_buy, offers) = (Set.of(buy_ids), offers_beside(saved, traced, falls, buy_ids))
  Preview {
    chain: traced,
    chosen_fabrics: plan.fabrics.keys()
      .filter(id => to_buy.has(id))
      .map(id => Choice { id, name: plan.fabric(id).name }),
    offers,
    tolls: tolls.filter(toll => toll.lost > 0).sorted_by(toll => -toll.sales_lost),
    survivors: plan.fabrics.keys().filter_map(id => survivor_of(plan, falls, id)),
    standing: plan.standing.map(entry => Choice { id: entry.id, name: entry.style.details.name }),
    planned_sales: plan.standing.sum(entry => entry.style.sales()),
  }
}

fn toll_of(db: State, plan: Plan, falls: Falls, id: Text) -> Toll {
  category = plan.category(id)
  entries = plan.standing.filter(entry => entry.style.category_id == id)
  lost = entries.filter(entry => falls.has(entry.id))
  Toll {
    id,
    name: category.name,
    merchandiser: account.merchandiser_of(db, category),
    lost: lost.size,
    styles: entries.size,
    sales_lost: lost.sum(entry => entry.style.sales()),
  }
}

fn survivor_of(plan: Plan, falls: Falls, id: Text) -> Survivor? {
  (fabric, users) = (plan.fabric(id), plan.made_of(id))
  remaining = users.filter(entry => not falls.has(entry.id))
  if remaining.is_empty() or remaining.size == users.size { return none }
  Survivor {
    id,
    name: fabric.name,
    color: fabric.color,
    minimum: fabric.least_length(),
    planned: length_of(users),
    left: length_of(remaining),
    surplus: plan.surplus(id),
  }
}
