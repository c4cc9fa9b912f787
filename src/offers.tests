// Compares the offers with the model, on generated plans. offers_on_page.tests has worked examples.
import random
import ../share/cost { Lot }
import ./tracing
import ./testing/model {
  Dropped, Few, Grant, Grants, Several, Sketch, model_approving, model_lost, sketched_plan,
}

fn with_minimum(plan: Plan, fabric_id: Str, minimum: Int) -> Plan {
  var fabrics = copy plan.fabrics
  if edit fabrics.get(fabric_id) is some(fabric) { fabric.minimum = minimum }
  Plan(plan.categories, fabrics, plan.styles, plan.approvals)
}

fn with_more(plan: Plan, style_id: Str, more: Int) -> Plan {
  var styles = copy plan.styles
  if edit styles.get(style_id) is some(style) { style.details.quantity += more }
  Plan(plan.categories, plan.fabrics, styles, plan.approvals)
}

fn with_surplus(plan: Plan, fabric_id: Str, length: Meters) -> Plan {
  model_approving(plan, [(fabric_id, Lot { length, price: 1 })], "more")
}

test "each way to save a fabric keeps what it promises, and any less would not" (
  sketches: List<Sketch>,
  minimums: [Several; 4],
  dropped: Dropped,
  grants: Grants,
  cut: Few,
) {
  (plan, cut_id) = (sketched_plan(sketches, minimums, dropped, grants), "s{cut}")
  before = model_lost(plan, [cut_id])
  falls = plan.falls([cut_id])
  baseline = Baseline { saved: plan, cut_ids: [cut_id], chosen_ids: [], falls }
  for id, _ in plan.fabrics {
    offer = baseline.offer_alone(id) else {
      expect model_lost(with_minimum(plan, id, 0), [cut_id]).size == before.size
      continue
    }

    after = model_lost(with_minimum(plan, id, offer.lower_minimum), [cut_id])
    expect offer.styles_kept == before.size - after.size
    expect offer.sales_kept == plan.sales_of(before.filter(style_id => not after.has(style_id)))
    expect model_lost(with_more(plan, offer.style, offer.more), [cut_id]) == after
    expect model_lost(with_surplus(plan, id, offer.short_by), [cut_id]) == after

    expect model_lost(with_minimum(plan, id, offer.lower_minimum + 1), [cut_id]).size > after.size
    expect model_lost(with_more(plan, offer.style, offer.more - 1), [cut_id]).size > after.size
    expect model_lost(with_surplus(plan, id, offer.short_by - 0.01), [cut_id]).size > after.size
  }
}

// ## The offers beside a preview, compared with every group of fabrics

// A preview of cutting s0, with some fabrics chosen.
data Previewed { plan: Plan, chosen: List<Text> }

// Plans that are drawn freely seldom have fabrics that only help together. In these, most styles
// need a partner, half of them in pairs, and each fabric starts close to its minimum.
fn tangled_previews(seed: u32) -> List<Previewed> {
  var rng = random.new(seed), previews = List<Previewed>()
  for _ in 0..30 {
    var sketches = List<Sketch>()
    for at in 0..10 {
      partner: Several? = match rng.below(6) {
        0 => none
        1 => 0
        2 => rng.below(10)
        else => at ^ 1
      }

      (fabric, quantity, half_meters) = (rng.below(4), rng.below(4), rng.below(2))
      sketches.push(Sketch { fabric, quantity, half_meters, partner })
    }

    var minimums: [Several; 4] = [0; 4]
    for at in 0..4 {
      planned =
        sketches.filter(it => it.fabric == at).sum(it => it.quantity * (it.half_meters + 1)) / 2
      minimums[at] = (planned + 1 - rng.below(3)).clamp(0, 9)
    }

    grant = Grant { fabric: rng.below(4), half_meters: 0, is_withdrawn: rng.below(2) == 0 }
    plan = sketched_plan(sketches, minimums, [1 + rng.below(9)], [grant])
    previews.push(Previewed { plan, chosen: plan.fabrics.keys().filter(_ => rng.below(5) == 0) })
  }

  previews
}

fn Previewed.chain(self, also_chosen: [Text] = []) -> Chain {
  tracing.chain_of(buying.with_choices(@plan, ["s0"], @chosen + also_chosen), ["s0"])
}

fn Previewed.offers(self) -> List<Offer> {
  falls = buying.with_choices(@plan, ["s0"], @chosen).falls(["s0"])
  offers_beside(@plan, @chain(), falls, @chosen)
}

fn Previewed.is_bought(self, id: Text) -> Bool {
  @chosen.has(id) and @plan.fabric(id).price is not none
}

// The plan once a group has been saved, and all that's chosen apart from the fabric `id`.
fn Previewed.saving(self, group: [Text], id: Text) -> Plan {
  var plan = copy @plan
  for other in @plan.fabrics.keys() {
    if other != id and (group.has(other) or @is_bought(other)) {
      plan = with_minimum(plan, other, 0)
    }
  }

  plan
}

fn Previewed.lost_with(self, group: [Text], id: Text) -> List<Text> {
  model_lost(with_minimum(@saving(group, id), id, 0), ["s0"]).sorted()
}

// Each group of the other fabrics, beyond those chosen, with which this one keeps a further style.
fn Previewed.groups_helped_by(self, id: Text) -> List<List<Text>> {
  var groups: List<List<Text>> = [[]]
  for other in @plan.fabrics.keys() {
    if other != id and not @is_bought(other) { groups += groups.map(group => group + [other]) }
  }

  groups.filter(group => @lost_with(group, id).size < model_lost(@saving(group, id), ["s0"]).size)
}

test "every offer is true when just the fabrics that it names are saved with it" (seed: u32) {
  for preview in tangled_previews(seed) {
    before = preview.chain().losses().map(loss => loss.id)
    for offer in preview.offers() {
      id = offer.fabric_id
      (plan, after) = (preview.saving(offer.others, id), preview.lost_with(offer.others, id))
      kept = before.filter(style_id => not after.has(style_id))
      expect offer.styles_kept == kept.size and offer.sales_kept == plan.sales_of(kept)

      expect model_lost(with_minimum(plan, id, offer.lower_minimum), ["s0"]).sorted() == after
      expect model_lost(with_more(plan, offer.style, offer.more), ["s0"]).sorted() == after
      expect model_lost(with_minimum(plan, id, offer.lower_minimum + 1), ["s0"]).size > after.size
      expect model_lost(with_more(plan, offer.style, offer.more - 1), ["s0"]).size > after.size

      group = offer.others + [id]
      if group.all(it => plan.fabric(it).price is not none) {
        chain = preview.chain(also_chosen: group)
        expect chain.losses().map(loss => loss.id).sorted() == after
        expect chain.purchases.first_where(it => it.fabric_id == id)?.lot.length == offer.short_by
      }
    }
  }
}

test "an offer names no fabric that it could do without, and picks the group that keeps fewest styles" (
  seed: u32,
) {
  for preview in tangled_previews(seed) {
    for offer in preview.offers() {
      groups = preview.groups_helped_by(offer.fabric_id)
      expect groups.filter(group => group.all(it => offer.others.has(it))) == [copy offer.others]

      named = preview.lost_with(offer.others, offer.fabric_id)
      for left in groups.map(group => preview.lost_with(group, offer.fabric_id)) {
        expect left.size < named.size
          or (left.size == named.size
            and preview.plan.sales_of(left) >= preview.plan.sales_of(named))
      }
    }
  }
}

test "a fabric is offered just if, with some group, it keeps a style that the group wouldn't" (
  seed: u32,
) {
  for preview in tangled_previews(seed) {
    helping = preview.plan.fabrics.keys().filter(id => not preview.groups_helped_by(id).is_empty())

    // A fabric that's already being bought needs no offer.
    bought = preview.chain().purchases.map(it => it.fabric_id)
    expect preview.offers().map(it => it.fabric_id).sorted()
      == helping.filter(id => not bought.has(id))
  }
}
