// Carries what's proved of the cascade's numbered lists over to the styles and fabrics.
part of plan

// Whether `standing` has each style that hasn't fallen, once, and in the order of `styles`.
spec fn lists_standing(standing: [Entry], styles: Map<Text, Style>) -> Bool {
  identical(
    standing,
    styles.entry_list()
      .map(row => Entry { id: row.key, style: row.value })
      .filter(entry => entry.style.fall is none),
  )
}

spec fn is_piece_of(
  piece: Piece,
  style: Style,
  standing: [Entry],
  fabrics: Map<Text, Fabric>,
) -> Bool {
  piece.fabric < fabrics.size
    and fabrics.key_at(piece.fabric) == style.details.fabric_id
    and piece.length == centimeters(style)
    and match piece.partner {
      some(at) => at < standing.size and style.details.partner_id == standing[at].id
      none => style.details.partner_id is none
    }
}

spec fn is_web_of(
  web: Web,
  standing: [Entry],
  fabrics: Map<Text, Fabric>,
  approvals: Approvals,
  purchases: [Purchase],
) -> Bool {
  web.pieces.size == standing.size
    and web.minimums.size == fabrics.size
    and (every at, piece in web.pieces {
      is_piece_of(piece, standing[at].style, standing, fabrics)
    })
    and every at, minimum in web.minimums {
      minimum
        == fabrics.value_at(at).minimum * 100
          - length_approved(approvals, fabrics.key_at(at))
          - length_bought(purchases, fabrics.key_at(at))
    }
}

pub proof fn standing_is_listed(plan: Plan) {
  claim every entry in plan.standing {
    plan.styles.get(entry.id) == entry.style and entry.style.fall is none
  }

  claim every id, style in plan.styles {
    if style.fall is none {
      any entry in plan.standing { entry.id == id }
    }
  }

  claim every i, a in plan.standing {
    every j, b in plan.standing { i == j or a.id != b.id }
  }
}

// Whether `falls` has by id what `rounds` has by position.
spec fn Plan.names(self, rounds: [Int?], falls: Falls) -> Bool {
  rounds.size == @standing.size
    and (every at, entry in @standing { falls.get(entry.id) == rounds[at] })
    and every id, _ in falls { @is_standing(id) }
}

// A style that has already fallen needs nothing, so it's enough to add up those that stand.
pub proof fn length_of_standing(plan: Plan, falls: Falls, round: Int, fabric_id: Str) {
  claim plan.length_left(falls, round, fabric_id)
    == plan.standing.sum(entry => need(falls, round, fabric_id, entry.id, entry.style))
}

pub proof fn planned_of_standing(plan: Plan, fabric_id: Str) {
  claim plan.length_planned(fabric_id)
    == plan.standing
      .filter(entry => entry.style.details.fabric_id == fabric_id)
      .sum(entry => centimeters(entry.style))
}

pub proof fn reached_of_standing(plan: Plan, falls: Falls, round: Int, fabric_id: Str) {
  require every id, _ in falls { plan.is_standing(id) }
  claim plan.is_reached(falls, round, fabric_id) == any entry in plan.standing {
    entry.style.details.fabric_id == fabric_id and is_gone(falls, round, entry.id)
  }
}

proof fn same_length(plan: Plan, rounds: [Int?], falls: Falls, round: Int, fabric: Int) {
  require plan.names(rounds, falls) and 0 <= fabric < plan.fabrics.size
  claim plan.length_left(falls, round, plan.fabrics.key_at(fabric))
    == plan.web.length_left(cascade.gone_before(rounds, round), fabric)

  (fabric_id, gone) = (plan.fabrics.key_at(fabric), cascade.gone_before(rounds, round))
  length_of_standing(plan, falls, round, fabric_id)
  standing_is_listed(plan)
  needs = plan.standing.map(entry => need(falls, round, fabric_id, entry.id, entry.style))
  shares = range_list(0, rounds.size).map(at => plan.web.share(gone, fabric, at))
  prove every at in 0..rounds.size { needs[at] == shares[at] }
  prove needs == shares
  prove needs.sum() == shares.sum()
}

proof fn same_shortness(plan: Plan, rounds: [Int?], falls: Falls, round: Int, fabric: Int) {
  require plan.names(rounds, falls) and 0 <= fabric < plan.fabrics.size
  claim plan.is_short(falls, round, plan.fabrics.key_at(fabric))
    == plan.web.is_short(cascade.gone_before(rounds, round), fabric)

  standing_is_listed(plan)
  same_length(plan, rounds, falls, round, fabric)
}

proof fn same_reason(plan: Plan, rounds: [Int?], falls: Falls, round: Int, at: Int) {
  require plan.names(rounds, falls) and 0 <= at < rounds.size
  claim plan.has_reason(falls, round, plan.standing[at].style)
    == plan.web.has_reason(cascade.gone_before(rounds, round), at)

  same_shortness(plan, rounds, falls, round, plan.web.pieces[at].fabric)
}

proof fn same_rule(plan: Plan, rounds: [Int?], falls: Falls, round: Int) {
  require plan.names(rounds, falls) and plan.web.follows_rule(rounds, round)
  claim plan.follows_rule(falls, round)

  prove every at, entry in plan.standing {
    (falls.get(entry.id) == round)
      == (not is_gone(falls, round, entry.id) and plan.has_reason(falls, round, entry.style))
  } by {
    same_reason(plan, rounds, falls, round, at)
  }
}
