// The steps behind what chain_rule.stet says of the plan that a cut leaves.
part of tracing

// The round after a chain's last is empty, so no style that stays has a reason to fall in it.
proof fn nothing_more_falls(plan: Plan, cut_ids: [Text], falls: Falls, chain: Chain) {
  require plan.leads_to(cut_ids, falls) and tells(plan, falls, chain)
  claim leaves_partners(plan, chain)
  claim leaves_enough_fabric(plan, chain)

  end = chain.rounds.size
  lost_is_gone(plan, cut_ids, falls, chain)
  if end == 0 { return }
  prove plan.follows_rule(falls, end)

  // This is why the plan is sound: a style that had a reason would be in that round.
  prove every id, style in plan.styles {
    if stays(chain, id, style) { not plan.has_reason(falls, end, style) }
  }

  prove every fabric_id, _ in plan.fabrics {
    length_kept(plan, chain, fabric_id) == plan.length_left(falls, end, fabric_id)
  }
}

proof fn lost_is_gone(plan: Plan, cut_ids: [Text], falls: Falls, chain: Chain) {
  require plan.leads_to(cut_ids, falls) and tells(plan, falls, chain)
  claim every id: Text { is_lost(chain, id) == is_gone(falls, chain.rounds.size, id) }

  prove every id, round in falls { chain.lists(round, id) }
}
