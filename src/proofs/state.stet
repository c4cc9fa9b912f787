// What the proofs about saving need to know of a true chain.
part of state

proof fn true_chain_lists_standing(db: State, chain: Chain) {
  require db.is_true_chain(chain)
  claim every id: Text {
    every round: Int {
      if chain.lists(round, id) { db.styles.row(id) is some(style) and style.fall is none }
    }
  }

  claim every id: Text {
    every round: Int {
      every other: Int {
        if chain.lists(round, id) and chain.lists(other, id) { round == other }
      }
    }
  }
}

proof fn chain_has_fallen(db: State, cut_id: Text, cut: Cut) {
  require db.cuts.row(cut_id) == cut and cut.undone is none
  claim every id: Text {
    every round: Size {
      if db.is_valid() and cut.chain.lists(round, id) { db.fall_of(id) == Fall { cut_id, round } }
    }
  } by {
    prove db.is_on_record(id, Fall { cut_id, round })
  }
}

proof fn true_chain_takes_followers(db: State, chain: Chain) {
  require db.is_true_chain(chain)
  claim every id: Text {
    every round: Int {
      if db.styles.row(id) is some(style)
          and style.fall is none
          and style.details.partner_id is some(partner_id)
          and chain.lists(round, partner_id) {
        any later in 0..chain.rounds.size { chain.lists(later, id) }
      }
    }
  }

  prove every plan: Plan {
    every cut_ids: List<Text> {
      if tracing.is_chain_of(plan, cut_ids, chain) { tracing.leaves_partners(plan, chain) }
    }
  } by {
    tracing.leaves_a_plan_that_can_be_made(plan, cut_ids, chain)
  }
}
