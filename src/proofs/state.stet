// The steps behind promises.stet: what a cut does to the rows, and what a true chain is like.
part of state

// Whether the styles in `losses` have been given this fall, and no other style has changed.
spec fn State.has_set_falls(self, before: State, losses: [Loss], fall: Fall?) -> Bool {
  every id: Text {
    was = before.styles.row(id)
    is_listed = any loss in losses { loss.id == id }
    @styles.row(id) == if is_listed { was.map(style => Style { ..style, fall }) } else { was }
  }
}

// Whether the styles in the chain's first `rounds` rounds have fallen, and all that has changed is
// that standing styles of the chain have fallen.
pub spec fn State.has_dropped(self, before: State, cut_id: Str, chain: Chain, rounds: Int) -> Bool {
  (every id: Text {
    every round: Size {
      if round < rounds and chain.lists(round, id) { @fall_of(id) == Fall { cut_id, round } }
    }
  })
    and every id: Text {
      @styles.row(id) == before.styles.row(id)
        or (before.styles.row(id) is some(was)
          and was.fall is none
          and @fall_of(id) is some(fall)
          and fall.cut_id == cut_id
          and chain.lists(fall.round, id)
          and @styles.row(id) == Style { ..was, fall })
    }
}

proof fn true_chain_lists_standing(db: State, chain: Chain) {
  require db.is_true_chain(chain)
  claim every id: Text {
    every round: Int {
      if chain.lists(round, id) { db.styles.row(id) is some(style) and style.fall is none }
    }
  }

  claim every id: Text {
    every round: Int {
      every other: Int {
        if chain.lists(round, id) and chain.lists(other, id) { round == other }
      }
    }
  }
}

proof fn chain_has_fallen(db: State, cut_id: Text, cut: Cut) {
  require db.cuts.row(cut_id) == cut and cut.undone is none
  claim every id: Text {
    every round: Size {
      if db.is_valid() and cut.chain.lists(round, id) { db.fall_of(id) == Fall { cut_id, round } }
    }
  } by {
    prove db.is_on_record(id, Fall { cut_id, round })
  }
}

proof fn true_chain_takes_followers(db: State, chain: Chain) {
  require db.is_true_chain(chain)
  claim every id: Text {
    every round: Int {
      if db.styles.row(id) is some(style)
          and style.fall is none
          and style.details.partner_id is some(partner_id)
          and chain.lists(round, partner_id) {
        any later in 0..chain.rounds.size { chain.lists(later, id) }
      }
    }
  }

  prove every plan: Plan {
    every cut_ids: List<Text> {
      if tracing.is_chain_of(plan, cut_ids, chain) { tracing.leaves_partners(plan, chain) }
    }
  } by {
    tracing.leaves_a_plan_that_can_be_made(plan, cut_ids, chain)
  }
}

// Whether a cut's approvals that stood have been withdrawn, and no other approval has changed.
pub spec fn State.has_withdrawn(self, before: State, cut_id: Str, withdrawal: Act) -> Bool {
  every key: ApprovalKey {
    was = before.approvals.row(key)
    @approvals.row(key)
      == if key.1 == cut_id and was is some(given) and given.withdrawn is none {
        some(Approval { ..given, withdrawn: withdrawal })
      } else {
        was
      }
  }
}
