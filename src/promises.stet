// What's proved of every change to the styles, the cuts and the approvals. It speaks of all the
// rows, so it never runs. falling.stet and record.stet have the checks that do.
part of state

pub spec fn State.fall_of(self, id: Str) -> Fall? { @styles.row(id)?.fall }

pub spec fn State.recorded_chain(self, cut_id: Str) -> Chain? { @cuts.row(cut_id)?.chain }

spec fn State.is_on_record(self, id: Str, fall: Fall) -> Bool {
  @cuts.row(fall.cut_id) is some(cut) and cut.undone is none and cut.chain.lists(fall.round, id)
}

// The fallen styles are just those in the chains of the cuts that stand, each in its round.
spec fn State.matches_record(self) -> Bool {
  every id: Text {
    every fall: Fall { (@fall_of(id) == fall) == @is_on_record(id, fall) }
  }
}

// No style is in the plan without its required partner.
spec fn State.has_partners(self) -> Bool {
  every id: Text {
    if @styles.row(id) is some(style)
        and style.fall is none
        and style.details.partner_id is some(partner_id) {
      @styles.row(partner_id) is some(partner) and partner.fall is none
    }
  }
}

pub spec fn State.is_valid(self) -> Bool { @matches_record() and @has_partners() }

pub proof fn new_state_is_valid() { claim State {}.is_valid() }

// Whether a chain is just what some cut would do to these rows.
spec fn State.is_true_chain(self, chain: Chain) -> Bool {
  any cut_ids: List<Text> { @leads_to(cut_ids, chain) }
}

spec fn adds_only_true_chains(before: State, after: State) -> Bool {
  every id: Text {
    if before.cuts.row(id) is none and after.cuts.row(id) is some(cut) {
      cut.undone is none and before.is_true_chain(cut.chain)
    }
  }
}

// The styles that fall in a change are just those in the chain that it records, each in its round.
spec fn drops_just_the_chain(before: State, after: State) -> Bool {
  every id: Text {
    every fall: Fall {
      (after.fall_of(id) == fall and before.fall_of(id) != fall)
        == (before.cuts.row(fall.cut_id) is none and after.is_on_record(id, fall))
    }
  }
}

// No style comes back onto a fabric that a later cut, still standing, lists as falling short. Ids
// sort in the order that they were made.
spec fn respects_later_cuts(before: State, after: State) -> Bool {
  every id: Text {
    every later_id: Text {
      if before.fall_of(id) is some(fall)
          and after.styles.row(id) is some(style)
          and style.fall is none
          and later_id > fall.cut_id
          and after.cuts.row(later_id) is some(later)
          and later.undone is none {
        not later.chain.lists_as_short(style.details.fabric_id)
      }
    }
  }
}

// A fallen style comes back if its own cut is undone, and otherwise stays as it fell.
spec fn brings_back_just_the_undone(before: State, after: State) -> Bool {
  every id: Text {
    if before.fall_of(id) is some(fall) {
      is_undone = after.cuts.row(fall.cut_id)?.undone is not none
      after.fall_of(id) == if is_undone { none } else { some(fall) }
    }
  }
}

pub spec fn State.style_row(self, id: Str) -> Style? { @styles.row(id) }

// Whether any style, even a fallen one, has this one as its partner.
pub spec fn State.is_needed(self, id: Str) -> Bool {
  any other_id: Text {
    @styles.row(other_id) is some(other) and other.details.partner_id == id
  }
}

// Whether this style has gone, and the rest of the plan is as it was.
pub spec fn State.has_removed_just(self, before: State, id: Text) -> Bool {
  @styles.row(id) is none
    and (every key: ApprovalKey { @approvals.row(key) == before.approvals.row(key) })
    and every other_id: Text {
      (other_id == id or @styles.row(other_id) == before.styles.row(other_id))
        and @categories.row(other_id) == before.categories.row(other_id)
        and @fabrics.row(other_id) == before.fabrics.row(other_id)
        and @cuts.row(other_id) == before.cuts.row(other_id)
    }
}

// A change that removes a style does nothing else to the plan, so it drops none.
spec fn removes_just_one_style(before: State, after: State) -> Bool {
  every id: Text {
    if before.styles.row(id) is not none and after.styles.row(id) is none {
      after.has_removed_just(before, id)
    }
  }
}

// Whether these purchases have been approved for a cut, and no other approval has changed.
pub spec fn State.has_approved(
  self,
  before: State,
  cut_id: Text,
  purchases: [Purchase],
  given: Act,
) -> Bool {
  (every purchase in purchases {
    before.approvals.row((purchase.fabric_id, cut_id)) is none
      and @approvals.row((purchase.fabric_id, cut_id)) == Approval { lot: purchase.lot, given }
  })
    and every key: ApprovalKey {
      @approvals.row(key) == before.approvals.row(key)
        or (key.1 == cut_id and any purchase in purchases { purchase.fabric_id == key.0 })
    }
}

// A change that records a cut approves just what its chain buys, at those prices.
spec fn approves_just_the_chain(before: State, after: State) -> Bool {
  every id: Text {
    if before.cuts.row(id) is none and after.cuts.row(id) is some(cut) {
      after.has_approved(before, id, cut.chain.purchases, cut.made)
    }
  }
}

// A change that undoes a cut leaves none of that cut's approvals standing, and touches no other.
spec fn withdraws_just_the_undone(before: State, after: State) -> Bool {
  every id: Text {
    if before.cuts.row(id) is some(cut)
        and cut.undone is none
        and after.cuts.row(id)?.undone is not none {
      every key: ApprovalKey {
        if key.1 == id {
          after.approvals.row(key) is none or after.approvals.row(key)?.withdrawn is not none
        } else {
          after.approvals.row(key) == before.approvals.row(key)
        }
      }
    }
  }
}
