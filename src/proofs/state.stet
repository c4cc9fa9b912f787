// What the proofs about saving need to know of a true chain.
part of state

proof fn true_chain_lists_standing(db: State, chain: Chain) {
  require db.is_true_chain(chain)
  claim every id: Text {
    every round: Int {
      if chain.lists(round, id) { db.styles.row(id) is some(style) and style.fall is none }
    }
  }

  claim every id: Text {
    every round: Int {
      every other: Int {
        if chain.lists(round, id) and chain.lists(other, id) { round == other }
      }
    }
  }
}

proof fn chain_has_fallen(db: State, cut_id: Text, cut: Cut) {
  require db.cuts.row(cut_id) == cut and cut.undone is none
  claim every id: Text {
    every round: Size {
      if db.is_valid() and cut.chain.lists(round, id) { db.fall_of(id) == Fall { cut_id, round } }
    }
  } by {
    prove db.is_on_record(id, Fall { cut_id, round })
  }
}
