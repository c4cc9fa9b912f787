// The rules that tie the styles' falls to the record of the cuts.
part of state

// Whether a cut that hasn't been undone has this style in its chain, in this round.
fn State.records(self, id: Str, fall: Fall) -> Bool {
  @cuts.read(fall.cut_id, cut => cut.undone is none and cut.chain.lists(fall.round, id)) else false
}

fn State.agrees_on(self, id: Str, fall: Fall) -> Bool {
  (@styles.get(id)?.fall == fall) == @records(id, fall)
}

// A style and the record can only come to differ on a fall that a changed row has, or had.
fn falls_match_record(before: State, after: State) -> Bool {
  after.styles.all_changes(before.styles, (id, was, now) => {
    after.agrees_on_style(id, was) and after.agrees_on_style(id, now)
  })
    and after.cuts.all_changes(before.cuts, (id, was, now) => {
      after.agrees_on_cut(id, was) and after.agrees_on_cut(id, now)
    })
}

fn State.agrees_on_style(self, id: Str, style: Style?) -> Bool {
  @agrees_on(id, style?.fall else return true)
}

fn State.agrees_on_cut(self, cut_id: Str, cut: Cut?) -> Bool {
  for round, links in (cut else return true).chain.rounds {
    fall = Fall { cut_id, round }
    if not links.all(link => link.losses.all(loss => @agrees_on(loss.id, fall))) { return false }
  }

  true
}

// A fall is never swapped for another, so a style can't pass from one cut to the next.
fn returns_with_own_cut(before: State, after: State) -> Bool {
  after.styles.all_changes(before.styles, (_, was, now) => {
    fall = was?.fall else return true
    now?.fall == fall or (now?.fall is none and after.is_undone(fall.cut_id))
  })
}

fn State.is_undone(self, cut_id: Str) -> Bool {
  @cuts.read(cut_id, cut => cut.undone is not none) else false
}
