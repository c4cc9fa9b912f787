// Works out which styles fall with a cut, and in which round. It knows each style and fabric only
// by its position in a list.

// A style that's in the plan. `length` is how much of its fabric it takes in all.
pub data Piece { fabric: Size, length: Size, partner: Size? }

// `minimums` has the least that each fabric's pieces have to take, in the unit of their lengths.
pub data Web { pieces: List<Piece>, minimums: List<Int> }

pub fn Web.is_whole(self) -> Bool {
  @pieces.all(piece => piece.fabric < @minimums.size and (piece.partner else 0) < @pieces.size)
}

// ## The rule
// These are only for proofs. `falls` is as `Web.falls` returns it.

pub spec fn gone_before(falls: [Int?], round: Int) -> [Bool] {
  falls.map(fall => fall is some(fell) and fell < round)
}

pub spec fn Web.share(self, is_gone: [Bool], fabric: Int, at: Int) -> Int {
  if @pieces[at].fabric == fabric and not is_gone[at] { @pieces[at].length } else { 0 }
}

pub spec fn Web.length_left(self, is_gone: [Bool], fabric: Int) -> Int {
  range_list(0, @pieces.size).sum(at => @share(is_gone, fabric, at))
}

// A fabric that the chain never reaches is left alone, even if it was short to begin with.
pub spec fn Web.is_short(self, is_gone: [Bool], fabric: Int) -> Bool {
  has_lost_a_style = any at in 0..@pieces.size { @pieces[at].fabric == fabric and is_gone[at] }
  has_lost_a_style and @length_left(is_gone, fabric) < @minimums[fabric]
}

pub spec fn Web.has_reason(self, is_gone: [Bool], at: Int) -> Bool {
  (@pieces[at].partner is some(partner) and is_gone[partner])
    or @is_short(is_gone, @pieces[at].fabric)
}

pub spec fn Web.follows_rule(self, falls: [Int?], round: Int) -> Bool {
  is_gone = gone_before(falls, round)
  every at in 0..falls.size {
    (falls[at] == round) == (not is_gone[at] and @has_reason(is_gone, at))
  }
}

// ## The harm

// No style that stays has lost its partner, and its fabric either reaches the minimum or has lost
// nothing.
spec fn Web.is_settled(self, is_gone: [Bool]) -> Bool {
  every at, piece in @pieces {
    if not is_gone[at] {
      not (piece.partner is some(partner) and is_gone[partner])
        and (@length_left(is_gone, piece.fabric) >= @minimums[piece.fabric]
          or every other in 0..@pieces.size {
            @pieces[other].fabric != piece.fabric or not is_gone[other]
          })
    }
  }
}

// No style is lost that could have been kept. If there's any way to settle the plan without the cut
// styles, then all that it keeps are kept here too.
pub proof fn loses_no_more_than_it_must(web: Web, is_cut: [Bool], is_given_up: [Bool]) {
  require web.is_whole() and is_cut.size == web.pieces.size and is_given_up.size == is_cut.size
  require web.is_settled(is_given_up) and every at in 0..is_cut.size {
    if is_cut[at] { is_given_up[at] }
  }

  claim every at, fall in web.falls(is_cut) {
    if fall is not none { is_given_up[at] }
  }

  falls = web.falls(is_cut)
  prove every at in 0..falls.size {
    if falls[at] is not none { is_given_up[at] }
  } by {
    given_up_by(web, falls, is_given_up, falls[at] else 0)
  }
}

// The same, by induction on the round.
proof fn given_up_by(web: Web, falls: [Int?], is_given_up: [Bool], round: Int) {
  require web.is_whole() and falls.size == web.pieces.size and is_given_up.size == falls.size
  require web.is_settled(is_given_up) and round >= 0
  require every at in 0..falls.size {
    if falls[at] is some(fell) and fell <= 0 { is_given_up[at] }
  }

  require every later: Int {
    if later > 0 { web.follows_rule(falls, later) }
  }

  claim every at in 0..falls.size {
    if falls[at] is some(fell) and fell <= round { is_given_up[at] }
  }

  decreases round

  if round == 0 { return }
  given_up_by(web, falls, is_given_up, round - 1)
  is_gone = gone_before(falls, round)
  prove every fabric in 0..web.minimums.size {
    web.length_left(is_given_up, fabric) <= web.length_left(is_gone, fabric)
  } by {
    sum_le(
      range_list(0, falls.size),
      at => web.share(is_given_up, fabric, at),
      at => web.share(is_gone, fabric, at),
    )
  }
}

// ## The code

// Returns the round in which each piece falls, or none for one that stays.
pub fn Web.falls(self, is_cut: [Bool]) -> List<Int?> {
  require @is_whole() and is_cut.size == @pieces.size
  claim result.size == @pieces.size

  // Round 0 has just the cut styles, and each later one has just those that have a reason by then.
  claim every at in 0..result.size { (result[at] == 0) == is_cut[at] and (result[at] else 0) >= 0 }
  claim every round: Int {
    if round > 0 { @follows_rule(result, round) }
  }

  claim @is_settled(result.map(fall => fall is not none))
  claim terminates

  var falls: List<Int?> = is_cut.map(it => if it { some(0) } else { none }), round = 1
  loop {
    invariant round >= 1 and falls.size == @pieces.size
    invariant every at in 0..falls.size {
      (falls[at] == 0) == is_cut[at] and 0 <= (falls[at] else 0) < round
    }

    invariant every earlier in 1..round { @follows_rule(falls, earlier) }
    decreases falls.count(fall => fall is none)

    is_next = @next_to_fall(falls.map(fall => fall is not none))
    if not is_next.has(true) { return falls }
    falls = List.filled_by(falls.size, at => if is_next[at] { some(round) } else { falls[at] })
    round += 1
  }
}

fn Web.next_to_fall(self, is_gone: [Bool]) -> List<Bool> {
  require @is_whole() and is_gone.size == @pieces.size
  claim result.size == @pieces.size
  claim every at in 0..result.size { result[at] == (not is_gone[at] and @has_reason(is_gone, at)) }

  is_short = @short_fabrics(is_gone)
  List.filled_by(is_gone.size, at => {
    piece = @pieces[at]
    has_lost_partner = piece.partner is some(partner) and is_gone[partner]
    not is_gone[at] and (has_lost_partner or is_short[piece.fabric])
  })
}

fn Web.short_fabrics(self, is_gone: [Bool]) -> List<Bool> {
  require @is_whole() and is_gone.size == @pieces.size
  claim result.size == @minimums.size
  claim every fabric in 0..result.size { result[fabric] == @is_short(is_gone, fabric) }

  var left = List.filled(@minimums.size, 0), has_lost = List.filled(@minimums.size, false)
  for at, piece in @pieces {
    invariant every fabric in 0..left.size {
      left[fabric] == range_list(0, at).sum(done => @share(is_gone, fabric, done))
        and has_lost[fabric]
          == any done in 0..at { @pieces[done].fabric == fabric and is_gone[done] }
    }

    if is_gone[at] { has_lost[piece.fabric] = true } else { left[piece.fabric] += piece.length }
  }

  List.filled_by(left.size, fabric => has_lost[fabric] and left[fabric] < @minimums[fabric])
}
