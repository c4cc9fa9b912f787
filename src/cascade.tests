fn piece(fabric: Size, length: Size, needs: Size? = none) -> Piece {
  Piece { fabric, length, partner: needs }
}

fn cutting(first: Int, pieces: List<Piece>, minimums: List<Size>) -> List<Int?> {
  Web { pieces, minimums }.falls(List.filled_by(pieces.size, at => at == first))
}

test "a fabric holds at exactly its minimum, and falls just below it" {
  pieces = [piece(0, 100), piece(0, 300)]
  expect cutting(0, pieces, [300]) == [some(0), none]
  expect cutting(0, pieces, [301]) == [some(0), some(1)]
}

test "a need goes one way, and a ring of partners falls in turn" {
  expect cutting(1, [piece(0, 1), piece(0, 1, needs: 0)], [0]) == [none, some(0)]
  ring = [piece(0, 1, needs: 1), piece(0, 1, needs: 2), piece(0, 1, needs: 0)]
  expect cutting(0, ring, [0]) == [some(0), some(2), some(1)]
}

test "a fabric that survives one loss can fall with the next" {
  pieces = [piece(0, 100), piece(0, 100, needs: 0), piece(0, 100)]
  expect cutting(0, pieces, [200]) == [some(0), some(1), some(2)]
}

test "a fabric that was already short falls only if the chain takes one of its styles" {
  pieces = [piece(0, 10), piece(1, 0), piece(1, 10)]
  expect cutting(0, pieces, [0, 500]) == [some(0), none, none]
  expect cutting(1, pieces, [0, 500]) == [none, some(0), some(1)]
}

expect cutting(0, [], []).is_empty()
