fn piece(request: RequestId, sectors: Sectors) -> Piece {
  Piece { queue: 0, parts: [Part { request, activity: 2, sectors }] }
}

fn Piece.layout(self) -> List<(Int, Int)> { @parts.map(part => (part.request, part.sectors)) }

// Requests 1, 2 and 3, in that order, with 8 sectors each.
fn merged() -> Piece {
  var middle = piece(2, 8)
  middle.merge(piece(1, 8), :front)
  middle.merge(piece(3, 8), :back)
  middle
}

expect merged().layout() == [(1, 8), (2, 8), (3, 8)]

test "a split between two requests cuts neither" {
  var first = merged()
  rest = first.split(8)
  expect first.layout() == [(1, 8)] and rest.layout() == [(2, 8), (3, 8)]
}

test "a split inside a request leaves some of it in each piece" {
  var first = merged()
  rest = first.split(11)
  expect first.layout() == [(1, 8), (2, 3)] and rest.layout() == [(2, 5), (3, 8)]
}

test "a split can take off a single sector" {
  var first = merged()
  expect first.split(23).layout() == [(3, 1)]
  expect first.split(1).layout() == [(1, 7), (2, 8), (3, 7)]
}

test "a merge undoes a cut, at either end" {
  var first = merged()
  var rest = first.split(each(1..24))
  if each(true, false) {
    first.merge(rest, :back)
    expect first == merged()
  } else {
    rest.merge(first, :front)
    expect rest == merged()
  }
}
