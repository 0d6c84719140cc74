// Lays out a table without ever holding much of it.
import random
import unicode { Align }

// A table that's no longer than this is never sent in pieces.
pub const piece_size = 64 << 10

// Gives the same text as `unicode.format_table`, for cells of printable ASCII. It sends each piece
// as that fills, and returns the last.
//
// `rows` passes each row to its argument. It's called twice, since the widths have to come first.
pub fn lay_out<E>(
  alignments: [Align],
  send: fn(Str) fails E,
  rows: fn(fn([Text]) fails E) fails E,
) -> Text fails E {
  var widths = List<Size>()
  rows(cells => {
    widths.grow_to(cells.size, 0)
    for column, cell in cells { widths[column] = max(widths[column], cell.size) }
  })

  var piece: Text = ""
  rows(cells => {
    if piece.size >= piece_size {
      send(piece)
      piece.clear()
    }

    add_row(edit piece, cells, widths, alignments)
  })

  piece
}

inline fn add_row(edit text: Text, cells: [Text], widths: [Size], alignments: [Align]) {
  for column, cell in cells {
    padding = widths[column] - cell.size
    is_right = alignments.get(column) is some(:right)
    if is_right { add_spaces(edit text, padding) }
    text.add(cell)
    if column < cells.size - 1 {
      add_spaces(edit text, if is_right { 2 } else { padding + 2 })
    }
  }

  text.push('\n')
}

fn add_spaces(edit text: Text, count: Int) {
  for _ in 0..count { text.push(' ') }
}

test "the pieces make up the table that would be laid out whole" {
  var rng = random.new(1)
  count = each(1, 2, 3000)
  rows = List.filled_by(count, _ => List.filled_by(3, _ => "x".repeat(1 + rng.below(40))))
  alignments: List<Align> = each([], [:left, :right], [:right, :left, :right])
  var pieces = List<Text>()
  last = lay_out(alignments, piece => pieces.push(piece), add => for row in rows { add(row) })
  expect pieces.join("") + last == unicode.format_table(rows, alignments)
  expect (pieces + [last]).all(piece => piece.size < piece_size + 125)
}
