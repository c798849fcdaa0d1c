import ./grid { columns }

test floods_whole {
  []                                        => true
  [5]                                       => true
  [5, 6, 6 + columns]                       => true
  [5, 7]                                    => false

  // Cells that meet at a corner aren't joined, and nor are the end of a row and the next one's
  // start.
  [5, 6 + columns]                          => false
  [columns - 1, columns]                    => false

  // The arms of a U are joined only through its foot.
  [0, 2, columns, columns + 1, columns + 2] => true
  [0, 2, columns, columns + 2]              => false
}

// The count is from sequence A059525 of the OEIS, so it checks what the claim means by one piece.
test "218 of the 511 plots in a square of nine cells are in one piece" {
  square = List.filled_by(9, k => Cell(k / 3 * columns + k % 3))
  var whole = 0
  for choice in 1..512 {
    var cells = List<Cell>()
    for k, cell in square {
      if (choice >> k) & 1 == 1 { cells.push(cell) }
    }

    if floods_whole(cells) { whole += 1 }
  }

  expect whole == 218
}
