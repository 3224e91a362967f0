type RowCount = Int where 1 <= it <= 40

test "the parts have every row once and in order, and fit with their notice" (
  count: RowCount,
  room: RowCount,
) {
  rows: List<List<Run>> = List.filled_by(count, row => [Run { text: "{row}" }])
  parts = Parts(rows, room)
  expect List.filled_by(parts.count(), part => copy parts.rows_in(part)).flat_map(part => part)
    == rows
  expect parts.height + (if parts.has_notice { 1 } else { 0 }) <= room
  expect (parts.count() > 1) == (count > room)
}
