import ./samples { analyzed }

fn depths(text: Str) -> List<List<Size>> {
  analyzed(text).readings.map(reading => lay_out(reading).map(line => line.depth))
}

test "a run of one word shares a heading, and an exception shares that of and" {
  expect depths(each("[a] or [b] or [c]", "[a] and [b] unless [c]")) == [[0, 1, 1, 1]]
}

expect depths("[a] or [b] and [c]") == [[0, 1, 1, 2, 2], [0, 1, 2, 2, 1]]
expect depths("[a] unless [b] unless [c]") == [[0, 1, 1, 2, 2], [0, 1, 1, 1]]
