import ./grouping { Connective, Joint, Position, Term, all_groupings }

fn readings_of(conditions: [Position], connectives: [Connective]) -> List<Grouping> {
  terms = List.filled_by(conditions.size, at => Term { position: at, condition: conditions[at] })
  joints = connectives.map(connective => Joint { joiner: :word(connective) })
  distinct_readings(all_groupings(terms, joints), [])
}

test "a chain of ands, or of ors, has one reading" {
  connectives = List.filled(7, each(Connective.both, Connective.either))
  expect readings_of([0, 1, 2, 3, 4, 5, 6, 7], connectives).size == 1
}

expect readings_of([0, 1, 2], [:both, :unless]).size == 1
expect readings_of([0, 1, 2], [:either, :unless]).size == 2
expect readings_of([0, 1, 2], [:unless, :unless]).size == 2

test "a repeated condition can make groupings agree" {
  expect readings_of([0, 1, 0], [:either, :both]).size == 1
}

test "a flood in an empty home separates the readings of flood or storm and occupied" {
  readings = readings_of([0, 1, 2], [:either, :both])
  flood_only = Example { case: 0b001, covered_by: 0, excluded_by: 1 }
  expect separating_example(readings, 0, 1, []) == flood_only
  expect separating_example(readings, 1, 0, []) == flood_only
  expect separating_example(readings, 1, 1, []) is none
}
