fn term(position: Position) -> Term { Term { position, condition: position } }

test "the number of groupings is a Catalan number" {
  for joins, expected in [1, 1, 2, 5, 14, 42, 132, 429] {
    terms = List.filled_by(joins + 1, position => term(position))
    expect all_groupings(terms, List.filled(joins, Joint { joiner: :word(:both) })).size == expected
  }
}

test "each connecting word covers the cases that it should" {
  // The cases are: neither condition, only the first, only the second, and both.
  (connective, expected) = each(
    (Connective.both, [false, false, false, true]),
    (Connective.either, [false, true, true, true]),
    (Connective.unless, [false, true, false, false]),
  )
  grouping = Grouping.join(:term(term(0)), connective, :term(term(1)))
  for case, is_expected in expected { expect grouping.covers(u8(case)) == is_expected }
}
