// Lays out a reading as the lines of an indented list.
import ./grouping { Case, Connective, Grouping, Term, holds, is_covered, terms_of }

pub type Heading = all_of | any_of
pub type Entry = term(Term) | heading(Heading)
pub data Line { depth: Size, is_negated: Bool, entry: Entry }

// How a person reads the lines below `heading`, going only by their indentation: the deeper lines
// that follow an item belong to it.
pub spec fn is_satisfied(lines: [Line], heading: Heading, case: Case) -> Bool {
  decreases lines.size

  if lines.size == 0 { return heading is :all_of }

  end = first_item_size(lines)
  first = lines[0].is_negated != match lines[0].entry {
    :term(term) => holds(case, term.condition)
    :heading(inner) => is_satisfied(lines[1..end], inner, case)
  }

  combined(heading, first, is_satisfied(lines[end..], heading, case))
}

spec fn first_item_size(lines: [Line]) -> Int {
  require lines.size > 0

  1 + (lines[1..].find_where(line => line.depth <= lines[0].depth) else (lines.size - 1))
}

spec fn combined(heading: Heading, a: Bool, b: Bool) -> Bool {
  if heading is :all_of { a and b } else { a or b }
}

pub spec fn listed_terms(lines: [Line]) -> [Term] {
  lines.flat_map(line => if line.entry is :term(term) { [term] } else { [] })
}

pub fn lay_out(reading: Grouping) -> List<Line> {
  // The list covers just the cases that the reading does, and has its conditions in their order.
  claim every case: Case {
    is_satisfied(result, :all_of, case) == is_covered(reading, case)
  }

  claim listed_terms(result) == terms_of(reading)

  item(reading, false, 0)
}

table heading_for(connective: Connective) -> Heading {
  :both or :unless => :all_of
  :either          => :any_of
}

// Lays out a grouping as a single item.
fn item(part: Grouping, is_negated: Bool, depth: Size) -> List<Line> {
  claim starts_at(result, depth)
  claim listed_terms(result) == terms_of(part)
  claim every outer: Heading {
    every case: Case {
      is_satisfied(result, outer, case) == (is_covered(part, case) != is_negated)
    }
  }

  match part {
    :term(term) => [Line { depth, is_negated, entry: :term(term) }]
    :join(_, connective, _) => {
      heading = heading_for(connective)
      [Line { depth, is_negated, entry: :heading(heading) }] + items(part, heading, depth + 1)
    }
  }
}

// Lays out a grouping below `heading`, as several items if it would have that heading itself.
fn items(part: Grouping, heading: Heading, depth: Size) -> List<Line> {
  claim starts_at(result, depth)
  claim listed_terms(result) == terms_of(part)
  claim every case: Case {
    is_satisfied(result, heading, case) == is_covered(part, case)
  }

  if part is :join(left, connective, right) and heading_for(connective) == heading {
    above = items(left, heading, depth)
    below = if connective is :unless {
      item(right, true, depth)
    } else {
      items(right, heading, depth)
    }

    prove every case: Case {
      is_satisfied(above + below, heading, case)
        == combined(heading, is_satisfied(above, heading, case), is_satisfied(below, heading, case))
    } by {
      siblings_combine(above, below, depth, heading, case)
    }

    return above + below
  }

  item(part, false, depth)
}

spec fn starts_at(lines: [Line], depth: Int) -> Bool {
  lines.size > 0 and lines[0].depth == depth and every line in lines { line.depth >= depth }
}

proof fn siblings_combine(above: [Line], below: [Line], depth: Int, heading: Heading, case: Case) {
  require starts_at(below, depth), every line in above { line.depth >= depth }
  decreases above.size
  claim is_satisfied(above + below, heading, case)
    == combined(heading, is_satisfied(above, heading, case), is_satisfied(below, heading, case))

  if above.size > 0 {
    end = first_item_size(above)
    siblings_combine(above[end..], below, depth, heading, case)
  }
}
