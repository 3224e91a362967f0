// Which groupings differ in meaning, and the cases that show it.
import ./grouping { Case, Grouping, Position, holds, is_covered }

const case_count = 256

// Two conditions that are opposites, such as [occupied] and [not occupied].
pub data Pair { plain: Position, negated: Position }

pub spec fn could_happen(case: Case, opposites: [Pair]) -> Bool {
  every pair in opposites { holds(case, pair.plain) != holds(case, pair.negated) }
}

fn possible_cases(opposites: [Pair]) -> List<Case> {
  claim every case: Case { result.has(case) == could_happen(case, opposites) }

  List
    .filled_by(case_count, case => u8(case))
    .filter(case => opposites.all(pair => holds(case, pair.plain) != holds(case, pair.negated)))
}

// A case that can't happen is no example, so it doesn't tell two groupings apart either.
pub spec fn agree(a: Grouping, b: Grouping, opposites: [Pair]) -> Bool {
  every case: Case { not separates(case, a, b, opposites) }
}

pub spec fn separates(case: Case, a: Grouping, b: Grouping, opposites: [Pair]) -> Bool {
  could_happen(case, opposites) and is_covered(a, case) != is_covered(b, case)
}

// Keeps the first grouping that has each meaning.
pub fn distinct_readings(groupings: [Grouping], opposites: [Pair]) -> List<Grouping> {
  claim every reading in result { groupings.has(reading) }
  claim every candidate in groupings {
    any reading in result { agree(candidate, reading, opposites) }
  }

  claim all_differ(result, opposites)

  cases = possible_cases(opposites)
  var readings = List<Grouping>(), tables = List<List<Bool>>()
  for candidate in groupings {
    invariant tables.size == readings.size
    invariant every i in 0..readings.size { is_table_of(tables[i], readings[i], cases) }

    outcomes = truth_table(candidate, cases)
    prove if tables.find(outcomes) is some(same) { agree(candidate, readings[same], opposites) }

    if not tables.has(outcomes) {
      readings.push(candidate)
      tables.push(outcomes)
    }
  }

  readings
}

pub spec fn all_differ(readings: [Grouping], opposites: [Pair]) -> Bool {
  every i in 0..readings.size {
    every j in 0..readings.size { i == j or not agree(readings[i], readings[j], opposites) }
  }
}

spec fn is_table_of(outcomes: [Bool], reading: Grouping, cases: [Case]) -> Bool {
  outcomes.size == cases.size
    and every row, case in cases { outcomes[row] == is_covered(reading, case) }
}

fn truth_table(reading: Grouping, cases: [Case]) -> List<Bool> {
  claim is_table_of(result, reading, cases)

  cases.map(case => reading.covers(case))
}

// A case, with the indexes of a reading that covers it and one that excludes it.
pub data Example { case: Case, covered_by: Size, excluded_by: Size }

// Finds a case that separates two of the readings, unless they agree. It has as few conditions
// holding as possible, which makes it the easiest to picture.
pub fn separating_example(readings: [Grouping], a: Size, b: Size, opposites: [Pair]) -> Example? {
  require a < readings.size, b < readings.size

  claim (result is none) == agree(readings[a], readings[b], opposites)
  claim if result is some(example) {
    [(a, b), (b, a)].has((example.covered_by, example.excluded_by))
      and could_happen(example.case, opposites)
      and is_covered(readings[example.covered_by], example.case)
      and not is_covered(readings[example.excluded_by], example.case)
  }

  claim if result is some(example) {
    every case: Case {
      if separates(case, readings[a], readings[b], opposites) {
        example.case.count_ones() <= case.count_ones()
      }
    }
  }

  disputed =
    possible_cases(opposites).filter(case => readings[a].covers(case) != readings[b].covers(case))
  simplest = try disputed.min_by(case => case.count_ones())
  (covered_by, excluded_by) = if readings[a].covers(simplest) { (a, b) } else { (b, a) }
  Example { case: simplest, covered_by, excluded_by }
}
