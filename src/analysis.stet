// Works out a sentence's readings.
import unicode
import ./grouping {
  Case, Connective, Grouping, Position, Term, all_groupings, has_comma, holds, is_covered,
  max_conditions, spells, terms_of,
}
import ./readings {
  Example, Pair, agree, all_differ, could_happen, distinct_readings, separates, separating_example,
}
import ./sentence { Sentence }

pub type Analysis {
  pub readonly sentence: Sentence,
  pub readonly terms: List<Term>,
  pub readonly opposites: List<Pair>,
  pub readonly readings: List<Grouping>,
}
  claim @terms.size == @sentence.conditions.size
  claim every position, term in @terms { term.position == position }

  // Each term stands for a mention of its condition that stands for itself.
  claim every term in @terms {
    term.condition <= term.position and @terms[term.condition].condition == term.condition
  }

  // Two conditions are paired just if they're worded as opposites, and each by its first mention.
  claim every a in @terms {
    every b in @terms {
      @opposites.has(Pair { plain: a.condition, negated: b.condition }) == is_opposite(
        condition_key(@sentence.conditions[a.position]),
        condition_key(@sentence.conditions[b.position]),
      )
    }
  }
  claim every pair in @opposites {
    is_first_mention(@terms, pair.plain) and is_first_mention(@terms, pair.negated)
  }

  // Each reading is a grouping of the sentence, and each grouping means the same as just one.
  claim every reading in @readings { spells(reading, @terms, @sentence.joints) }
  claim every candidate: Grouping {
    if spells(candidate, @terms, @sentence.joints) {
      any reading in @readings { agree(candidate, reading, @opposites) }
    }
  }
  claim all_differ(@readings, @opposites)
  claim @readings.size >= 1

spec fn is_first_mention(terms: [Term], position: Position) -> Bool {
  position < terms.size and terms[position].condition == position
}

// Whether the second key is just the word "not", a space and then the first.
spec fn is_opposite(plain: Str, negated: Str) -> Bool {
  negated.bytes == "not ".bytes + plain.bytes
}

// Returns none if the sentence has too many conditions to check, or a series that nothing closes.
pub fn analyze(written: Sentence) -> Analysis? {
  claim if written.conditions.size > 8 { result is none }
  claim if written.conditions.size <= 8 {
    every candidate: Grouping {
      if spells(candidate, identify(keys_in(written)), written.joints) { result is not none }
    }
  }

  claim if written.conditions.size <= 8 and not has_comma(written.joints) { result is not none }
  claim if result is some(analysis) { analysis.sentence == written }

  // Two mentions are one condition just if their wordings have the same key.
  claim if result is some(analysis) {
    every a in analysis.terms {
      every b in analysis.terms {
        (a.condition == b.condition)
          == (condition_key(written.conditions[a.position])
            == condition_key(written.conditions[b.position]))
      }
    }
  }

  if written.conditions.size > max_conditions { return none }

  keys = keys_in(written)
  terms = identify(keys)
  groupings = all_groupings(terms, written.joints)
  if groupings.is_empty() { return none }

  opposites = find_opposites(keys)
  Analysis {
    sentence: written,
    terms,
    opposites,
    readings: distinct_readings(groupings, opposites),
  }
}

fn keys_in(written: Sentence) -> List<Text> {
  written.conditions.map(wording => condition_key(wording))
}

// Wordings that differ only in capitals or spacing name the same condition.
fn condition_key(wording: Str) -> Text { unicode.name_key(unicode.words(wording).join(" ")) }

fn identify(keys: [Text]) -> List<Term> {
  require keys.size <= max_conditions

  claim result.size == keys.size
  claim every position, term in result { term.position == position }

  // No case can make a condition hold in one place and fail in another.
  claim every i in 0..keys.size {
    every j in 0..keys.size {
      (result[i].condition == result[j].condition) == (keys[i] == keys[j])
    }
  }

  List.filled_by(keys.size, position => {
    condition = keys.find(keys[position]) else panic("a list has its own items")
    Term { position, condition }
  })
}

// Each pair has the first mention of both its conditions, as a Case does.
fn find_opposites(keys: [Text]) -> List<Pair> {
  require keys.size <= max_conditions

  claim every pair: Pair {
    result.has(pair)
      == (pair.plain < keys.size
        and pair.negated < keys.size
        and keys.find(keys[pair.plain]) == pair.plain
        and keys.find(keys[pair.negated]) == pair.negated
        and is_opposite(keys[pair.plain], keys[pair.negated]))
  }

  keys.filter_map(key => Pair {
    plain: try keys.find_where(other => key.strip_prefix("not ") == other),
    negated: try keys.find(key),
  })
}

// Any two readings have a case that one of them covers and the other excludes.
pub fn Analysis.example(self, a: Size, b: Size) -> Example {
  require a < @readings.size, b < @readings.size, a != b

  claim [(a, b), (b, a)].has((result.covered_by, result.excluded_by))
    and could_happen(result.case, @opposites)
    and is_covered(@readings[result.covered_by], result.case)
    and not is_covered(@readings[result.excluded_by], result.case)

  // No condition and its opposite are both true, or both false.
  claim every one in @terms {
    every other in @terms {
      if is_opposite(
        condition_key(@sentence.conditions[one.position]),
        condition_key(@sentence.conditions[other.position]),
      ) {
        holds(result.case, one.condition) != holds(result.case, other.condition)
      }
    }
  }

  // No case that could happen, and separates them, has fewer of the sentence's conditions true.
  claim every case: Case {
    if separates(case, @readings[a], @readings[b], @opposites) {
      true_count(@terms, result.case) <= true_count(@terms, case)
    }
  } by {
    // The case still separates both readings without its unused bits, so the search had the choice.
    unused_bits_are_ignored(self, a, case)
    unused_bits_are_ignored(self, b, case)
    prove could_happen(without_unused_bits(@terms, case), @opposites)
    prove without_unused_bits(@terms, result.case).count_ones() <= result.case.count_ones()
  }

  found = separating_example(@readings, a, b, @opposites)

  // So the panic below can't happen.
  prove found is not none
  found else panic("no two readings agree")
}

// A condition counts once, however often it's mentioned.
pub spec fn true_count(terms: [Term], case: Case) -> Int {
  terms.count(term => term.position == term.condition and holds(case, term.condition))
}

// The conditions that are true in a case, or those that are false, each by its first mention.
pub fn Analysis.conditions_in(self, case: Case, truth: Bool) -> List<Term> {
  // Each condition is on the side that the readings take it to be on, and not on the other.
  claim every term in @terms {
    result.has(@terms[term.condition]) == (holds(case, term.condition) == truth)
  }

  // Nothing else is listed, and nothing is listed twice.
  claim every term in result { @terms.has(term) and term.position == term.condition }
  claim every i in 1..result.size { result[i - 1].position < result[i].position }
  claim if truth { result.size == true_count(@terms, case) }

  @terms.filter(term => term.position == term.condition and holds(case, term.condition) == truth)
}

// Writes a reading with parentheses, as in "([flood] or [storm]) and [occupied]".
pub fn Analysis.parenthesized(self, reading: Grouping) -> Text {
  match reading {
    :term(term) => "[{@sentence.conditions[term.position]}]"
    :join(left, connective, right) =>
      "{@operand(left, connective)} {connective.word} {@operand(right, connective)}"
  }
}

// A run of ands, or of ors, means the same however it's grouped.
fn Analysis.operand(self, side: Grouping, outer: Connective) -> Text {
  needs_parentheses = side is :join(_, inner, _) and (inner != outer or inner is :unless)
  if needs_parentheses { "({@parenthesized(side)})" } else { @parenthesized(side) }
}

// The search for an example counts a Case's bits, and some of those stand for no condition of the
// sentence. Clearing them leaves a bit for each true condition, and changes no reading's answer.
spec fn without_unused_bits(terms: [Term], case: Case) -> Case {
  require every position, term in terms { term.position == position }

  claim result.count_ones() == true_count(terms, case)
  claim (result & case) == result
  claim every bit: Position {
    holds(result, bit) == (bit < terms.size and terms[bit].condition == bit and holds(case, bit))
  }

  last = terms.last() else return 0
  earlier = without_unused_bits(terms[..terms.size - 1], case)
  if last.position == last.condition and holds(case, last.condition) {
    earlier | (u8(1) << last.position)
  } else {
    earlier
  }
}

proof fn unused_bits_are_ignored(found: Analysis, index: Size, case: Case) {
  require index < found.readings.size
  claim is_covered(found.readings[index], without_unused_bits(found.terms, case))
    == is_covered(found.readings[index], case)

  only_its_terms_matter(found.readings[index], without_unused_bits(found.terms, case), case)
}

proof fn only_its_terms_matter(reading: Grouping, a: Case, b: Case) {
  require every term in terms_of(reading) { holds(a, term.condition) == holds(b, term.condition) }
  claim is_covered(reading, a) == is_covered(reading, b)

  if reading is :join(left, _, right) {
    only_its_terms_matter(left, a, b)
    only_its_terms_matter(right, a, b)
  }
}
