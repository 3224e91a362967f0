// The ways to group a sentence's connecting words, and which cases each way covers.

// The most conditions that are checked in one sentence. A Case has a bit for each.
pub const max_conditions = 8

pub type Position = Int where 0 <= it < max_conditions

pub table Connective | word: Str {
  both               | "and"
  either             | "or"
  unless             | "unless"
}

// A pair of brackets at `position` in its sentence. A condition may be written more than once, so
// it's identified by the position where it first appears.
pub data Term { position: Position, condition: Position }

// A proviso, such as "if", means "and" but can't close a series. A comma may be a semicolon.
pub type Joiner = word(Connective) | proviso | comma

// What stands between two conditions. `depth` is the number of groups in parentheses that it's in.
pub data Joint { joiner: Joiner, depth: Size = 0 }

pub spec fn has_comma(joints: [Joint]) -> Bool {
  any joint in joints { joint.joiner is :comma }
}

// A combination of conditions, with a bit set for each one that holds.
pub type Case = u8

pub fn holds(case: Case, condition: Position) -> Bool { ((case >> condition) & 1) == 1 }

// Changing one condition's bit changes no other's, so every combination of conditions is a Case.
// That includes those that can't happen, which readings.stet leaves out.
pub proof fn each_condition_has_its_own_bit(case: Case, changed: Position, other: Position) {
  claim holds(case ^ (u8(1) << changed), other) == (holds(case, other) != (other == changed))
}

// A series nests to the right, so "a, b, c or d" is grouped as "a or (b or (c or d))".
pub type Grouping = term(Term) | join(Grouping, Connective, Grouping)

pub spec fn is_covered(grouping: Grouping, case: Case) -> Bool {
  match grouping {
    :term(term) => holds(case, term.condition)
    :join(left, :both, right) => is_covered(left, case) and is_covered(right, case)
    :join(left, :either, right) => is_covered(left, case) or is_covered(right, case)
    :join(left, :unless, right) => is_covered(left, case) and not is_covered(right, case)
  }
}

pub fn Grouping.covers(self, case: Case) -> Bool {
  claim result == is_covered(self, case)

  match self {
    :term(term) => holds(case, term.condition)
    :join(left, :both, right) => left.covers(case) and right.covers(case)
    :join(left, :either, right) => left.covers(case) or right.covers(case)
    :join(left, :unless, right) => left.covers(case) and not right.covers(case)
  }
}

pub spec fn terms_of(grouping: Grouping) -> [Term] {
  claim result.size >= 1

  match grouping {
    :term(term) => [term]
    :join(left, _, right) => terms_of(left) + terms_of(right)
  }
}

// Whether the grouping is one way to read this sentence.
pub spec fn spells(grouping: Grouping, terms: [Term], joints: [Joint]) -> Bool {
  terms_of(grouping) == terms and fits(grouping, joints)
}

// Whether each join has its joint's word. None is inside a group while its sides reach out of it.
spec fn fits(grouping: Grouping, joints: [Joint]) -> Bool {
  if joints.size != terms_of(grouping).size - 1 { return false }

  :join(left, connective, right) = grouping else return true
  at = outermost(grouping)
  fits(left, joints[..at])
    and fits(right, joints[at + 1..])
    and stands_for(joints[at], connective, right, joints[at + 1..])
    and every other in joints { other.depth >= joints[at].depth }
}

// Whether a joint can be read as `connective`, when `right` groups the joints that follow it. After
// a comma comes the rest of its series: an item, and then another comma or the closing word, which
// is in the same groups as the comma.
spec fn stands_for(
  joint: Joint,
  connective: Connective,
  right: Grouping,
  following: [Joint],
) -> Bool {
  match joint.joiner {
    :word(written) => connective == written
    :proviso => connective is :both
    :comma => right is :join(_, closing, _)
      and connective == closing
      and following.get(outermost(right)) is some(next)
      and next.joiner is :comma | :word(:both) | :word(:either)
      and next.depth == joint.depth
  }
}

// No reading splits what's in parentheses.
pub proof fn groups_stay_whole(grouping: Grouping, joints: [Joint], first: Int, last: Int) {
  require fits(grouping, joints), is_group(joints, first, last)
  claim has_part(grouping, first, last)

  if grouping is :join(left, _, right) {
    at = outermost(grouping)
    if last <= at { groups_stay_whole(left, joints[..at], first, last) }
    if first > at {
      groups_stay_whole(right, joints[at + 1..], first - at - 1, last - at - 1)
    }
  }
}

// Whether the joints between these two conditions are all deeper than the joint on either side.
spec fn is_group(joints: [Joint], first: Int, last: Int) -> Bool {
  0 <= first <= last <= joints.size and every at in first..last {
    (first == 0 or joints[first - 1].depth < joints[at].depth)
      and (last == joints.size or joints[last].depth < joints[at].depth)
  }
}

// Whether the grouping, or a side of one of its joins, has just the conditions `first` to `last`.
spec fn has_part(grouping: Grouping, first: Int, last: Int) -> Bool {
  if first == 0 and last == terms_of(grouping).size - 1 { return true }

  :join(left, _, right) = grouping else return false
  skipped = terms_of(left).size
  has_part(left, first, last) or has_part(right, first - skipped, last - skipped)
}

// Returns none for a comma, unless `right` is the rest of a series.
fn connective_at(joint: Joint, right: Grouping, following: [Joint]) -> Connective? {
  proved require following.size == terms_of(right).size - 1

  claim every connective: Connective {
    (result == connective) == stands_for(joint, connective, right, following)
  }

  match joint.joiner {
    :word(written) => written
    :proviso => :both
    :comma => {
      :join(item, closing, _) = right else return none
      next = following[item.term_count() - 1]
      if next.depth != joint.depth or next.joiner is :proviso | :word(:unless) { return none }
      closing
    }
  }
}

fn Grouping.term_count(self) -> Size {
  claim result == terms_of(self).size

  if self is :join(left, _, right) { left.term_count() + right.term_count() } else { 1 }
}

pub fn all_groupings(terms: [Term], joints: [Joint]) -> List<Grouping> {
  require terms.size == joints.size + 1

  // None is made up, and none is missed.
  claim every grouping in result { spells(grouping, terms, joints) }
  claim every grouping: Grouping {
    if spells(grouping, terms, joints) { result.has(grouping) }
  }

  // Only a series can leave a sentence with none.
  claim if not has_comma(joints) { result.size >= 1 }

  if joints.is_empty() { return [:term(terms[0])] }

  spec shallowest = joints.find_min_by(joint => joint.depth) else 0
  var groupings = List<Grouping>()
  for at, joint in joints {
    invariant every grouping: Grouping {
      if spells(grouping, terms, joints) and outermost(grouping) < at { groupings.has(grouping) }
    }

    invariant if not has_comma(joints) and shallowest < at { groupings.size >= 1 }

    // Parting the sentence here would split a group.
    if joints.any(other => other.depth < joint.depth) { continue }

    lefts = all_groupings(terms[..at + 1], joints[..at])
    rights = all_groupings(terms[at + 1..], joints[at + 1..])
    joins = all_joins(lefts, joint, rights, joints[at + 1..])
    prove if not has_comma(joints) {
      connective_at(joint, rights[0], joints[at + 1..]) is some(connective)
        and joins.has(Grouping.join(lefts[0], connective, rights[0]))
    }

    groupings.append(joins)
  }

  groupings
}

// The index of the joint between the grouping's two sides.
spec fn outermost(grouping: Grouping) -> Int {
  if grouping is :join(left, _, _) { terms_of(left).size - 1 } else { 0 }
}

fn all_joins(
  lefts: [Grouping],
  joint: Joint,
  rights: [Grouping],
  following: [Joint],
) -> List<Grouping> {
  proved require every right in rights { following.size == terms_of(right).size - 1 }

  claim every grouping: Grouping {
    result.has(grouping)
      == (grouping is :join(left, connective, right)
        and lefts.has(left)
        and stands_for(joint, connective, right, following)
        and rights.has(right))
  }

  lefts.flat_map(left => rights.filter_map(right => {
    Grouping.join(left, try connective_at(joint, right, following), right)
  }))
}
