// A slow model of what a sentence can mean, by the rules in README.md's "Writing a clause". It has
// no trees and no depths, and tries each way of finding a series' items. A meaning is a truth
// table.
import ./samples { every_combination, provisos }

// The places of a group's first and last conditions.
pub type Group = (Int, Int)

// The condition at place N is named by `names[N]`, and is followed by `joiners[N]`.
pub data ModelSentence {
  names: List<Int>,
  capitals: List<Bool>,
  joiners: List<Text>,
  groups: List<Group> = [],
}

// Does nothing if the group would overlap another without nesting.
pub fn ModelSentence.add_group(edit self, group: Group) {
  if @groups.any(other => crosses(group, other) or crosses(other, group)) { return }
  @groups.push(group)
}

fn crosses(a: Group, b: Group) -> Bool { a.0 < b.0 <= a.1 < b.1 }

pub fn ModelSentence.written(self) -> Text {
  var text = ""
  for place, name in @names {
    if place > 0 { text.add(" {@joiners[place - 1]} ") }
    text.add("(".repeat(@groups.count(group => group.0 == place)))
    text.add("[{if @capitals[place] { "C" } else { "c" }}{name}]")
    text.add(")".repeat(@groups.count(group => group.1 == place)))
  }

  text
}

type Meanings = Set<List<Bool>>

pub fn ModelSentence.meanings(self, combinations: [List<Bool>]) -> Meanings {
  @meanings_of(0, @names.size - 1, combinations)
}

fn ModelSentence.meanings_of(self, first: Int, last: Int, combinations: [List<Bool>]) -> Meanings {
  if first == last {
    return Set.of([combinations.map(truths => truths[@names[first]])])
  }

  var found = Meanings()
  for at in first..last {
    word = @joiners[at]
    if word is "," | ";" or not @can_part(at, first, last) { continue }

    var lefts = @meanings_of(first, at, combinations)
    if word is "and" | "or" {
      lefts.add_all(@items_of(first, at, (first, last), word, combinations))
    }

    found.add_all(joined(lefts, word, @meanings_of(at + 1, last, combinations)))
  }

  found
}

// Two or more items of `series` that are parted by commas, each joined to the next by `word`.
fn ModelSentence.items_of(
  self,
  first: Int,
  last: Int,
  series: Group,
  word: Str,
  combinations: [List<Bool>],
) -> Meanings {
  var found = Meanings()
  for at in first..last {
    if @joiners[at] is not "," | ";" or not @can_part(at, series.0, series.1) { continue }

    var earlier = @meanings_of(first, at, combinations)
    earlier.add_all(@items_of(first, at, series, word, combinations))
    found.add_all(joined(earlier, word, @meanings_of(at + 1, last, combinations)))
  }

  found
}

// What's inside a group can only join conditions of that group.
fn ModelSentence.can_part(self, at: Int, first: Int, last: Int) -> Bool {
  @groups.all(group => not (group.0 <= at < group.1) or (group.0 <= first and last <= group.1))
}

fn joined(lefts: Meanings, word: Str, rights: Meanings) -> Meanings {
  (is_or, is_and) = (word == "or", word == "and" or provisos.has(word))
  var found = Meanings()
  for left in lefts {
    for right in rights {
      found.add(List.filled_by(left.size, row => {
        if is_or { left[row] or right[row] } else { left[row] and right[row] == is_and }
      }))
    }
  }

  found
}

// Wordings to put in place of c0 to c7, most of which have an opposite among the others.
pub const wordings = [
  "let", "not let", "listed", "not listed", "not not let", "not alarmed", "alarmed", "flood",
]

// A capital C stands for the wording in capitals, with other spacing.
pub fn with_wordings(text: Str) -> Text {
  var worded = copy text
  for name, wording in wordings {
    worded = worded
      .replace("[c{name}]", "[{wording}]")
      .replace("[C{name}]", "[{wording.upper_ascii().replace(" ", "\n  ")}]")
  }

  worded
}

// The combinations of `wordings` in which just one of any two opposites in the sentence is true.
pub fn ModelSentence.possible_combinations(self) -> List<List<Bool>> {
  every_combination(wordings.size).filter(truths => @names.all(a => @names.all(b => {
    wordings[a] != "not {wordings[b]}" or truths[a] != truths[b]
  })))
}
