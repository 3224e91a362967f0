// Sentences for tests to share.
import ./analysis { Analysis, analyze }
import ./sentence

pub const flood = "We cover [flood] or [storm] and [the home is occupied]."

pub fn analyzed(text: Str) -> Analysis {
  written = sentence.parse(text) else panic("it has no conditions")
  analyze(written) else panic("it has too many conditions, or a series that nothing closes")
}

// A connecting word, and the condition that follows it.
pub data Link { word: WordIndex, name: NameIndex, is_upper: Bool = false }
pub type WordIndex = Int where 0 <= it < 3
pub type NameIndex = Int where 0 <= it < 8
pub type Links = List<Link> where it.size <= 7

pub const words = ["and", "or", "unless"]

// The conditions are named c0 to c7, and the first is always c0. C0 is the same condition as c0.
pub fn chain(links: [Link]) -> Text {
  "[c0]"
    + links
      .map(link => " {words[link.word]} [{if link.is_upper { "C" } else { "c" }}{link.name}]")
      .join("")
}

// Every choice of this many connecting words, between conditions that all differ.
pub fn every_chain(size: Size) -> List<List<Link>> {
  if size == 0 { return [[]] }
  every_chain(size - 1)
    .flat_map(links => [0, 1, 2].map(word => links + [Link { word, name: size }]))
}

// The case in which cN holds if `truths[N]` does.
pub fn case_for(found: Analysis, truths: [Bool]) -> u8 {
  var case: u8 = 0
  for term in found.terms {
    if truths[name_index(found.sentence.conditions[term.position])] { case |= 1 << term.condition }
  }

  case
}

pub fn name_index(name: Str) -> Int {
  name.lower_ascii().trim_prefix("c").to_int() else panic("it isn't cN")
}

pub fn every_combination(size: Size) -> List<List<Bool>> {
  if size == 0 { return [[]] }
  every_combination(size - 1).flat_map(truths => [truths + [false], truths + [true]])
}

// The other words for "and", and for "unless", as README.md lists them. The tests' lists of words
// are kept apart from the code's, so that a slip in one shows.
pub const provisos = [
  "if", "only if", "but only if", "when", "where", "while", "provided", "provided that",
  "as long as", "so long as",
]

pub const exceptions = [
  "but not", "but not if", "except", "except if", "except when", "except where", "excluding",
  "other than",
]

// A clause of several lines, each with its own indentation.
pub const wrapped =
  "  4. Terms apply.\n     We cover [fire] or [smoke] up to the\n     limit shown."

// A sentence whose conditions are drawn from a vocabulary.
pub data WordedSentence { first: Picks, links: WordedLinks }
pub data WordedLink { word: WordIndex, wording: Picks }
pub type Picks = List<u8> where it.size <= 12
pub type WordedLinks = List<WordedLink> where 1 <= it.size <= 7

pub fn WordedSentence.written(self, vocabulary: [Str]) -> Text {
  conditions = ([@first] + @links.map(link => link.wording)).map(picks => {
    picks.map(pick => " " + vocabulary[pick % vocabulary.size]).join("")
  })

  var text = "[c{conditions[0]}]"
  for at, link in @links { text.add(" {words[link.word]} [c{at}{conditions[at + 1]}]") }

  text
}

// These warn after the conditions, and may start an opening phrase before them.
pub const warn_only_after = [
  "if", "provided", "providing", "when", "where", "while", "subject to", "long as",
]
