import ./reader { reading_covers }
import ./samples { Link, Links, analyzed, case_for, chain, every_chain, every_combination }

fn readings_of(text: Str) -> List<Text> {
  found = analyzed(text)
  found.readings.map(reading => found.parenthesized(reading))
}

expect readings_of("[flood] or [storm] and [the home is occupied]") == [
  "[flood] or ([storm] and [the home is occupied])",
  "([flood] or [storm]) and [the home is occupied]",
]

expect readings_of("[a]") == ["[a]"]
expect readings_of("[a] or [b] or [c]") == ["[a] or [b] or [c]"]

expect readings_of("[a] unless [b] unless [c]")
  == ["[a] unless ([b] unless [c])", "([a] unless [b]) unless [c]"]

expect readings_of("([a] or [b]) and [c]") == ["([a] or [b]) and [c]"]
expect readings_of("([a] or [b] and [c])") == readings_of("[a] or [b] and [c]")

expect readings_of("[a] unless ([b] or [c] and [d])")
  == ["[a] unless ([b] or ([c] and [d]))", "[a] unless (([b] or [c]) and [d])"]

test "a repeated condition is one condition, and each mention keeps its wording" {
  expect readings_of("[Café  fire] or [storm] and [CAFÉ fire]")
    == ["[Café  fire] or ([storm] and [CAFÉ fire])"]
}

expect readings_of("[Maße] or [a] and [Masse]") == ["[Maße] or ([a] and [Masse])"]

test "nine conditions are too many, even if they repeat" {
  written = sentence.parse("[a]" + " or [a]".repeat(8)) else panic("it has conditions")
  expect analyze(written) is none
}

// A model with no trees, which returns the truth table of each meaning that a chain can have.
fn meanings(first: Int, links: [Link], combinations: [List<Bool>]) -> Set<List<Bool>> {
  var tables = Set<List<Bool>>()
  if links.is_empty() { tables.add(combinations.map(truths => truths[first])) }
  for at, link in links {
    rights = meanings(link.name, links[at + 1..], combinations)
    for left in meanings(first, links[..at], combinations) {
      for right in rights {
        tables.add(List.filled_by(combinations.size, row => match samples.words[link.word] {
          "and" => left[row] and right[row]
          "or" => left[row] or right[row]
          else => left[row] and not right[row]
        }))
      }
    }
  }

  tables
}

fn check_against_model(links: [Link]) {
  combinations = every_combination((links.map(link => link.name).max() else 0) + 1)
  found = analyzed(chain(links))
  cases = combinations.map(truths => case_for(found, truths))
  tables = found.readings.map(reading => cases.map(case => reading.covers(case)))
  expect tables.sorted() == meanings(0, links, combinations).keys().sorted()
}

test "every short sentence has each of the model's meanings once" {
  for links in every_chain(each(0..=4)) { check_against_model(links) }
}

test "so does a long one, or one with repeats" (links: Links) { check_against_model(links) }

test "a reading is shown with parentheses that give its meaning" (links: Links, choice: u16) {
  found = analyzed(chain(links))
  reading = found.readings[choice % found.readings.size]
  shown = found.parenthesized(reading)
  for truths in every_combination(8) {
    expect reading_covers(shown, truths) == reading.covers(case_for(found, truths))
  }
}

test "a reading that's typed as it's shown has one reading, with its meaning" (
  links: Links,
  choice: u16,
) {
  found = analyzed(chain(links))
  reading = found.readings[choice % found.readings.size]
  [retyped] = analyzed(found.parenthesized(reading)).readings else panic("it's ambiguous")
  for case in 0..256 { expect retyped.covers(u8(case)) == reading.covers(u8(case)) }
}

const vocabulary = ["1", "0", "10", "1.0", "1,0", "10²", "é", "e", "not", "a-b", "ab", "a", "b"]

type WordIndex = Int where 0 <= it < 13
type Words = List<WordIndex> where it.size <= 2

fn is_one_condition(a: Str, b: Str) -> Bool {
  terms = analyzed("[{a}] or [{b}]").terms
  terms[0].condition == terms[1].condition
}

test "wordings are one condition just if their words are the same" (
  start: List<WordIndex>,
  end: Words,
) {
  endings = [""]
    + vocabulary.map(word => copy word)
    + vocabulary.flat_map(word => vocabulary.map(next => "{word} {next}"))
  shared = "x " + start.map(index => "{vocabulary[index]} ").join("")
  ending = end.map(index => vocabulary[index]).join(" ")
  for other in endings {
    respaced = unicode.upper(" {shared}{other}").replace(" ", " \n\u{a0}\t")
    expect is_one_condition(shared + ending, respaced) == (other == ending)
  }
}
