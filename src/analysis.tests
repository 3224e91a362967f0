import ./reader { reading_covers }
import ./samples { Link, Links, analyzed, case_for, chain, every_chain, every_combination }

fn readings_of(text: Str) -> List<Text> {
  found = analyzed(text)
  found.readings.map(reading => found.parenthesized(reading))
}

expect readings_of("[flood] or [storm] and [the home is occupied]") == [
  "[flood] or ([storm] and [the home is occupied])",
  "([flood] or [storm]) and [the home is occupied]",
]

expect readings_of("[a]") == ["[a]"]
expect readings_of("[a] or [b] or [c]") == ["[a] or [b] or [c]"]

expect readings_of("[a] unless [b] unless [c]")
  == ["[a] unless ([b] unless [c])", "([a] unless [b]) unless [c]"]

test "a repeated condition is one condition, and each mention keeps its wording" {
  expect readings_of("[Café  fire] or [storm] and [CAFÉ fire]")
    == ["[Café  fire] or ([storm] and [CAFÉ fire])"]
}

test "nine conditions are too many, even if they repeat" {
  written = sentence.parse("[a]" + " or [a]".repeat(8)) else panic("it has conditions")
  expect analyze(written) is none
}

// A model with no trees, which returns the truth table of each meaning that a chain can have.
fn meanings(first: Int, links: [Link], combinations: [List<Bool>]) -> Set<List<Bool>> {
  var tables = Set<List<Bool>>()
  if links.is_empty() { tables.add(combinations.map(truths => truths[first])) }
  for at, link in links {
    rights = meanings(link.name, links[at + 1..], combinations)
    for left in meanings(first, links[..at], combinations) {
      for right in rights {
        tables.add(List.filled_by(combinations.size, row => match samples.words[link.word] {
          "and" => left[row] and right[row]
          "or" => left[row] or right[row]
          else => left[row] and not right[row]
        }))
      }
    }
  }

  tables
}

fn check_against_model(links: [Link]) {
  combinations = every_combination((links.map(link => link.name).max() else 0) + 1)
  found = analyzed(chain(links))
  cases = combinations.map(truths => case_for(found, truths))
  tables = found.readings.map(reading => cases.map(case => reading.covers(case)))
  expect tables.sorted() == meanings(0, links, combinations).keys().sorted()
}

test "every short sentence has each of the model's meanings once" {
  for links in every_chain(each(0..=4)) { check_against_model(links) }
}

test "so does a long one, or one with repeats" (links: Links) { check_against_model(links) }

test "a reading is shown with parentheses that give its meaning" (links: Links, choice: u16) {
  found = analyzed(chain(links))
  reading = found.readings[choice % found.readings.size]
  shown = found.parenthesized(reading)
  for truths in every_combination(8) {
    expect reading_covers(shown, truths) == reading.covers(case_for(found, truths))
  }
}
