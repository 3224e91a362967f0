import ./model { ModelSentence, Group }
import ./reader { reading_covers }
import ./samples { Link, Links, analyzed, case_for, chain, every_chain, every_combination }

fn readings_of(text: Str) -> List<Text> {
  found = analyzed(text)
  found.readings.map(reading => found.parenthesized(reading))
}

expect readings_of("[flood] or [storm] and [the home is occupied]") == [
  "[flood] or ([storm] and [the home is occupied])",
  "([flood] or [storm]) and [the home is occupied]",
]

expect readings_of("[a]") == ["[a]"]
expect readings_of("[a] or [b] or [c]") == ["[a] or [b] or [c]"]

expect readings_of("[a] unless [b] unless [c]")
  == ["[a] unless ([b] unless [c])", "([a] unless [b]) unless [c]"]

expect readings_of("([a] or [b]) and [c]") == ["([a] or [b]) and [c]"]
expect readings_of("([a] or [b] and [c])") == readings_of("[a] or [b] and [c]")

expect readings_of("[a] unless ([b] or [c] and [d])")
  == ["[a] unless ([b] or ([c] and [d]))", "[a] unless (([b] or [c]) and [d])"]

test "a repeated condition is one condition, and each mention keeps its wording" {
  expect readings_of("[Café  fire] or [storm] and [CAFÉ fire]")
    == ["[Café  fire] or ([storm] and [CAFÉ fire])"]
}

expect readings_of("[Maße] or [a] and [Masse]") == ["[Maße] or ([a] and [Masse])"]

test "readings that differ only in a case that can't happen count as one" {
  expect readings_of("[occupied] or [drained] unless [empty]").size == 2
  expect readings_of("[occupied] or [drained] unless [not occupied]")
    == ["[occupied] or ([drained] unless [not occupied])"]
}

test "nine conditions are too many, even if they repeat" {
  written = sentence.parse("[a]" + " or [a]".repeat(8)) else panic("it has conditions")
  expect analyze(written) is none
}

// The model's readings are truth tables, with a row for each of `every_combination`.
fn check_meanings(modeled: ModelSentence) {
  combinations = every_combination((modeled.names.max() else 0) + 1)
  expected = modeled.meanings(combinations).keys().sorted()
  found = analyze(sentence.parse(modeled.written()) else panic("it has conditions")) else {
    expect expected.is_empty()
    return
  }

  cases = combinations.map(truths => case_for(found, truths))
  expect found.readings.map(reading => cases.map(case => reading.covers(case))).sorted() == expected
}

fn check_against_model(links: [Link]) {
  check_meanings(ModelSentence {
    names: [0] + links.map(link => link.name),
    joiners: links.map(link => samples.words[link.word]),
    capitals: [false] + links.map(link => link.is_upper),
  })
}

test "every short sentence has each of the model's meanings once" {
  for links in every_chain(each(0..=4)) { check_against_model(links) }
}

test "a long sentence, or one with repeats, has each of the model's meanings once" (links: Links) {
  check_against_model(links)
}

fn every_wording(size: Size) -> List<List<Text>> {
  if size == 0 { return [[]] }
  every_wording(size - 1)
    .flat_map(earlier => ["and", "or", "unless", "if", ","].map(joiner => earlier + [copy joiner]))
}

fn with_distinct_conditions(take joiners: List<Text>) -> ModelSentence {
  names = List.filled_by(joiners.size + 1, name => name)
  ModelSentence { names, joiners, capitals: List.filled(names.size, false) }
}

test "every short sentence with series and provisos has each of the model's meanings once" {
  for joiners in every_wording(each(1..=4)) { check_meanings(with_distinct_conditions(joiners)) }
}

test "every sentence of four conditions, with any groups, has each of the model's meanings once" {
  inner: List<Group> = [(0, 1), (1, 2), (2, 3), (0, 2), (1, 3)]
  (one, other) = (each(inner), each(inner))
  for joiners in every_wording(3) {
    var modeled = with_distinct_conditions(joiners)
    modeled.add_group(one)
    modeled.add_group(other)
    check_meanings(modeled)
  }
}

data Step { name: samples.NameIndex, kind: u8, variant: u8 }
type Steps = List<Step> where it.size <= 7
type Places = List<(u8, u8)> where it.size <= 4

// Commas, "and" and "or" are drawn most often, so that many series are closed.
fn Step.joiner(self) -> Str {
  match @kind % 9 {
    0 | 1 | 2 => [",", ";"][@variant % 2]
    3 | 4 => "or"
    5 | 6 => "and"
    7 => samples.provisos[@variant % samples.provisos.size]
    else => samples.exceptions[@variant % samples.exceptions.size]
  }
}

test "a long sentence with series, provisos and groups has each of the model's meanings once" (
  steps: Steps,
  places: Places,
) {
  var modeled = with_distinct_conditions(steps.map(step => step.joiner()))
  if each(false, true) { modeled.names = [0] + steps.map(step => step.name) }
  for (a, b) in places {
    (one, other) = (a % modeled.names.size, b % modeled.names.size)
    modeled.add_group((min(one, other), max(one, other)))
  }

  check_meanings(modeled)
}

test "the longest sentence, with series inside series, has each of the model's meanings once" {
  joiners = each(", , , or and or and", ", or , and , or and", "unless , , or if , and")
  check_meanings(with_distinct_conditions(joiners.words().map(word => copy word)))
}

test "a reading is shown with parentheses that give its meaning" (links: Links, choice: u16) {
  found = analyzed(chain(links))
  reading = found.readings[choice % found.readings.size]
  shown = found.parenthesized(reading)
  for truths in every_combination(8) {
    expect reading_covers(shown, truths) == reading.covers(case_for(found, truths))
  }
}

test "a reading that's typed as it's shown has one reading, with its meaning" (
  links: Links,
  choice: u16,
) {
  found = analyzed(chain(links))
  reading = found.readings[choice % found.readings.size]
  [retyped] = analyzed(found.parenthesized(reading)).readings else panic("it's ambiguous")
  for case in 0..256 { expect retyped.covers(u8(case)) == reading.covers(u8(case)) }
}

const vocabulary = ["1", "0", "10", "1.0", "1,0", "10²", "é", "e", "not", "a-b", "ab", "a", "b"]

type WordIndex = Int where 0 <= it < 13
type Words = List<WordIndex> where it.size <= 2

fn is_one_condition(a: Str, b: Str) -> Bool {
  terms = analyzed("[{a}] or [{b}]").terms
  terms[0].condition == terms[1].condition
}

test "wordings are one condition just if their words are the same" (
  start: List<WordIndex>,
  end: Words,
) {
  endings = [""]
    + vocabulary.map(word => copy word)
    + vocabulary.flat_map(word => vocabulary.map(next => "{word} {next}"))
  shared = "x " + start.map(index => "{vocabulary[index]} ").join("")
  ending = end.map(index => vocabulary[index]).join(" ")
  for other in endings {
    respaced = unicode.upper(" {shared}{other}").replace(" ", " \n\u{a0}\t")
    expect is_one_condition(shared + ending, respaced) == (other == ending)
  }
}
