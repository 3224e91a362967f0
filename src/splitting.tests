import ./samples

fn split(text: Str) -> List<Str> { clause_spans(text).map(span => text[span.start..span.end]) }

expect split(" \n\n") == []
expect split("\u{feff}Title\r\n \r\n[a] or\r\n[b]\r\n") == ["Title", "[a] or\r\n[b]"]

expect split("1. We pay [a]. 2. We pay [b].\nThat's all.")
  == ["1. We pay [a].", "2. We pay [b].", "That's all."]

test "a sentence isn't cut where it carries on" {
  text = each(
    "[a] or [St. Ives] and [c]",
    "[a] or [b]\n[c] and [d]",
    "[a] or [b]\nand [c]",
    "[a] or [b]\nAND [c]",
    "[a] or [b]\n, and [c]",
    "[a] or [b]. Unless [c]",
    "[a] or [b] etc. , and [c]",
    "[a] or [b] etc.\n; and [c]",
    "[a] or [b], e.g. in winter",
    "[a] or [b].\nc. unless [c]",
    "[a] or\né. [b]",
    "- all of these:\n  - [a]\n  - [b]\nWe pay. That's all.",
  )
  expect split(text) == [text]
}

test "any other full stop ends a sentence, even an abbreviation's" {
  first = "We pay [a] under"
    + each(" s.", " 4.", "\nsection 4.", "\nlaw.", "\nXL.", "\n4a.", "\n4..", "\n.", "\n4?")
  expect split("{first} 4 applies to [b].") == [first, "4 applies to [b]."]
}

// Whether the sentence reader takes these words to join two conditions.
fn joins(words: Str) -> Bool {
  _ = sentence.parse("[a] {words} [b]") catch _ { return false }
  true
}

// The next sentence carries on just if its first words could join two conditions.
fn check_next_sentence(words: [Str], space: Str, is_upper: Bool) {
  carries_on = List
    .filled_by(words.size, last => words[..last + 1].join(" "))
    .any(phrase => joins(phrase) and phrase is not "if" | "when" | "where" | "while")

  plain = words.join(space)
  opening = if is_upper { plain.upper_ascii() } else { plain[..1].upper_ascii() + plain[1..] }
  for rest in [" [c].", "[c].", ", we pay.", ""] {
    for gap in [". ", "?\n", "! \r\n\t", ".\nb. "] {
      expect split("We pay [a]{gap}{opening}{rest}").size == if carries_on { 1 } else { 2 }
    }

    expect split("We pay [a].\n\n{opening}{rest}").size == 2
  }
}

const spaces = [" ", "\n", " \r\n\t", "\u{a0}"]

test "each connecting word but a plain if, when, where or while continues a sentence" {
  phrase = each(samples.provisos[..] + samples.exceptions[..] + ["and", "or", "unless"])
  check_next_sentence(phrase.words().list(), each(spaces), each(false, true))
}

test "only a connecting word continues a sentence, and not others with its words or letters" (
  picks: [u8; 3],
  space: u8,
) {
  phrases = samples.provisos[..] + samples.exceptions[..] + ["exceptional orange iffy nothing ask"]
  words = phrases.flat_map(phrase => phrase.words().list())
  for first in words {
    drawn = [first] + picks.map(pick => words[pick % words.size])
    check_next_sentence(drawn, spaces[space % spaces.size], false)
  }
}

expect split("[a]. Only\n\nif [b].") == ["[a].", "Only", "if [b]."]

type PieceIndex = Int where 0 <= it < 12

const pieces = [
  "[a]",
  "[",
  "]",
  ".",
  " ",
  "\n",
  "\r\n",
  "\u{a0}",
  "É",
  "x",
  " or ",
  "- all of these:",
]

test "everything but whitespace is in a clause, once and in order" (choices: List<PieceIndex>) {
  text = choices.map(choice => pieces[choice]).join("")
  expect unicode.words(split(text).join(" ")) == unicode.words(text)
}

type Index = Int where 0 <= it < 26
type Label = number(u16, List<u8>) | letter(Index) | numeral(Index, List<Index>)

fn Label.written(self) -> Text {
  match self {
    :number(first, rest) => "{first}" + rest.map(level => ".{level}").join("")
    :letter(index) => "abcdefghijklmnopqrstuvwxyz"[index..index + 1]
    :numeral(first, rest) => ([first] + rest).map(index => ["i", "v", "x"][index % 3]).join("")
  }
}

data Item { indentation: Index, label: Label, is_upper: Bool, wording: Index, ending: Index }

test "labelled lines are cut just where their own wording has a full stop" (items: List<Item>) {
  line_break = each("\n", "\r\n")
  var text = "We cover [a];", expected: List<Text> = [text], has_ended = false
  for item in items {
    gap = line_break + ["", "  ", "\t", "\u{a0}"][item.indentation % 4]
    label = if item.is_upper { item.label.written().upper_ascii() } else { item.label.written() }
    ending = ["; or", "; and", ",", "", "."][item.ending % 5]
    line =
      "{label}." + [" [b]", "\tFire in [c]", "{line_break}[d] or [e]"][item.wording % 3] + ending

    text.add(gap + line)
    if has_ended { expected.push(line) } else { expected[expected.size - 1].add(gap + line) }
    has_ended = ending == "."
  }

  expect split(text).map(clause => copy clause) == expected
}
