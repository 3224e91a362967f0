import ./reader { bracketed, first_list, list_covers, parents_of }
import ./samples { Link, Links, analyzed, case_for, chain, every_chain, every_combination }

fn rewritten(text: Str, reading: Size = 0) -> Text {
  found = analyzed(text)
  rewrite(found, found.readings[reading])
}

// The list for "[a] or [b]".
fn either_at(column: Int) -> Text {
  margin = " ".repeat(column)
  "{margin}- at least one of these:\n{margin}    - [a]\n{margin}    - [b]"
}

expect rewritten("We cover [flood] or [storm] and [the home is occupied].", 1) == """
  We cover:
  - all of these:
      - at least one of these:
          - [flood]
          - [storm]
      - [the home is occupied]
  """

expect rewritten("If [Theft] unless [fraud] unless [THEFT] or [late], we pay.", 3) == """
  If:
  - at least one of these:
      - all of these:
          - [Theft]
          - not all of these:
              - [fraud]
              - not [THEFT]
      - [late]
  we pay.
  """

expect rewritten("Cover: [fire] unless [arson] or [war]") == """
  Cover:
  - all of these:
      - [fire]
      - none of these:
          - [arson]
          - [war]
  """

test "only the punctuation and spaces next to the list are dropped" {
  (opening, above, own_column) = each(
    ("  ", "", 2),
    ("If ; ", "If:\n", 0),
    (", as agreed,\n  ", ", as agreed:\n", 2),
    (" Terms.\n", " Terms.\n", 0),
    ("What is covered? ", "What is covered?\n", 0),
    ("Note! ", "Note!\n", 0),
  )
  own_margin = " ".repeat(own_column)
  (ending, below, next_column) = each(
    (" .", "", 0),
    (";\n.,", "", 0),
    (". and more", "\n{own_margin}and more", 0),
    (".\n  and more", "\n  and more", 2),
    (",\n\t; we pay;", "\n\twe pay;", 8),
    ("...", "\n{own_margin}...", 0),
  )
  expect rewritten("{opening}[a] or [b]{ending}")
    == above + either_at(max(own_column, next_column)) + below
}

test "only a bullet or a label at a line's start goes without a colon" {
  (opening, above, column) = each(
    ("1. (a) ", "1. (a)", 4),
    ("(a)\n  ", "(a)", 2),
    ("-\n  ", "-", 2),
    ("- loss ", "- loss:", 4),
    ("See (a) ", "See (a):", 0),
    ("Perils - ", "Perils -:", 0),
    ("-", "-:", 0),
  )
  expect rewritten("{opening}[a] or [b]") == "{above}\n{either_at(column)}"
}

test "the user's own words don't become the list's heading" {
  words = "- " + each("all", "not all", "at least one", "none") + " of these"
  opening = words + each(" ", ": ", "\n    ")
  expect rewritten("{opening}[a] or [b]") == "{words}\n{either_at(4)}"
}

fn check_rewrite(found: Analysis, reading: Grouping, names: Size, original: Str) {
  text = rewrite(found, reading)
  expect bracketed(text) == bracketed(original)
  expect found.terms.size == 1 or words_around_list(text) == ("", "")

  for truths in every_combination(names) {
    expect list_covers(text, truths) == reading.covers(case_for(found, truths))
  }
}

test "the text has the meaning and the conditions of each reading of each short sentence" {
  for links in every_chain(each(0..=4)) {
    found = analyzed(chain(links))
    for reading in found.readings { check_rewrite(found, reading, links.size + 1, chain(links)) }
  }
}

test "a list has its reading's meaning and conditions, in a long sentence or one with repeats" (
  links: Links,
  choice: u16,
) {
  found = analyzed(chain(links))
  check_rewrite(found, found.readings[choice % found.readings.size], 8, chain(links))
}

type Spaces = Int where 0 <= it <= 12
data OtherLine { spaces: Spaces, space: u8, start: u8 }

const bullets = ["- ", "* ", "• ", "–\t"]
const labels = ["2. ", "4.1. ", "B. ", "iv. ", "(a) ", "(2) ", "(IV)\u{a0}"]
const other_starts = ["", "-5 ", "2 ", "A ", "(or) ", "e.g. "]

fn OtherLine.beginning(self) -> Str {
  starts = bullets[..] + labels[..] + other_starts[..]
  starts[@start % starts.size]
}

fn OtherLine.margin(self) -> Text { " ".repeat(@spaces) + ["", "", "\t", "\u{a0}"][@space % 4] }
fn OtherLine.width(self) -> Int { @spaces + [0, 0, 8, 1][@space % 4] }
fn OtherLine.written(self) -> Text { "{@margin()}{@beginning()}theft" }

fn lines_above(lines: [OtherLine]) -> Text { lines.map(line => "{line.written()}\n").join("") }
fn lines_below(lines: [OtherLine]) -> Text { lines.map(line => "\n{line.written()}").join("") }

type Joined = List<Link> where 1 <= it.size <= 4

test "the lines around a list add nothing to it, however they're indented" (
  above: List<OtherLine>,
  own: OtherLine,
  links: Joined,
  below: List<OtherLine>,
  choice: u16,
) {
  opening = lines_above(above) + own.margin() + own.beginning() + each("", "loss from ")
  ending = each("", " in full", " - in full") + lines_below(below)
  reading = choice % analyzed(chain(links)).readings.size
  text = rewritten(opening + chain(links) + ending, reading)
  for tab_width in [2, 4, 8] {
    expect first_list(text, tab_width) == rewritten(chain(links), reading)
  }

  expect words_around_list(text) is not none
}

test "a list is inside each item that its sentence was in" (
  above: List<OtherLine>,
  own: OtherLine,
  below: List<OtherLine>,
) {
  ending = each("", " in full") + lines_below(below)
  text = "{lines_above(above)}{own.written()} from [a] or [b]{ending}"
  var items = parents_of("[a]", text)
  if not other_starts.has(own.beginning()) { items.push(above.size) }

  expect Set.of(parents_of("of these:", rewritten(text))).has_all(Set.of(items))
}

test "a list starts where its line did, further in if that's an item, or at the next line" (
  above: List<OtherLine>,
  own: OtherLine,
  below: List<OtherLine>,
) {
  opening = lines_above(above) + own.written()
  own_column = own.width() + if other_starts.has(own.beginning()) { 0 } else { 4 }
  column = max(own_column, below.first()?.width() else 0)
  sentence = "{opening} [a] or" + each(" ", "\n", "\n\t\t") + "[b]"
  expect rewritten(sentence + lines_below(below))
    == "{opening}:\n{either_at(column)}{lines_below(below)}"
  expect rewritten("{sentence} in full{lines_below(below)}")
    == "{opening}:\n{either_at(own_column)}\n{" ".repeat(own_column)}in full{lines_below(below)}"
}

test "an item with no words before its conditions is still one item, and keeps its own words" (
  above: List<OtherLine>,
  own: OtherLine,
  below: List<OtherLine>,
) {
  marker = each(bullets[..] + labels[..])
  (after, pause) = (each("", " in winter"), each("", ";"))
  item = "{own.margin()}{marker}[a] or" + each(" ", "\n\t\t") + "[b]{after}{pause}"
  next_column = below.first()?.width() else 0
  kept = "{own.margin()}{unicode.trim(marker)}\n"
  inner = own.width() + 4

  expected = if after != "" {
    "{kept}{either_at(inner)}\n{" ".repeat(inner)}in winter{pause}"
  } else if labels.has(marker) or next_column > own.width() {
    kept + either_at(max(inner, next_column))
  } else {
    either_at(own.width())
  }

  expect rewritten(lines_above(above) + item + lines_below(below))
    == lines_above(above) + expected + lines_below(below)
}

test "a list is refused just if the next line is further right than its first" (
  spaces: Spaces,
  next: OtherLine,
  later: List<OtherLine>,
) {
  margin = " ".repeat(spaces)
  text = "{margin}- all of these:\n{margin}    - [a]" + lines_below([next] + later)
  expect (words_around_list(text) is none) == (next.width() > spaces)
}

expect words_around_list("If:\n- all of these:\n  - [a]\n  - not [b]\nwe pay.")
  == ("If:", "we pay.")

test "a damaged list is refused" {
  text = "- all of these:" + each(
    "",
    "\n- [a]",
    "\n  - [a]\n- [b]",
    "\n  - [a]\n    - [b]",
    "\n    - [a]\n  - [b]",
    "\n  - [a]\n  \t- [b]",
    "\n  - [a] or [b]",
    "\n  - []",
    "\n  - [a]\n  or\n  - [b]",
    "\n  - [a]\n  - none of these:",
    "\n  - [a]\nunless [b]",
  )
  expect has_list(text) and words_around_list(text) is none
}

const misfits = ["- theft", "- any of these:", "-", "- [a", "- [a] or b", "* [a]", "• theft"]

test "a list is refused wherever an item doesn't fit the form" (
  links: Joined,
  choice: u16,
  spaces: Spaces,
) {
  reading = choice % analyzed(chain(links)).readings.size
  lines = rewritten(chain(links), reading).lines().map(line => " ".repeat(spaces) + line)
  expect words_around_list(lines.join("\n")) == ("", "")

  for at in 1..lines.size {
    for misfit in misfits {
      item = lines[at].cut('-').0 + misfit
      replaced = lines[..at] + [item] + lines[at + 1..]
      added = lines[..at + 1] + [item] + lines[at + 1..]
      for damaged in [replaced, added] {
        expect words_around_list("If:\n{damaged.join("\n")}\nwe pay.") is none
      }
    }
  }
}

// Any characters, around punctuation and words that mean something outside brackets.
data Piece { char: Char, choice: u8 }
type Wording = List<Piece> where it.size <= 5

fn wording_of(pieces: [Piece]) -> Text {
  tricky = ["", ".", "  ", "\t", ", ", "not ", " OR ", "- all of these:", "(", ". A", "\r"]
  var wording = ""
  for piece in pieces {
    if piece.char is not '[' | ']' | '\n' { wording.push_char(piece.char) }
    wording.add(tricky[piece.choice % tricky.size])
  }

  if unicode.trim(wording).is_empty() { "x" } else { wording }
}

test "a list keeps each condition's wording, whatever it is" (wordings: [Wording; 4]) {
  [a, b, c, d] = wordings.map(pieces => wording_of(pieces)) else panic("there are four")
  found = analyzed("If [{a}] unless [{b}] or [{c}] and [{d}], we pay.")
  for reading in found.readings {
    text = rewrite(found, reading)
    expect bracketed(text) == [unicode.trim(a), unicode.trim(b), unicode.trim(c), unicode.trim(d)]
    expect words_around_list(text) == ("If:", "we pay.")
  }
}

test "a zero-width no-break space at the start of a condition is kept too" {
  expect bracketed(rewritten("[\u{feff}a] or [\u{feff}]")) == ["\u{feff}a", "\u{feff}"]
}

test "a group's parentheses change nothing in a rewrite" (
  above: List<OtherLine>,
  own: OtherLine,
  below: List<OtherLine>,
) {
  opening = lines_above(above) + own.margin() + own.beginning() + each("", "loss from ")
  ending = each("", " in full") + lines_below(below)
  space = each("", " ", "\n\t")
  for grouped in ["(_[a] or [b]_)", "(_(_[a]_) or (_[b]_)_)"] {
    expect rewritten(opening + grouped.replace("_", space) + ending)
      == rewritten("{opening}[a] or [b]{ending}")
  }
}
