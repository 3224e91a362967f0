// What can be read while choosing, for drawn wording on screens of 80 by 24 or more.
import unicode
import extra/term_ui as ui
import ./editor { Editor, ScreenSize }
import ./keyboard { down, end, page_down, up }
import ./pages { Pick }
import ./samples { WordIndex }
import ./screen { preview_rows }

type Extra = Int where 0 <= it <= 40
data Screen { extra_columns: Extra, extra_rows: Extra }

// Each test also tries the smallest.
fn Screen.size(self) -> ScreenSize { each((80, 24), (80 + @extra_columns, 24 + @extra_rows)) }

// A connecting word, and the words of the condition that follows it.
data Link { word: WordIndex, wording: Picks }
data Sentence { first: Picks, links: Links }
type Picks = List<u8> where it.size <= 12
type Links = List<Link> where 1 <= it.size <= 7

fn Sentence.written(self, vocabulary: [Str]) -> Text {
  conditions = ([@first] + @links.map(link => link.wording)).map(picks => {
    picks.map(pick => " " + vocabulary[pick % vocabulary.size]).join("")
  })

  var text = "[c{conditions[0]}]"
  for at, link in @links {
    text.add(" {samples.words[link.word]} [c{at}{conditions[at + 1]}]")
  }

  text
}

// Opens the choosing screen.
fn choosing(text: Str, size: ScreenSize) -> Editor {
  var user = Editor(text, size)
  _ = user.press("\r")
  user
}

// What's visible of a text, however it's wrapped. A control character is drawn as "?".
fn ink(text: Str) -> Text {
  unicode.words(text).join("").replace("\u{1}", "").replace("?", "").replace("┃", "")
}

const odd_words = [
  "a",
  "the home",
  "subsidence",
  "well-established",
  "洪水と嵐",
  "e\u{301}",
  "\t",
  "\u{1}\u{1}\u{1}",
  "\u{2028}",
  "no\u{a0}claim",
  "        ",
  "abcdefghijklmnopqrstuvwxyzabcdefghijklmnopqrstuvwxyz",
]

// Any number of different words may warn.
fn warning_words(count: Size) -> Text {
  List.filled_by(count, at => "exclu{"d".repeat(at % 10)}{"e".repeat(at / 10)} ").join("")
}

fn check_reading(text: Str, size: ScreenSize, moves: [u8]) {
  var user = choosing(text, size)
  for move in moves {
    var frame = user.press([down, up, end, page_down, "\t"][move % 5])
    :choosing(current) = copy user.app.mode else panic("it isn't choosing")
    number = "{current.reading + 1}."
    whole = ink(current.found.parenthesized(current.found.readings[current.reading]))

    // Each part is highlighted, after the reading's number. The last leads back to the first.
    first = ui.highlighted_text(frame)
    var seen = copy ink(first).trim_prefix(number)
    for _ in 0..whole.size * 2 {
      if not frame.text().contains("space more") { break }

      expect frame.text().contains("… cut, part ")
      frame = user.press(" ")
      if frame.text().contains("part 1 of") { break }
      seen.add(ink(ui.highlighted_text(frame)).strip_prefix(number) else panic("it has moved"))
    }

    expect seen == whole and ui.highlighted_text(frame) == first
    expect frame.text().contains("Reading {current.reading + 1} of")
  }
}

test "the selected reading is whole or marked as cut, and the help line's key shows all of it" (
  drawn: Sentence,
  warnings: u8,
  screen: Screen,
  moves: [u8; 3],
) {
  check_reading(warning_words(warnings) + drawn.written(odd_words), screen.size(), moves)
}

test "so it is if its words take more rows in a wider panel" {
  line = " \u{2028} {"x".repeat(52)} a"
  check_reading("[a] and [b{line.repeat(each(5..=8))}]", (each(115..=123), 24), [0])
}

test "so it is under a warning that could fill the screen" {
  check_reading(warning_words(200) + "[a] or [b] and [c]", (80, 24), [0])
}

// The rows of the preview, as Down scrolls it to the one that has just `last_word`.
fn previewed_rows(edit user: Editor, last_word: Str) -> List<Text> {
  var rows = preview_rows(user.press("\t"))
  while not rows.any(row => row.trim() == last_word) {
    rows.push(preview_rows(user.press(down)).last() else panic("it has no rows"))
    expect rows.size < 1000
  }

  rows
}

fn column_of(line: Str) -> Int { line.replace("\t", " ".repeat(8)).bytes.skip(0, " ") }

// A line of the file, and the columns where it starts there and in the preview.
data Shown { line: Text, saved: Int, previewed: Int }

// Checks that the preview has each word that Enter saves, unbroken, and each line on a new row.
fn preview_lines(wording: Str, size: ScreenSize, reading: u16) -> List<Shown> {
  var user = choosing("{wording}\n{" ".repeat(column_of(wording))}END", size)
  if edit user.app.mode is :choosing(current) {
    current.select(reading % current.found.readings.size)
  }

  var rows = previewed_rows(edit user, "END").reversed(), shown = List<Shown>()
  _ = user.press("\r")
  for line in user.app.document.text.lines() {
    previewed = column_of(rows.last() else panic("{line} is missing"))
    var words = List<Text>()
    while words.size < line.words().count() and rows.pop() is some(row) {
      for word in row.words() { words.push(word) }
    }

    expect words.join(" ") == line.words().list().join(" ")
    shown.push(Shown { line, saved: column_of(line), previewed })
  }

  shown
}

// Lines that are level in the file are level in the preview, and the rest are in the same order.
fn check_nesting(lines: [Shown]) {
  for a in lines {
    expect a.previewed <= a.saved
    for b in lines { expect (a.saved < b.saved) == (a.previewed < b.previewed) }
  }
}

// None is wider than 15 columns, before it gets its bracket.
const short_words = [
  "a", "the home", "underinsurances", "well-maintained", "and/or", "洪水と嵐と地震", "(as", "it) /",
]

type Spaces = Int where 0 <= it <= 120
data Margin { tabs: Pick, spaces: Spaces }
data OwnLine { margin: Margin, start: Pick, wording: Picks }
type OwnLines = List<OwnLine> where it.size <= 6

fn OwnLine.written(self) -> Text {
  "\t".repeat(@margin.tabs)
    + " ".repeat(@margin.spaces)
    + ["", "- ", "(i)\t", "-{" ".repeat(30)}"][@start]
    + @wording.map(pick => short_words[pick % short_words.size] + " ").join("")
    + "underinsurances"
}

test "however a clause is indented, its preview has whole words and the same nesting" (
  above: OwnLines,
  lead: OwnLine,
  drawn: Sentence,
  below: OwnLines,
  reading: u16,
  screen: Screen,
) {
  line = "{lead.written()} {drawn.written(short_words)}"
  lines = above.map(own => own.written()) + [line] + below.map(own => own.written())
  check_nesting(preview_lines(lines.join("\n"), screen.size(), reading))
}

const deepest = "[a] or [b] and [c] or [d] and [e] or [f] and [underinsurances] or [h]"

test "so does the deepest list, at every indentation" {
  check_nesting(preview_lines(" ".repeat(each(0..=90)) + "1. If {deepest}", (80, 24), 0))
}

test "a list keeps its nesting below more levels than the preview has columns" {
  steps = List.filled_by(100, column => " ".repeat(column) + "- underinsurances\n").join("")
  lines = preview_lines(steps + " ".repeat(each(0, 40, 200)) + "If {deepest}", (80, 24), 0)
  check_nesting(lines.filter(shown => shown.line.has('[') or shown.line.ends_with("these:")))
}
