// How indented wording fits into its panel, in the preview and once it's saved.
import ./editor {
  Editor, LargeScreen, ScreenSize, preview_of, saved_after, screen_after, start_choosing,
}
import ./keyboard { down }
import ./pages { Pick }
import ./samples { Picks, WordedSentence, flood }
import ./screen { between, preview_rows }

test "the preview shows a heading that's indented by a tab, or far to the right" {
  expect preview_of("\tHome policy\n{flood}").starts_with("        Home policy\nWe cover:\n")
  expect preview_of(" ".repeat(60) + "Home policy\n{flood}").contains("Home policy\nWe cover:\n")
}

test "a far-indented list is previewed further left, and saved where it was" {
  text = "\t\t\t(i) We cover [fire] or [smoke] and [occupied] or [let] and [alarmed] or [guarded]."
  expect preview_of(text) == """
    (i) We cover:
        - at least one of these:
            - [fire]
            - all of these:
                - [smoke]
                - at least one of these:
                    - [occupied]
                    - all of these:
                        - [let]
                        - at least one of
                          these:
                            - [alarmed]
                            - [guarded]
    """
  expect saved_after(text, ["\r", "\r"])
    .starts_with("\t\t\t(i) We cover:\n{" ".repeat(28)}- at least one of these:\n")
}

test "no word of a far-indented preview is split" {
  expect preview_of(" ".repeat(40) + flood) == preview_of(flood)
}

test "a far-indented list is legible once it's saved too" {
  screen = screen_after(" ".repeat(70) + flood, ["\r", "\r"])
  expect screen.contains("- all of these:\n- [storm]\n- [the home is occupied]\n")
}

test "a long heading wraps within its indentation in the preview, but not once it's saved" {
  text = "  Heading words {"lorem ipsum ".repeat(9)}\n  We cover [a] or [b]."
  previewed = preview_of(text).lines().filter(row => row.contains("lorem") or row.contains("ipsum"))
  expect previewed.size > 1 and previewed.all(row => column_of(row) == 2)

  var user = Editor(text)
  panel = between(user.press("\r\r").text(), "╭ list ", "╰").replace("│ ", "").lines()[1..]
  expect panel[0].starts_with("  Heading words lorem") and panel[1].starts_with("lorem ipsum")
}

test "the deepest list has room for its words" {
  text = "[a] or [b] and [c] or [d] and [e] or [f] and [subsidence] or [h]"
  expect screen_after(text, ["\r", "\t", down.repeat(9)]).contains("- [subsidence]")
}

// The rows of the preview, as Down scrolls it to the one that has just `last_word`.
fn previewed_rows(edit user: Editor, last_word: Str) -> List<Text> {
  var rows = preview_rows(user.press("\t"))
  while not rows.any(row => row.trim() == last_word) {
    rows.push(preview_rows(user.press(down)).last() else panic("it has no rows"))
    expect rows.size < 1000
  }

  rows
}

fn column_of(line: Str) -> Int { line.replace("\t", " ".repeat(8)).bytes.skip(0, " ") }

// A line of the file, and the columns where it starts there and in the preview.
data Shown { line: Text, saved: Int, previewed: Int }

// Checks that the preview has each word that Enter saves, unbroken, and each line on a new row.
fn preview_lines(wording: Str, size: ScreenSize, reading: u16) -> List<Shown> {
  var user = start_choosing("{wording}\n{" ".repeat(column_of(wording))}END", size)
  if edit user.app.mode is :choosing(current) {
    current.select(reading % current.found.readings.size)
  }

  var rows = previewed_rows(edit user, "END").reversed(), shown = List<Shown>()
  _ = user.press("\r")
  for line in user.app.document.text.lines() {
    previewed = column_of(rows.last() else panic("{line} is missing"))
    var words = List<Text>()
    while words.size < line.words().count() and rows.pop() is some(row) {
      for word in row.words() { words.push(word) }
    }

    expect words.join(" ") == line.words().list().join(" ")
    shown.push(Shown { line, saved: column_of(line), previewed })
  }

  shown
}

// Lines that are level in the file are level in the preview, and the rest are in the same order.
fn check_nesting(lines: [Shown]) {
  for a in lines {
    expect a.previewed <= a.saved
    for b in lines { expect (a.saved < b.saved) == (a.previewed < b.previewed) }
  }
}

// None is wider than 15 columns, before it gets its bracket.
const short_words = [
  "a", "the home", "underinsurances", "well-maintained", "and/or", "洪水と嵐と地震", "(as", "it) /",
]

type Spaces = Int where 0 <= it <= 120
data Margin { tabs: Pick, spaces: Spaces }
data OwnLine { margin: Margin, start: Pick, wording: Picks }
type OwnLines = List<OwnLine> where it.size <= 6

fn OwnLine.written(self) -> Text {
  "\t".repeat(@margin.tabs)
    + " ".repeat(@margin.spaces)
    + ["", "- ", "(i)\t", "-{" ".repeat(30)}"][@start]
    + @wording.map(pick => short_words[pick % short_words.size] + " ").join("")
    + "underinsurances"
}

test "however a clause is indented, its preview has whole words and the same nesting" (
  above: OwnLines,
  line_start: OwnLine,
  drawn: WordedSentence,
  below: OwnLines,
  reading: u16,
  screen: LargeScreen,
) {
  line = "{line_start.written()} {drawn.written(short_words)}"
  lines = above.map(own => own.written()) + [line] + below.map(own => own.written())
  check_nesting(preview_lines(lines.join("\n"), screen.size(), reading))
}

const deepest = "[a] or [b] and [c] or [d] and [e] or [f] and [underinsurances] or [h]"

test "the deepest list's preview has whole words and the same nesting, at every indentation" {
  check_nesting(preview_lines(" ".repeat(each(0..=90)) + "1. If {deepest}", (80, 24), 0))
}

test "a list keeps its nesting below more levels than the preview has columns" {
  steps = List.filled_by(100, column => " ".repeat(column) + "- underinsurances\n").join("")
  lines = preview_lines(steps + " ".repeat(each(0, 40, 200)) + "If {deepest}", (80, 24), 0)
  check_nesting(lines.filter(shown => shown.line.has('[') or shown.line.ends_with("these:")))
}
