// The keys while choosing a reading, and what can be read of a long one. preview.tests has the list
// beside it, and findings_view.tests has the example below.
import unicode
import extra/term_ui as ui
import ./editor {
  Editor, LargeScreen, ScreenSize, after, app_after, saved_after, screen_after, start_choosing,
}
import ./keyboard { down, end, escape, left, page_down, right, up }
import ./samples { WordedSentence, flood }
import ./screen { readings_panel }

test "choosing a reading rewrites the clause, and u brings it back" {
  (app, screen) = after(flood, ["\r", down, "\r"])
  expect app.document.text == """
    We cover:
    - all of these:
        - at least one of these:
            - [flood]
            - [storm]
        - [the home is occupied]
    """
  expect screen.contains("0 ambiguous") and screen.contains("list We cover:")
  expect saved_after(flood, ["\r", down, "\r", "u"]) == flood
}

const home_policy: [u8] = embed "../examples/home.txt"

test "README.md's example runs as shown, and leaves every other line as it was" {
  text = home_policy.utf8() else panic("it isn't UTF-8")
  (app, screen) = after(text, [])
  expect screen.contains("3 ambiguous, 1 unchecked, 1 partly checked")
  expect app.selected_clause()?.text == "1. {flood}"
  expect saved_after(text, ["\r", down, "\r"]) == text.replace(
    "1. {flood}",
    """
      1. We cover:
          - all of these:
              - at least one of these:
                  - [flood]
                  - [storm]
              - [the home is occupied]
      """,
  )
}

test "Esc leaves the clause as it was" {
  app = app_after(flood, ["\r", down, escape])
  expect app.document.text == flood and app.mode is :browsing
}

test "an unchecked clause or a lone condition can't be rewritten" {
  text = each("[a]" + " or [b]".repeat(8), "[a] and not [b]", "We cover [a].")
  expect saved_after(text, ["\r", "\r"]) == text
}

test "moving onto the reading that's compared with swaps the two" {
  (keys, selected, compared) = each(
    ("", 1, [1, 2]),
    (right, 1, [1, 3]),
    ("{right}{down}"[..], 2, [2, 3]),
    ("{right}{down}{down}"[..], 3, [2, 3]),
  )
  screen = screen_after("[a] or [b] and [c] or [d]", ["\r", keys])
  expect screen.contains("Reading {selected} of 4")
  for number in compared { expect screen.contains("by {number}. ") }
}

test "Left and Right go round the other readings" {
  (keys, rival) = each(("", 2), (right, 3), (left, 4), (right.repeat(3), 2))
  screen = screen_after("[a] or [b] and [c] or [d]", ["\r", keys])
  expect screen.contains("by 1. ") and screen.contains("by {rival}. ")
}

const frozen_pipes = "We pay if [the home has been empty for more than 60 days] "
  + "or [the heating was turned off in winter] and [the pipes were not drained] "
  + "unless [a neighbour checked the home each week] or [the water was turned off at the mains] "
  + "and [we agreed in writing] or [you were in hospital] unless [the home is let]."

// The words in "Which do you mean?", once Enter and then these keys are pressed.
fn readings_panel_after(text: Str, keys: Str) -> Text {
  var user = Editor(text)
  readings_panel(user.press("\r{keys}"))
}

test "a long reading is marked as cut, and Space shows the rest while it stays selected" {
  expect readings_panel_after(frozen_pipes, "").ends_with("… cut, part 1 of 2")
  expect screen_after(frozen_pipes, ["\r"]).contains("space more")

  expect readings_panel_after(frozen_pipes, " ").contains("[the home is let]))))))")
  expect screen_after(frozen_pipes, ["\r", " "]).contains("Reading 1 of 169")
  expect saved_after(frozen_pipes, ["\r", " ", "\r"]) == saved_after(frozen_pipes, ["\r", "\r"])
}

test "Down shows the next long reading from its start" {
  expect readings_panel_after(frozen_pipes, each("", " ") + down).starts_with("2. [the home has")
}

// What's visible of a text, however it's wrapped. A control character is drawn as "?".
fn ink(text: Str) -> Text {
  unicode.words(text).join("").replace("\u{1}", "").replace("?", "").replace("┃", "")
}

const odd_words = [
  "a",
  "the home",
  "subsidence",
  "well-established",
  "洪水と嵐",
  "e\u{301}",
  "\t",
  "\u{1}\u{1}\u{1}",
  "\u{2028}",
  "no\u{a0}claim",
  "        ",
  "abcdefghijklmnopqrstuvwxyzabcdefghijklmnopqrstuvwxyz",
]

// Any number of different words may warn.
fn warning_words(count: Size) -> Text {
  List.filled_by(count, at => "exclu{"d".repeat(at % 10)}{"e".repeat(at / 10)} ").join("")
}

fn check_reading(text: Str, size: ScreenSize, moves: [u8]) {
  var user = start_choosing(text, size)
  for move in moves {
    var frame = user.press([down, up, end, page_down, "\t"][move % 5])
    :choosing(current) = copy user.app.mode else panic("it isn't choosing")
    number = "{current.reading + 1}."
    whole = ink(current.found.parenthesized(current.found.readings[current.reading]))

    // Each part is highlighted, after the reading's number. The last leads back to the first.
    first = ui.highlighted_text(frame)
    var seen = copy ink(first).trim_prefix(number)
    for _ in 0..whole.size * 2 {
      if not frame.text().contains("space more") { break }

      expect frame.text().contains("… cut, part ")
      frame = user.press(" ")
      if frame.text().contains("part 1 of") { break }
      seen.add(ink(ui.highlighted_text(frame)).strip_prefix(number) else panic("it has moved"))
    }

    expect seen == whole and ui.highlighted_text(frame) == first
    expect frame.text().contains("Reading {current.reading + 1} of")
  }
}

test "the selected reading is whole or marked as cut, and the help line's key shows all of it" (
  drawn: WordedSentence,
  warnings: u8,
  screen: LargeScreen,
  moves: [u8; 3],
) {
  check_reading(warning_words(warnings) + drawn.written(odd_words), screen.size(), moves)
}

test "all of a reading can be read, even if its words take more rows in a wider panel" {
  line = " \u{2028} {"x".repeat(52)} a"
  check_reading("[a] and [b{line.repeat(each(5..=8))}]", (each(115..=123), 24), [0])
}

test "all of a reading can be read under a warning that could fill the screen" {
  check_reading(warning_words(200) + "[a] or [b] and [c]", (80, 24), [0])
}
