// These tests draw a sentence and some keys, and judge the screen by its words alone.
import extra/tui
import ./editor { Editor, ScreenSize }
import ./example_check { check_example, compared_readings, names_in }
import ./keyboard { down, end, home, left, page_down, page_up, pasted, right, up }
import ./reader { bracketed, list_covers, reading_covers }
import ./samples { Link, Links, chain, every_chain, every_combination }
import ./screen { example_text, preview_rows, unwrapped }

// The narrowest of these wraps a long reading.
type Columns = Int where 60 <= it <= 160

// There are enough rows to show any example whole.
fn tall(columns: Columns) -> ScreenSize { (columns, 40) }

// Returns the words of a reading such as "2. [c0] or [c1]", which has to be the sentence's reading
// with that number.
fn reading_in(numbered: Str, written: Str) -> Str {
  (number, some(words)) = numbered.cut_text(". ") else panic("it has no number")
  found = samples.analyzed(written)
  expect words == found.parenthesized(found.readings[(number.to_int() else 0) - 1])
  expect words.replace("(", "").replace(")", "") == written
  words
}

fn check_screen(frame: tui.Frame, written: Str) {
  screen = unwrapped(frame.text())
  expect screen.contains("A case where it matters") == (samples.analyzed(written).readings.size > 1)
  if not screen.contains("A case where it matters") { return }

  check_example(screen, names_in(written), every_combination(8))
  for numbered in compared_readings(screen) { _ = reading_in(numbered, written) }
}

fn check_each_screen(links: [Link], columns: Columns) {
  written = chain(links)
  var user = Editor("We cover {written}.", tall(columns))
  check_screen(user.draw(), written)
  check_screen(user.press("\r"), written)

  user = Editor("", tall(columns))
  check_screen(user.press("a" + pasted("We cover {written}.")), written)
}

test "the case on each screen separates its two readings, with the fewest true conditions" (
  links: Links,
  columns: Columns,
) {
  check_each_screen(links, columns)
}

test "the case for every short sentence separates its readings, with the fewest true conditions" {
  for links in every_chain(each(2..=3)) { check_each_screen(links, 80) }
}

test "a case with no false conditions says so" {
  var user = Editor("[a] unless [b] unless [c]")
  expect unwrapped(user.draw().text()).contains("True: [a], [c] False: [b] Covered by 1.")

  user = Editor("[a] unless [a] unless [a]")
  expect unwrapped(user.draw().text()).contains("True: [a] False: nothing Covered by 1.")
}

table Key   | bytes: Str {
  up        | up
  down      | down
  right     | right
  left      | left
  home      | home
  end       | end
  page_up   | page_up
  page_down | page_down
  tab       | "\t"
}

type Keys = List<Key> where it.size <= 12

// Presses the keys while choosing a reading, and then Enter. The sentence is between two others.
fn check_choice(links: [Link], columns: Columns, keys: [Key]) {
  written = chain(links)
  (above, below) = ("[x] or [y].\n\nWe cover", "\n\n[x] or [y] and [z].\n")
  text = "{above} {written}.{below}"
  var user = Editor(text, tall(columns)), hurried = Editor(text, tall(columns))
  user.app.selected = 1
  hurried.app.selected = 1

  var frame = user.press("\r")
  for key in keys {
    frame = user.press(key.bytes)
    check_screen(frame, written)
  }

  // The example, if there is one, is about the highlighted reading.
  highlighted = unwrapped(ui.highlighted_text(frame))
  screen = unwrapped(frame.text())
  expect screen.contains(" by {highlighted} ") == screen.contains("A case where it matters")

  _ = user.press("\r")
  saved = user.app.document.text
  list = saved.strip_prefix("{above}:\n")?.strip_suffix(below) else panic("other wording changed")
  chosen = reading_in(highlighted, written)
  expect bracketed(list) == bracketed(written)
  for truths in every_combination(8) {
    expect list_covers(list, truths) == reading_covers(chosen, truths)
  }

  // The preview showed that list, under that reading's number.
  count = samples.analyzed(written).readings.size
  expect screen.contains("Reading {highlighted.cut('.').0} of {count}, as a list")
  expect unwrapped(preview_rows(frame).join(" ")) == unwrapped("We cover: {list}")

  // It's the same if the keys all arrive before the screen is drawn.
  _ = hurried.press("\r" + keys.map(key => key.bytes).join("") + "\r")
  expect hurried.app.document.text == saved
}

// A lone condition can't be rewritten.
type Joined = List<Link> where 1 <= it.size <= 7

test "Enter saves the reading that's highlighted" (links: Joined, columns: Columns, keys: Keys) {
  check_choice(links, columns, keys)
}

test "Enter saves each reading of each short sentence, when it's highlighted" {
  for links in every_chain(each(1..=3)) {
    for steps in 0..samples.analyzed(chain(links)).readings.size {
      check_choice(links, 80, List.filled(steps, Key.down))
    }
  }
}

test "Enter saves the highlighted reading, far down the longest list of readings" {
  links = List.filled_by(7, at => Link { word: 2, name: at + 1 })
  check_choice(links, 80, each([Key.end, :up], [Key.page_down, :page_down, :left, :tab, :down]))
}

table Move         | keys: Str {
  scroll           | "\t\t{end}"
  scroll_and_leave | "\t\t{end}\t"
  next             | "n"
  down             | down
  up               | up
  right            | right
  tab              | "\t"
}

type Moves = List<Move> where it.size <= 8

// The panel that a screen which was just opened would have for the editor's state.
fn fresh_example(user: Editor, size: ScreenSize) -> Text {
  var fresh = Editor.showing(user.app, size)
  example_text(fresh.draw())
}

fn compared(user: Editor) -> List<Size> {
  if user.app.mode is :choosing(current) {
    [current.reading, current.rival].sorted()  // Swapping the two leaves the same case.
  } else {
    [user.app.selected]
  }
}

test "each new case is shown from its top, whatever was scrolled before" (moves: Moves) {
  long = " and so on".repeat(8)
  var user = Editor("[a{long}] or [b] and [c] or [d]\n\n[e{long}] or [f] and [g] or [h]", (60, 20))
  _ = user.press(each("", "\r"))
  for move in moves {
    before = compared(user)
    frame = user.press(move.keys)
    if compared(user) != before { expect example_text(frame) == fresh_example(user, (60, 20)) }
  }
}
