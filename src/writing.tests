// What `a` and `e` leave in the file, for drawn files and drawn keys.
import unicode
import ./document { Document }
import ./editor { Editor }
import ./keyboard {
  backspace, delete, down, erase_to_line_end, erase_to_line_start, left, right, to_line_start, up,
}
import ./pages { Page, Pick, endings, line_break_of, margins }

fn wordings_in(text: Str) -> List<Text> { Document(text).clauses.map(listed => listed.text) }

const list = "- all of these:\n  - [p]\n  - [q]"

const new_wordings = [
  "We cover [p] or [q] and [r].",
  "  or [p]",
  "We pay [p]. We pay\n  [q].\n\nÉ",
  list,
]

// How a file's last line ends.
type Tail = whole | cut_off | spaces(Pick)

test "a keeps every byte of the file, and adds just what was typed, as its own paragraph" (
  page: Page,
  tail: Tail,
  choice: Pick,
) {
  text: Text = match tail {
    :whole => page.written()
    :cut_off => page.written().trim_suffix("\n").trim_suffix("\r")
    :spaces(pick) => page.written() + margins[pick]
  }

  wording = new_wordings[choice]
  var user = Editor(text)
  _ = user.press("a{wording}\r")

  // It starts a line, and has a blank line above it if there's any other wording.
  var expected = copy text
  line_break = line_break_of(text)
  if not (text is "" | "\u{feff}" or text.ends_with("\n")) { expected.add(line_break) }
  if expected.lines().last() is some(line) and not line.chars.all(char => char.is_space()) {
    expected.add(line_break)
  }

  saved = user.app.document.text
  expect saved == expected + "{wording}\n".replace("\n", line_break)
  expect wordings_in(saved) == wordings_in(text) + wordings_in(wording)
  expect user.app.selected_clause()?.text == wordings_in(wording)[0]

  _ = user.press("u")
  expect user.app.document.text == text
}

test "a list that's added below a last line of spaces isn't indented by them" {
  var user = Editor("[a]\n\n    ")
  _ = user.press("a{list}\r")
  expect user.app.document.text == "[a]\n\n    \n{list}\n"
  expect user.app.selected_clause()?.finding is :list
}

data Line { margin: Pick, words: Pick, ending: Pick }

fn Line.written(self) -> Text {
  margins[@margin] + ["Title", "É\tx;", "- see the note", "\u{1}x"][@words] + endings[@ending]
}

// What stands between the edited clause and the rest of the file, on one side.
type Neighbour = on_its_line | on_another_line | in_another_paragraph

// A file in which one clause is edited. That has `lines`, and then a sentence or a list.
data Target {
  above: Page,
  before: Neighbour,
  margin: Pick,
  lines: List<Line>,
  is_list: Bool,
  ending: Pick,
  after: Neighbour,
  below: Page,
}

// Returns the text above the clause, the clause and the text below it.
fn Target.parts(self) -> (Text, Text, Text) {
  (margin, ending) = (margins[@margin], endings[@ending])
  lines = "Terms{ending}" + @lines.map(line => line.written()).join("")
  wording = lines
    + if @is_list { "- all of these:\n  - [a]{ending}  - [b]" } else { "We cover [a]." }

  (above, indentation): (Text, Str) = match if @is_list { :in_another_paragraph } else { @before } {
    :on_its_line => ("We pay [x]. {margin}", "")
    :on_another_line => ("We pay [x].{ending}", margin)
    :in_another_paragraph => ("\n", margin)
  }

  below: Text = match if @is_list { :in_another_paragraph } else { @after } {
    :on_its_line => "  We pay [y].{ending}"
    :on_another_line => "{ending}{margin}We pay [y].{ending}"
    :in_another_paragraph => "{ending}\n"
  }

  rest = Page { ..@below, has_mark: false }
  (@above.written() + above, indentation + wording, below + rest.written())
}

type Action = letter | space | line_break | backspace
data Stroke { place: u8, action: Action }
type Strokes = List<Stroke> where it.size <= 12

// A model of a draft: a list of characters, in which a line's ending counts as one.
fn characters_of(text: Str) -> List<Text> { unicode.graphemes(text).map(one => copy one) }

// Among line breaks that are next to each other, it's the last that comes or goes.
fn skip_line_breaks(characters: [Text], from: Int) -> Int {
  from
    + (characters[from..].find_where(one => not one.ends_with("\n")) else (characters.size - from))
}

test "e changes just the characters that are typed or erased" (target: Target, strokes: Strokes) {
  (above, original, below) = target.parts()
  text = above + original + below
  var user = Editor(text)
  user.app.selected = wordings_in(above).size
  _ = user.press("e")

  var characters = characters_of(original), cursor = characters.size
  for stroke in strokes {
    place = stroke.place % (characters.size + 1)
    keys = left.repeat(max(cursor - place, 0)) + right.repeat(max(place - cursor, 0))
    _ = user.press(keys + ["é", " ", "\n", backspace][Int(stroke.action)])

    cursor = if stroke.action is :backspace { max(place - 1, 0) } else { place + 1 }
    match stroke.action {
      :letter => characters.insert(place, "é")
      :space => characters.insert(place, " ")
      :line_break => characters.insert(skip_line_breaks(characters, place), line_break_of(text))
      :backspace => if place > 0 {
        _ = characters.remove(max(skip_line_breaks(characters, cursor) - 1, cursor))
      }
    }
  }

  expect user.app.document.text == text
  _ = user.press("\r")

  typed = characters.join("")
  is_unchanged = typed.replace("\r\n", "\n") == original.replace("\r\n", "\n")
  expect user.app.document.text
    == if is_unchanged { copy text } else { above + typed.trim_end() + below }

  _ = user.press("u")
  expect user.app.document.text == text
}

test "the lines between two changes keep their endings, in a file that mixes them" {
  var user = Editor("a\nb\nc\r\n[d]\n")
  _ = user.press("ex{up.repeat(3)}y\r")
  expect user.app.document.text == "ay\nb\nc\r\n[d]x\n"
}

test "erasing a heading's line leaves the next line's indentation as it was" {
  above = each("", "1. We pay [a].\n")
  var user = Editor("{above}    Heading\n    We cover [b].\n")
  user.app.selected = wordings_in(above).size

  // Go up to the heading's line, clear it and delete its line break.
  _ = user.press("e{up}{to_line_start}{erase_to_line_end}{delete}\r")
  expect user.app.document.text == "{above}    We cover [b].\n"
}

test "a line that's erased or added with e changes no other line" (drawn: Target, choice: u8) {
  target = Target { ..drawn, before: each(:on_another_line, :in_another_paragraph), is_list: false }
  (above, original, below) = target.parts()
  text = above + original + below
  var user = Editor(text)
  user.app.selected = wordings_in(above).size

  steps_up = 1 + choice % original.count("\n")
  at = (above + original).count("\n") - steps_up
  _ = user.press("e" + up.repeat(steps_up) + to_line_start)

  var lines = text.split_inclusive('\n').map(line => copy line)
  if each(true, false) {
    _ = user.press("{erase_to_line_end}{delete}\r")
    _ = lines.remove(at)
  } else {
    _ = user.press("New\n\r")
    lines.insert(at, "New{line_break_of(text)}")
  }

  expect user.app.document.text == lines.join("")
}

test "an edit that adds a list keeps every line, and sets the clause apart" (drawn: Target) {
  target = Target { ..drawn, is_list: false }
  (above, original, below) = target.parts()
  text = above + original + below
  var user = Editor(text)
  user.app.selected = wordings_in(above).size
  _ = user.press("e\n{list}\r")

  line_break = line_break_of(text)
  upper: Text = match target.before {
    :on_its_line =>
      unicode.split_suffix_where(above, char => char.is_space()).0 + line_break.repeat(2)
    :on_another_line => above + line_break
    :in_another_paragraph => above
  }

  lower: Text = match target.after {
    :on_its_line => line_break.repeat(2) + below.trim_start()
    :on_another_line => line_break.repeat(2) + below.trim_prefix(endings[target.ending])
    :in_another_paragraph => below
  }

  added = "\n{list}".replace("\n", line_break)
  expect user.app.document.text == upper + original + added + lower
}

test "a clause that's edited into a list keeps the indentation of the words above that" {
  (keys, saved) = each((backspace.repeat(5) + ":\n", "  4. We cover:\n"), (erase_to_line_start, ""))
  var user = Editor("  3. We pay [a].\n  4. We cover [b].\n")
  _ = user.press("{down}e{keys}{list}\r")
  expect user.app.document.text == "  3. We pay [a].\n\n{saved}{list}\n"
}

table Change | keys: Str {
  add        | "a[p] or [q] and [r]\r"
  edit_it    | "ex\r"
  edit_back  | "ex{backspace}\r"
  pad        | "e \r"
  end_line   | "e\n\r"
  add_blank  | "a \r"
  rewrite    | "\r\r"
  delete     | "d\r"
  move_up    | up
  move_down  | down
  undo       | "u"
}

type Changes = List<Change> where it.size <= 20

fn check_undo(changes: [Change]) {
  var user = Editor("[a] or [b].\r\n\n[c] and [d]. [e] or [f].\n"), earlier = List<(Text, Size)>()
  for change in changes {
    before = (user.app.document.text, user.app.selected)
    _ = user.press(change.keys)
    after = (user.app.document.text, user.app.selected)
    if change is :undo {
      expect after == (earlier.pop() else before)
    } else if after.0 != before.0 {
      earlier.push(before)
    }
  }
}

test "u takes back one change at a time, and goes to where it was made" (changes: Changes) {
  check_undo(changes)
}

test "u takes back one change at a time, after one change of each kind" {
  check_undo(
    [:move_down, :edit_it, :move_down, :rewrite, :add, :delete] + List.filled(5, Change.undo)
  )
}
