// Writes a reading as an indented list, and recognizes such a list in a file.
import unicode
import ./analysis { Analysis }
import ./grouping { Grouping }
import ./outline { Heading, Line }
import ./sentence { is_pause }

const indent = "    "

// In columns. How wide a tab really is depends on what shows it.
const widest_tab = 8

table heading_text(heading: Heading, is_negated: Bool) -> Str {
  :all_of | false => "all of these:"
  :all_of | true  => "not all of these:"
  :any_of | false => "at least one of these:"
  :any_of | true  => "none of these:"
}

// `margin` is any indentation that the sentence has in the file, before its own text.
pub fn rewrite(found: Analysis, reading: Grouping, margin: Str = "") -> Text {
  var lines = List<Text>()
  (opening, _) = unicode.split_suffix_where(found.sentence.opening, is_pause)
  if opening.bytes.last() is some(last) {
    colon = if last is ':' | '.' | '?' | '!' { "" } else { ":" }
    lines.push("{margin}{opening}{colon}")
  }

  // The lines below keep their indentation, so the list moves right until it takes in none of them.
  below = words_below(found.sentence.ending)
  list_margin = " ".repeat(bullets_within(0, below?.lines() else []).max() else 0)
  for line in outline.lay_out(reading) {
    lines.push(list_margin + line_text(line, found.sentence.conditions))
  }

  if below is some(words) { lines.push(words) }
  lines.join("\n")
}

// Of the lines below a list whose heading is indented by `margin`, the indentation of each that
// would read as one of its items. The list ends at a line that's no further right than its heading.
fn bullets_within(margin: Int, below: [Str]) -> List<Int> {
  end = below.find_where(line => indentation(line) <= margin) else below.size
  below[..end].filter(line => has_bullet(line)).map(line => indentation(line))
}

fn indentation(line: Str) -> Int {
  (space, _) = unicode.split_prefix_where(line, char => char.is_space())
  unicode.display_width(space.replace("\t", " ".repeat(widest_tab)))
}

fn has_bullet(line: Str) -> Bool { unicode.words(line).first() is some("-" | "*" | "•" | "–") }

// Drops the punctuation and spaces next to the list. Words that start a line keep its indentation.
fn words_below(ending: Str) -> Text? {
  if unicode.trim_where(ending, is_pause) is "" | "." { return none }

  var words = unicode.split_prefix_where(ending, is_pause).1
  if words.strip_prefix(".") is some(rest) {
    (space, next) = unicode.split_prefix_where(rest, char => char.is_space())
    if not space.is_empty() { words = next }
  }

  dropped = ending[..ending.size - words.size]
  (margin, _) =
    unicode.split_prefix_where(dropped.cut_last('\n').1 else "", char => char.is_space())
  margin + words
}

fn line_text(line: Line, conditions: [Text]) -> Text {
  content: Text = match line.entry {
    :heading(heading) => heading_text(heading, line.is_negated)
    :term(term) if line.is_negated => "not [{conditions[term.position]}]"
    :term(term) => "[{conditions[term.position]}]"
  }

  "{indent.repeat(line.depth)}- {content}"
}

// Whether the text is meant as a list, even if an edit has damaged it.
pub fn has_list(text: Str) -> Bool { text.lines().any(line => is_heading(line)) }

// Returns the words above and below the list, or none if the text isn't one well-formed list.
pub fn words_around_list(text: Str) -> Text? {
  lines = text.lines()
  start = try lines.find_where(line => is_heading(line))
  last = try lines.find_last_where(line => is_heading(line) or is_condition(line))
  below = lines[last + 1..]
  if not bullets_within(indentation(lines[start]), below).is_empty() { return none }

  around = (lines[..start] + below).join(" ")
  if around.has('[') or around.has(']') or not is_well_nested(lines[start..last + 1]) {
    return none
  }

  around
}

// There's one outermost item, each heading has items below it, and those line up with each other.
fn is_well_nested(lines: [Str]) -> Bool {
  var open_margins = List<Int>(), expects_first_item = true
  for line in lines {
    if not is_heading(line) and not is_condition(line) { return false }

    margin = line.bytes.skip(0, " ")
    if line.get(margin) != '-' { return false }  // A tab's width depends on what shows it.

    if expects_first_item {
      if open_margins.any(outer => outer >= margin) { return false }
      open_margins.push(margin)
    } else {
      level = open_margins.find(margin) else return false
      if level == 0 { return false }
      open_margins.truncate(level + 1)
    }

    expects_first_item = is_heading(line)
  }

  not expects_first_item
}

fn is_heading(line: Str) -> Bool {
  content = line.trim().strip_prefix("- ") else return false
  Heading.all.any(
    heading => content == heading_text(heading, false) or content == heading_text(heading, true)
  )
}

fn is_condition(line: Str) -> Bool {
  content = line.trim().strip_prefix("- ") else return false
  bracketed = content.trim_prefix("not ").strip_prefix("[") else return false
  wording = bracketed.strip_suffix("]") else return false
  not wording.has('[') and not wording.has(']') and not unicode.trim(wording).is_empty()
}
