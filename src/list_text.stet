// Writes a reading as an indented list, and recognizes such a list in a file.
import unicode
import ./analysis { Analysis }
import ./grouping { Grouping }
import ./lines { indentation, is_end_mark, is_pause, last_line, leading_space, split_leading_space }
import ./markers
import ./outline { Heading, Line }

const indent = "    "

table heading_text(heading: Heading, is_negated: Bool) -> Str {
  :all_of | false => "all of these:"
  :all_of | true  => "not all of these:"
  :any_of | false => "at least one of these:"
  :any_of | true  => "none of these:"
}

// The words after the last condition. They have a margin if they start a line of their own.
data Trailer { margin: Str?, words: Str }

// `margin` is any indentation that the sentence has in the file, before its own text.
pub fn rewrite(found: Analysis, reading: Grouping, margin: Str = "") -> Text {
  opening = margin + found.sentence.opening
  line_start = last_line(opening)  // the first condition's line, up to that condition
  below = words_below(found.sentence.ending)

  (above, column): (Text, Int) = if gives_way(line_start, below) {
    (opening.trim_suffix(line_start), indentation(line_start))
  } else {
    // The list stays inside any item that this line starts. The lines below keep their indentation,
    // so it moves right until it takes in none of them.
    own_column = indentation(line_start)
      + if markers.starts_item(line_start) { indent.size } else { 0 }
    (words_above(opening), max(own_column, indentation(below?.margin else "")))
  }

  list_margin = " ".repeat(column)
  var lines =
    outline.lay_out(reading).map(line => list_margin + line_text(line, found.sentence.conditions))
  if below is some(trailer) {
    lines.push((trailer.margin else list_margin) + trailer.words)
  }

  above + lines.join("\n")
}

// Whether `line_start`, the line up to the first condition, is a bullet that holds only the
// conditions.
fn gives_way(line_start: Str, below: Trailer?) -> Bool {
  if not markers.starts_item(line_start)
      or not markers.is_bullet(unicode.trim_where(line_start, is_pause)) {
    return false
  }

  trailer = below else return true
  trailer.margin is some(margin) and indentation(margin) <= indentation(line_start)
}

// Whole lines, with a colon in place of the punctuation and spaces next to the list.
fn words_above(opening: Str) -> Text {
  (words, pause) = unicode.split_suffix_where(opening, is_pause)
  last = words.bytes.last() else return ""
  line = last_line(words)
  is_bare_item = markers.starts_item(line + pause) and unicode.words(line).all(markers.is_marker)
  is_punctuated = last == ':' or is_end_mark(Char(last))
  introduction = words + if is_bare_item or is_punctuated { "" } else { ":" }

  // With its colon, the user's own "- none of these:" would be taken for the list's first line.
  if is_heading(last_line(introduction)) { return introduction.trim_suffix(":") + "\n" }
  introduction + "\n"
}

// Drops the punctuation and spaces next to the list.
fn words_below(ending: Str) -> Trailer? {
  if unicode.trim_where(ending, is_pause) is "" | "." { return none }

  var words = unicode.split_prefix_where(ending, is_pause).1
  if words.strip_prefix(".") is some(rest) {
    (space, next) = split_leading_space(rest)
    if not space.is_empty() { words = next }
  }

  dropped = ending[..ending.size - words.size]
  line = dropped.cut_last('\n').1 else return Trailer { margin: none, words }
  Trailer { margin: leading_space(line), words }
}

fn line_text(line: Line, conditions: [Text]) -> Text {
  content: Text = match line.entry {
    :heading(heading) => heading_text(heading, line.is_negated)
    :term(term) if line.is_negated => "not [{conditions[term.position]}]"
    :term(term) => "[{conditions[term.position]}]"
  }

  "{indent.repeat(line.depth)}- {content}"
}

// Whether the text is meant as a list, even if an edit has damaged it.
pub fn has_list(text: Str) -> Bool { text.lines().any(line => is_heading(line)) }

// Returns the words above and below the list, or none if the text isn't one well-formed list.
pub fn words_around_list(text: Str) -> (Text, Text)? {
  lines = text.lines()
  start = try lines.find_where(line => is_heading(line))
  last = try lines.find_last_where(line => is_heading(line) or is_condition(line))
  (above, below) = (lines[..start], lines[last + 1..])

  // A line that's further right than the list's first would read as part of the list.
  if below.first() is some(next) and indentation(next) > indentation(lines[start]) { return none }

  has_stray_bracket = (above + below).any(line => line.has('[') or line.has(']'))
  if has_stray_bracket or not is_well_nested(lines[start..last + 1]) { return none }

  (above.join(" "), below.join(" "))
}

// There's one outermost item, each heading has items below it, and those line up with each other.
fn is_well_nested(lines: [Str]) -> Bool {
  var open_margins = List<Int>(), expects_first_item = true
  for line in lines {
    if not is_heading(line) and not is_condition(line) { return false }

    margin = line.bytes.skip(0, " ")
    if line.get(margin) != '-' { return false }  // A tab's width depends on what shows it.

    if expects_first_item {
      if open_margins.any(outer => outer >= margin) { return false }
      open_margins.push(margin)
    } else {
      level = open_margins.find(margin) else return false
      if level == 0 { return false }
      open_margins.truncate(level + 1)
    }

    expects_first_item = is_heading(line)
  }

  not expects_first_item
}

pub fn is_heading(line: Str) -> Bool {
  content = line.trim().strip_prefix("- ") else return false
  Heading.all.any(
    heading => content == heading_text(heading, false) or content == heading_text(heading, true)
  )
}

fn is_condition(line: Str) -> Bool {
  content = line.trim().strip_prefix("- ") else return false
  bracketed = content.trim_prefix("not ").strip_prefix("[") else return false
  wording = bracketed.strip_suffix("]") else return false
  not wording.has('[') and not wording.has(']') and not unicode.trim(wording).is_empty()
}
