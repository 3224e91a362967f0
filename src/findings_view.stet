// Draws what was found in a clause: its verdict, its readings and a case where they differ.
import extra/term_ui as ui
import extra/tui { Run, Style }
import ./analysis { Analysis }
import ./clause { Clause, Obstacle }
import ./fitting
import ./grouping { max_conditions }
import ./indented_view
import ./panels { panel }
import ./readings { Example }

pub const good = Style { color: :green }
pub const doubtful = Style { color: :yellow }
pub const bad = Style { color: :red }
pub const muted = Style { dim: true }
const structure = Style { color: :cyan, bold: true }

pub fn verdict(shown: Clause) -> Run {
  // Green is only for a list or a single reading, with nothing left out of account.
  claim (result.style == good)
    == (shown.warning_words.is_empty()
      and (shown.finding is :list
        or (shown.finding is :checked(found) and found.readings.size == 1)))
  claim if shown.finding is :unchecked(_) { result.text.starts_with("unchecked") }

  (text, style): (Text, Style) = match shown.finding {
    :no_conditions => ("no brackets", muted)
    :list => ("list", good)
    :checked(found) if found.readings.size == 1 => ("1 reading", good)
    :checked(found) => ("{found.readings.size} readings", doubtful)
    :unchecked(_) => ("unchecked", bad)
  }

  if shown.warning_words.is_empty() {
    Run { text, style }
  } else {
    Run { text: "{text}?", style: doubtful }
  }
}

pub fn details(shown: Clause, screen_columns: Size, screen_rows: Size) {
  panel(verdict(shown).text, height: :fill, () => {
    ui.scroll_list("details", max(shown.reading_count(), 1), index => {
      if index == 0 { remarks(shown, screen_columns) }
      if shown.finding is :checked(found) { numbered_reading(found, index) }
    })

    if ui.has_changed("shown", shown.text) { ui.scroll_to("details", 0) }
  })

  if shown.finding is :checked(found) and found.readings.size > 1 {
    example_panel(found, found.example(0, 1), screen_rows)
  }
}

fn remarks(shown: Clause, columns: Size) {
  warning(shown)
  match shown.finding {
    :no_conditions => ui.text("Put each condition in [square brackets] to check it.", style: muted)
    :unchecked(obstacle) => ui.text(explanation(obstacle), style: bad)
    :list => {}
    :checked(found) => if found.readings.size == 1 and found.terms.size > 2 {
      ui.text("Every grouping covers the same cases.", style: muted)
    }
  }

  if shown.finding is not :checked(_) {
    wording = fitting.narrowed(shown.text, panels.room_for_indentation(columns))
    indented_view.show(wording, :as_written)
  }
}

pub fn warning(shown: Clause) {
  if shown.warning_words.is_empty() { return }

  words = shown.warning_words.map(word => "“{word}”").join(", ")
  ui.text(
    "Outside the conditions, and so unchecked: {words}. That may change or reverse what is covered.",
    style: doubtful,
  )
}

fn explanation(obstacle: Obstacle) -> Text {
  match obstacle {
    :too_many_conditions(count) =>
      "It has {count} conditions, and at most {max_conditions} can be checked. Try splitting it."
    :mistake(mistake) => mistake.advice()
    :unclosed_series => "A series needs its “and” or “or”, as in “[a], [b] or [c]”. "
      + "No other word closes one, and no parenthesis can part that word from its commas."
    :opening_phrase => "A comma here may end an opening phrase, or be part of a series.\n"
      + "If it's a series, put the series in parentheses, as in “If ([a], [b] or [c]), we pay.”"
    :damaged_list =>
      "A list needs one heading or [condition] on each line, indented below its heading. "
        + "The line after it can't be further right than its first line."
  }
}

pub fn numbered_reading(found: Analysis, index: Size) {
  numbered(found, index, () => {
    ui.styled_text(highlighted(found.parenthesized(found.readings[index])), width: :fill)
  })
}

pub fn numbered(found: Analysis, index: Size, content: fn()) {
  ui.row(width: :fill, gap: 1, () => {
    ui.label("{index + 1}.", align: :right, width: :fixed(number_width(found)))
    content()
  })
}

fn number_width(found: Analysis) -> Size { "{found.readings.size}.".size }

// A reading's words in rows, for when it and its number have this many columns.
pub fn reading_rows(found: Analysis, index: Size, columns: Int) -> List<List<Run>> {
  words = highlighted(found.parenthesized(found.readings[index]))
  var rows = tui.wrap(words, max(columns - number_width(found) - 1, 1))
  for edit row in rows { tui.trim_row_end(edit row) }
  rows
}

// Makes the connecting words and parentheses stand out from the conditions.
fn highlighted(reading: Str) -> List<Run> {
  var runs = List<Run>()
  for piece in reading.split(']') {
    (outside, inside) = piece.cut('[')
    runs.push(Run { text: outside, style: structure })
    if inside is some(wording) { runs.push(Run { text: "[{wording}]" }) }
  }

  runs
}

pub fn example_panel(found: Analysis, example: Example, screen_rows: Size) {
  panel("A case where it matters", height: :fit, () => {
    ui.scroll("example", height: :at_most(screen_rows * 2 / 5), () => {
      captioned("True:", Style { bold: true }, () => conditions(found, example, true))
      captioned("False:", Style { bold: true }, () => conditions(found, example, false))
      captioned("Covered by", good, () => numbered_reading(found, example.covered_by))
      captioned("Excluded by", bad, () => numbered_reading(found, example.excluded_by))
    })

    compared = [example.covered_by, example.excluded_by].map(
      index => found.parenthesized(found.readings[index])
    )
    if ui.has_changed("compared", compared.join("\n")) { ui.scroll_to("example", 0) }
  })
}

fn captioned(caption: Str, style: Style, content: fn()) {
  ui.row(() => {
    ui.label(caption, style: style, width: :fixed(12))
    content()
  })
}

fn conditions(found: Analysis, example: Example, truth: Bool) {
  wordings = found.conditions_in(example.case, truth)
    .map(term => "[{found.sentence.conditions[term.position]}]")
  ui.text(if wordings.is_empty() { "nothing" } else { wordings.join(", ") }, width: :fill)
}
