// Reads the words off a screen, or off one of its panels.
import extra/tui { Frame }

// The words on each row, with no side borders or padding.
pub fn words_by_row(frame: Frame) -> Text {
  frame.text().lines().map(row => unwrapped(row)).join("\n")
}

// Undoes any wrapping, and drops the borders at each side.
pub fn unwrapped(text: Str) -> Text { text.replace("│", " ").words().list().join(" ") }

// The rows that have two panels side by side, each cut where those meet.
fn side_by_side(frame: Frame) -> List<(Text, Text)> {
  frame.text().replace("┃", " ").lines().filter_map(row => {
    (left, right) = row.cut_text("││ ")
    (copy left, copy try right)
  })
}

// The words in "Which do you mean?".
pub fn readings_panel(frame: Frame) -> Text {
  unwrapped(side_by_side(frame).map(((left, _)) => left).join(" "))
}

// The rows of the preview with their indentation, down to the bottom of its panel.
pub fn preview_rows(frame: Frame) -> List<Text> {
  side_by_side(frame).map(((_, right)) => copy right.replace("│", "").trim_end())
}

pub fn example_text(frame: Frame) -> Text { between(frame.text(), "A case where it matters", "╰") }

pub fn between(text: Str, start: Str, end: Str) -> Str {
  (text.cut_text(start).1 else panic("{start} is missing")).cut_text(end).0
}
