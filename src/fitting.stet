// Fits wording into a panel. This is only for showing it, and never for saving it.
import extra/tui { Run }
import unicode/wrapping
import ./lines { indentation, without_leading_space }
import ./list_text { is_heading }

const widest_step = 4

// If any line is indented by more than `room`, moves the levels left and closer together. Lines
// that were level stay level, and those that were further right stay further right.
pub fn narrowed(text: Str, room: Int) -> Text {
  lines = text.lines()
  if lines.all(line => indentation(line) <= room) { return text }

  // Where there aren't columns for every level, a list keeps its own, since they carry its meaning.
  // Each other line then joins the nearest level on its left.
  var levels = levels_of(lines)
  if levels.size > room + 1 {
    levels = levels_of(lines.filter(line => {
      line.has('[') or is_heading(line) or indentation(line) == levels[0]
    }))
  }

  step = (room / max(levels.size - 1, 1)).clamp(1, widest_step)
  lines
    .map(line => {
      column = indentation(line)
      rank = levels.partition_point(level => level <= column) - 1
      " ".repeat(min(column, rank * step)) + without_leading_space(line)
    })
    .join("\n")
}

fn levels_of(lines: [Str]) -> List<Int> {
  Set.of(lines.map(line => indentation(line))).keys().sorted()
}

// Left to itself, the screen would also break a row inside a word, as at a hyphen.
pub fn wrapped_at_spaces(words: Str, columns: Int) -> Text {
  if tui.wrap([Run { text: words }], max(columns, 1)).size <= 1 { return words }
  wrapping.at_spaces(words, F64(columns), word => F64(tui.display_width(word))).join("\n")
}

// Rows that are shown a part at a time, if there isn't room for them all.
pub type Parts {
  rows: List<List<Run>>,
  pub readonly height: Size,      // of every part, even a last one that has fewer rows
  pub readonly has_notice: Bool,  // whether a row is left free, to say that it's cut
}

pub fn Parts.new(take rows: List<List<Run>>, room: Size) -> Parts {
  has_notice = rows.size > room and room > 1
  height = max(min(rows.size, if has_notice { room - 1 } else { room }), 1)
  Parts { rows, height, has_notice }
}

pub fn Parts.count(self) -> Size { @rows.size.ceil_div(@height) }

pub fn Parts.rows_in(self, part: Size) -> [List<Run>] {
  require part < @count()

  @rows[part * @height..].first_items(@height)
}
