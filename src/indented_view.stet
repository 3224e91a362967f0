// Draws indented wording. A list's item always wraps within its own indentation, which carries its
// meaning.
import extra/term_ui as ui
import ./fitting
import ./lines { indentation, without_leading_space }

const bullet = "- "

pub type Look =
  // For a clause that's in the file or in a draft, which only has to be readable. Its indentation
  // is drawn as it's written, and gives way if there's no room for the words. A line that isn't an
  // item wraps to the left edge, and the screen chooses where to break a row.
  | as_written
  // For the list that the user is about to agree to, whose nesting has to be exact. Indentation is
  // measured as a rewrite measures it, and never gives way. Every line wraps within it, and a row
  // breaks only at a space, unless a word is too wide for `columns`.
  | preview(columns: Int)

pub fn show(text: Str, look: Look) {
  for line in text.lines() {
    match look {
      :as_written => {
        words = line.trim_start().strip_prefix(bullet) else line
        show_line(line[..line.size - words.size], :fit, words)
      }
      :preview(columns) => {
        content = without_leading_space(line)
        words = content.trim_prefix(bullet)
        margin = " ".repeat(indentation(line)) + content[..content.size - words.size]
        wrapped = fitting.wrapped_at_spaces(words, columns - margin.size)
        show_line(margin, :fixed(margin.size), wrapped)
      }
    }
  }
}

// The words wrap to the right of the margin.
fn show_line(margin: Str, margin_width: ui.Length, words: Str) {
  if margin.is_empty() { return ui.text(words) }

  ui.row(() => {
    ui.label(margin, width: margin_width)
    ui.text(words, width: :fill)
  })
}
