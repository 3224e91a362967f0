// The frame that every panel has, and how much room that leaves for words.
import extra/term_ui as ui

const border = 1   // on each of the four sides
const padding = 1  // on the left and on the right
pub const scroll_bar_width = 1

// The columns of a scrolling panel that its words can't use.
const frame_width = 2 * (border + padding) + scroll_bar_width

// The smallest panel in which any wording can be read has room for one wide character.
const widest_character = 2
pub const min_width = frame_width + widest_character
pub const min_height = 2 * border + 1

// However far a list is indented, a word of up to this many columns isn't split.
const widest_whole_word = 15

// What a panel needs beside a line's indentation: its frame, and an item that has such a word.
pub const columns_beside_indentation = frame_width + "- []".size + widest_whole_word

pub fn panel(title: Str, width: ui.Length = :auto, height: ui.Length = :auto, content: fn()) {
  ui.panel(title, width: width, height: height, padding: (padding, 0), content)
}

// The columns that a scrolling panel of this width has for its wording.
pub fn room_for_wording(width: Int) -> Int { width - frame_width }

// The furthest that a line can be indented in it.
pub fn room_for_indentation(width: Int) -> Int { width - columns_beside_indentation }
