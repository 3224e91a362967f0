// What a terminal sends for the keys that aren't characters. Enter is "\r", and Ctrl-J is "\n".

pub const up = "\x1b[A"
pub const down = "\x1b[B"
pub const right = "\x1b[C"
pub const left = "\x1b[D"
pub const home = "\x1b[H"
pub const end = "\x1b[F"
pub const page_up = "\x1b[5~"
pub const page_down = "\x1b[6~"
pub const escape = "\x1b"
pub const backspace = "\x7f"
pub const delete = "\x1b[3~"
pub const interrupt = "\x03"  // Ctrl-C

// In a draft, these are Ctrl-A, Ctrl-U and Ctrl-K.
pub const to_line_start = "\x01"
pub const erase_to_line_start = "\x15"
pub const erase_to_line_end = "\x0b"

pub fn pasted(text: Str) -> Text { "\x1b[200~{text}\x1b[201~" }
