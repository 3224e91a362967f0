// Drawn files, with every kind of indentation, line ending and space between clauses.

pub type Pick = Int where 0 <= it < 4
pub const margins = ["", "  ", "\t", "\u{a0} "]
pub const margin_widths = [0, 2, 8, 2]
pub const endings = ["\n", "\r\n", "  \n", " \r\n"]

// The ending that a new line should get in this file.
pub fn line_break_of(text: Str) -> Str {
  if text.contains("\r\n") { "\r\n" } else { "\n" }
}

pub data BlankLine { margin: Pick, ending: Pick }
pub data Wording { words: Pick, space_after: Pick }
pub type Wordings = List<Wording> where 1 <= it.size <= 3

// Whole lines, in which each clause starts on the line where the one before it ends.
pub data Block { margin: Pick, clauses: Wordings, ending: Pick, below: List<BlankLine> }
pub data Page { has_mark: Bool, top: List<BlankLine>, blocks: List<Block> }

fn blank_text(lines: [BlankLine]) -> Text {
  lines.map(line => margins[line.margin] + endings[line.ending]).join("")
}

pub fn Block.written(self) -> Text {
  wordings = ["We pay [a].", "2. We pay [b] \r\n\tor [c].", "Title\n  É [d].", "[e] [f]!"]
  run = @clauses.map(drawn => wordings[drawn.words] + [" ", "  ", "\t", " \t"][drawn.space_after])
  margins[@margin] + run.join("").trim_end() + endings[@ending] + blank_text(@below)
}

pub fn Page.written(self) -> Text {
  (if @has_mark { "\u{feff}" } else { "" })
    + blank_text(@top)
    + @blocks.map(block => block.written()).join("")
}
