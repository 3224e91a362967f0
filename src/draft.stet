// Wording that's being typed, for a new clause or in place of one that's in the file.
import ./clause { Clause }
import ./document { Document }
import ./lead_ins { LeadIns }
import ./line_endings

pub type Draft {
  pub readonly is_new: Bool,

  // The wording as it's typed, with lines that end in LF, and what's found in it.
  typed: Frozen<Document>,

  // The wording as it would be saved. In a file that mixes line endings, this can't be worked out
  // from `typed`, since only the order of the keys shows which lines were kept.
  pub readonly with_file_endings: Text,

  above: LeadIns,
  line_break: Text,
}

// A draft of the clause at `index`, or for the index past the end, of a new clause.
pub fn Draft.new(file: Document, index: Size) -> Draft {
  require index <= file.clauses.size

  is_new = index == file.clauses.size
  (shown, written): (Text, Str) = if is_new {
    ("", "")
  } else {
    (file.shown(index), file.written(index))
  }

  above = file.lead_ins_above(index)
  Draft {
    is_new,
    typed: Frozen.of(Document(shown, file.clauses[index..].first_items(1), above)),
    with_file_endings: written,
    above,
    line_break: file.line_break(),
  }
}

pub fn Draft.text(self) -> Str { @typed.text }

// Call this after each key. One key changes one stretch of the text, so the lines on each side of
// that are known to be the same lines, and keep their endings.
pub fn Draft.change_to(edit self, text: Str) {
  if text == @typed.text { return }

  @typed = Frozen.of(Document(text, @typed.clauses, @above))
  @with_file_endings = line_endings.restore(text, @with_file_endings, @line_break)
}

// A draft may have several sentences, and there's room to show one.
pub fn Draft.clause_to_show(self) -> Frozen<Clause>? {
  @typed.clauses.last_where(clause => clause.needs_attention()) else @typed.clauses.last()
}
