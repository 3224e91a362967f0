// The state of the editor, and what the user can do to it. It knows nothing of the screen.
import unicode
import ./choice { Choice }
import ./clause { Clause }
import ./document { Document }
import ./lead_ins { LeadIns }
import ./line_endings

pub type Mode = browsing | choosing(Choice) | writing(Draft) | deleting

// Wording that's being typed. As of the last call of `check`, `checked` is its analysis, and
// `written` is the same wording with the line endings that it would have in the file.
pub type Draft {
  pub text: Text,
  pub readonly is_new: Bool,
  above: LeadIns,
  checked: Frozen<Document>,
  written: Text,
  line_break: Text,
}

// Call this after each key. One key changes one stretch of the text, so the lines on each side of
// that are known to be the same lines, and keep their endings.
pub fn Draft.check(edit self) {
  if @text == @checked.text { return }

  @checked = Frozen.of(Document(@text, @checked.clauses, @above))
  @written = line_endings.restore(@text, @written, @line_break)
}

// A draft may have several sentences, and there's room to show one.
pub fn Draft.clause_to_show(self) -> Frozen<Clause>? {
  @checked.clauses.last_where(clause => clause.needs_attention()) else @checked.clauses.last()
}

data Version { document: Frozen<Document>, selected: Size }

pub type App {
  pub readonly document: Frozen<Document>,
  pub selected: Size = 0,
  pub mode: Mode = :browsing,
  history: List<Version> = [],
}

pub fn App.new(opened: Frozen<Document>) -> App {
  selected = opened.clauses.find_where(clause => clause.needs_attention()) else 0
  App { document: opened, selected }
}

pub fn App.selected_clause(self) -> Frozen<Clause>? { @document.clauses.get(@selected) }

// Moves to the next clause that needs attention, going round to the top if need be.
pub fn App.select_next_problem(edit self) {
  count = @document.clauses.size
  for step in 1..count {
    index = (@selected + step) % count
    if @document.clauses[index].needs_attention() {
      @selected = index
      return
    }
  }
}

pub fn App.start_choosing(edit self) {
  selected = @selected_clause() else return
  if selected.can_be_rewritten() and selected.finding is :checked(found) {
    @mode = :choosing(Choice(found, @document.margin(@selected)))
  }
}

pub fn App.rewrite(edit self) {
  :choosing(chosen) = @mode else return
  @change_to(@document.replacing_with_file_endings(@selected, chosen.rewritten()))
}

pub fn App.start_adding(edit self) {
  @mode = :writing(Draft {
    text: "",
    is_new: true,
    above: @document.lead_ins_above(@document.clauses.size),
    checked: Frozen.of(Document("")),
    written: "",
    line_break: @document.line_break(),
  })
}

pub fn App.start_editing(edit self) {
  original = @selected_clause() else return
  text = @document.shown(@selected)
  above = @document.lead_ins_above(@selected)
  @mode = :writing(Draft {
    text,
    is_new: false,
    above,
    checked: Frozen.of(Document(text, [original], above)),
    written: @document.written(@selected),
    line_break: @document.line_break(),
  })
}

// The wording in the draft, unless it's blank or is just what the document has already.
pub fn App.new_wording(self) -> Text? {
  :writing(draft) = @mode else return none
  if unicode.trim(draft.text).is_empty() { return none }
  if not draft.is_new and @document.shown(@selected) == draft.text { return none }
  draft.text.trim_end()
}

pub fn App.finish_writing(edit self) {
  :writing(draft) = edit @mode else return
  draft.check()
  (is_new, written) = (draft.is_new, copy draft.written)

  if @new_wording() is some(wording) {
    if is_new {
      first_added = @document.clauses.size
      @change_to(@document.adding(wording))
      @selected = first_added
    } else {
      @change_to(@document.replacing_verbatim(@selected, written.trim_end()))
    }
  }

  @mode = :browsing
}

pub fn App.start_deleting(edit self) {
  if @selected < @document.clauses.size { @mode = :deleting }
}

pub fn App.delete(edit self) {
  if @mode is not :deleting { return }

  @change_to(@document.removing(@selected))
  if @selected > 0 and @selected == @document.clauses.size { @selected -= 1 }
}

pub fn App.can_undo(self) -> Bool { not @history.is_empty() }

pub fn App.undo(edit self) {
  earlier = @history.pop() else return
  (@document, @selected) = (earlier.document, earlier.selected)
}

fn App.change_to(edit self, take changed: Document) {
  if changed.text != @document.text {
    @history.push(Version { document: @document, selected: @selected })
  }

  @document = Frozen.of(changed)
  @mode = :browsing
}
