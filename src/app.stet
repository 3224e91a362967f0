// The state of the editor, and what the user can do to it. It knows nothing of the screen.
import unicode
import ./choice { Choice }
import ./clause { Clause }
import ./document { Document }
import ./draft { Draft }

pub type Mode = browsing | choosing(Choice) | writing(Draft) | deleting

data Version { document: Frozen<Document>, selected: Size }

pub type App {
  pub readonly document: Frozen<Document>,
  pub selected: Size = 0,
  pub mode: Mode = :browsing,
  history: List<Version> = [],
}

pub fn App.new(opened: Frozen<Document>) -> App {
  selected = opened.clauses.find_where(clause => clause.needs_attention()) else 0
  App { document: opened, selected }
}

pub fn App.selected_clause(self) -> Frozen<Clause>? { @document.clauses.get(@selected) }

// Moves to the next clause that needs attention, going round to the top if need be.
pub fn App.select_next_problem(edit self) {
  count = @document.clauses.size
  for step in 1..count {
    index = (@selected + step) % count
    if @document.clauses[index].needs_attention() {
      @selected = index
      return
    }
  }
}

pub fn App.start_choosing(edit self) {
  selected = @selected_clause() else return
  if selected.can_be_rewritten() and selected.finding is :checked(found) {
    @mode = :choosing(Choice(found, @document.margin(@selected)))
  }
}

pub fn App.rewrite(edit self) {
  :choosing(chosen) = @mode else return
  @change_to(@document.replacing_with_file_endings(@selected, chosen.rewritten()))
}

pub fn App.start_adding(edit self) { @mode = :writing(Draft(@document, @document.clauses.size)) }

pub fn App.start_editing(edit self) {
  if @selected < @document.clauses.size { @mode = :writing(Draft(@document, @selected)) }
}

// The wording in the draft, unless it's blank or is just what the document has already.
pub fn App.new_wording(self) -> Text? {
  :writing(draft) = @mode else return none
  if unicode.trim(draft.text()).is_empty() { return none }
  if not draft.is_new and @document.shown(@selected) == draft.text() { return none }
  draft.text().trim_end()
}

pub fn App.finish_writing(edit self) {
  :writing(draft) = @mode else return
  if @new_wording() is some(wording) {
    if draft.is_new {
      first_added = @document.clauses.size
      @change_to(@document.adding(wording))
      @selected = first_added
    } else {
      @change_to(@document.replacing_verbatim(@selected, draft.with_file_endings.trim_end()))
    }
  }

  @mode = :browsing
}

pub fn App.start_deleting(edit self) {
  if @selected < @document.clauses.size { @mode = :deleting }
}

pub fn App.delete(edit self) {
  if @mode is not :deleting { return }

  @change_to(@document.removing(@selected))
  if @selected > 0 and @selected == @document.clauses.size { @selected -= 1 }
}

pub fn App.can_undo(self) -> Bool { not @history.is_empty() }

pub fn App.undo(edit self) {
  earlier = @history.pop() else return
  (@document, @selected) = (earlier.document, earlier.selected)
}

fn App.change_to(edit self, take changed: Document) {
  if changed.text != @document.text {
    @history.push(Version { document: @document, selected: @selected })
  }

  @document = Frozen.of(changed)
  @mode = :browsing
}
