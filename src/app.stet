// The state of the editor, and what the user can do to it. It knows nothing of the screen.
import ./choice { Choice }
import ./clause { Clause }
import ./document { Document }

pub type Mode = browsing | choosing(Choice)

data Version { document: Frozen<Document>, selected: Size }

pub type App {
  pub readonly document: Frozen<Document>,
  pub selected: Size = 0,
  pub mode: Mode = :browsing,
  history: List<Version> = [],
}

pub fn App.new(text: Str) -> App {
  opened = Document(text)
  selected = opened.clauses.find_where(clause => clause.needs_attention()) else 0
  App { document: Frozen.of(opened), selected }
}

pub fn App.selected_clause(self) -> Frozen<Clause>? { @document.clauses.get(@selected) }

// Moves to the next clause that needs attention, going round to the top if need be.
pub fn App.select_next_problem(edit self) {
  count = @document.clauses.size
  for step in 1..count {
    index = (@selected + step) % count
    if @document.clauses[index].needs_attention() {
      @selected = index
      return
    }
  }
}

pub fn App.start_choosing(edit self) {
  if @selected_clause()?.finding is some(:checked(found)) { @mode = :choosing(Choice(found)) }
}

pub fn App.rewrite(edit self) {
  :choosing(chosen) = @mode else return
  @change_to(@document.replacing(@selected, chosen.rewritten()))
}

pub fn App.can_undo(self) -> Bool { not @history.is_empty() }

pub fn App.undo(edit self) {
  earlier = @history.pop() else return
  (@document, @selected) = (earlier.document, earlier.selected)
}

fn App.change_to(edit self, take changed: Document) {
  @history.push(Version { document: @document, selected: @selected })
  @document = Frozen.of(changed)
  @mode = :browsing
}
