// The state of the editor, and what the user can do to it. It knows nothing of the screen.
import ./clause { Clause }
import ./document { Document }

pub type App { pub readonly document: Frozen<Document>, pub selected: Size = 0 }

pub fn App.new(text: Str) -> App {
  opened = Document(text)
  selected = opened.clauses.find_where(clause => clause.needs_attention()) else 0
  App { document: Frozen.of(opened), selected }
}

pub fn App.selected_clause(self) -> Frozen<Clause>? { @document.clauses.get(@selected) }

// Moves to the next clause that needs attention, going round to the top if need be.
pub fn App.select_next_problem(edit self) {
  count = @document.clauses.size
  for step in 1..count {
    index = (@selected + step) % count
    if @document.clauses[index].needs_attention() {
      @selected = index
      return
    }
  }
}
