// What the screen shows, and what each key does.
import extra/term_ui as ui
import ./app { App }
import ./clause { Clause }
import ./findings_view
import ./sentence { on_one_line }

pub fn show(edit app: App) {
  ui.with_size((_, rows) => browser(edit app, rows))
  ui.key_help()
}

fn browser(edit app: App, rows: Size) {
  opened = app.document
  ui.panel(summary(opened.clauses), height: :fit, padding: (1, 0), () => {
    height = ui.Length.fixed(max(min(opened.clauses.size, rows / 4), 1))
    app.selected = ui.list("clauses", opened.clauses.size, app.selected, height: height, index => {
      clause_row(opened.clauses[index])
    })
  })

  if app.selected_clause() is some(selected) {
    findings_view.details(selected, rows)
    if ui.is_pressed(:char('n'), help: "next problem") { app.select_next_problem() }
  } else {
    ui.spacer()
  }

  if ui.is_pressed(:char('q'), help: "quit") { ui.quit() }
}

fn summary(clauses: [Frozen<Clause>]) -> Text {
  ambiguous = clauses.count(listed => listed.reading_count() > 1)
  unchecked = clauses.count(listed => listed.finding is :unchecked(_))
  partly_checked = clauses.count(listed => not listed.loose_words.is_empty())
  "Clauses: {ambiguous} ambiguous, {unchecked} unchecked, {partly_checked} partly checked"
}

fn clause_row(listed: Clause) {
  ui.row(() => {
    ui.styled_text([findings_view.verdict(listed)], wraps: false, width: :fixed(14))
    ui.label(on_one_line(listed.text), width: :fill)
  })
}
