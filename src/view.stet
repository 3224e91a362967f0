// What the screen shows, and what each key does.
import extra/term_ui as ui
import ./app { App }
import ./choice { Choice }
import ./clause { Clause }
import ./findings_view
import ./fitting { Parts }
import ./indented_view
import ./lines { indentation, on_one_line }
import ./panels { panel }

const instructions = """
  Put each condition in square brackets, and join them with words such as “and”, “or”, “unless”, “if” or “except”:

  We cover [flood] or [storm] and [the home is occupied].
  """

pub fn show(edit app: App) {
  ui.with_size((columns, rows) => match app.mode {
    :browsing => ui.component("browser", () => browser(edit app, columns, rows))
    :choosing(_) => ui.component("chooser", () => chooser(edit app, columns, rows))
    :writing(_) => ui.component("writer", () => writer(edit app, columns, rows))
    :deleting => ui.component("deleter", () => deleter(edit app, columns, rows))
  })

  ui.key_help()
}

fn browser(edit app: App, columns: Size, rows: Size) {
  opened = app.document
  panel(summary(opened.clauses), height: :fit, () => {
    height = ui.Length.fixed(max(min(opened.clauses.size, rows / 4), 1))
    app.selected = ui.list("clauses", opened.clauses.size, app.selected, height: height, index => {
      clause_row(opened.clauses[index])
    })
  })

  if app.selected_clause() is some(selected) {
    findings_view.details(selected, columns, rows)
    if selected.can_be_rewritten() and ui.is_pressed(:enter, help: "choose") {
      app.start_choosing()
    }

    if ui.is_pressed(:char('n'), help: "next problem") { app.select_next_problem() }
    if ui.is_pressed(:char('e'), help: "edit") { app.start_editing() }
    if ui.is_pressed(:char('d'), help: "delete") { app.start_deleting() }
  } else {
    instructions_panel("Press a to add a clause")
  }

  if ui.is_pressed(:char('a'), help: "add") { app.start_adding() }
  if app.can_undo() and ui.is_pressed(:char('u'), help: "undo") { app.undo() }
  if ui.is_pressed(:char('q'), help: "quit") { ui.quit() }
}

fn summary(clauses: [Frozen<Clause>]) -> Text {
  ambiguous = clauses.count(listed => listed.reading_count() > 1)
  unchecked = clauses.count(listed => listed.finding is :unchecked(_))
  partly_checked = clauses.count(listed => not listed.warning_words.is_empty())
  "Clauses: {ambiguous} ambiguous, {unchecked} unchecked, {partly_checked} partly checked"
}

fn clause_row(listed: Clause) {
  ui.row(() => {
    ui.styled_text([findings_view.verdict(listed)], wraps: false, width: :fixed(14))
    ui.label(on_one_line(listed.text), width: :fill)
  })
}

fn chooser(edit app: App, columns: Size, rows: Size) {
  // However many words warn, they leave room for the readings. The clause's own panel has them all.
  ui.column(height: :at_most(max(rows / 4, 2)), () => {
    if app.selected_clause() is some(selected) { findings_view.warning(selected) }
  })

  if edit app.mode is :choosing(current) { comparison(edit current, columns, rows) }
  if ui.is_pressed(:enter, help: "rewrite as this list") { app.rewrite() }
  if ui.is_pressed(:escape, help: "back") { app.mode = :browsing }
}

fn comparison(edit current: Choice, columns: Size, rows: Size) {
  found = current.found
  var part_count: Size = 1
  ui.row(height: :fill, () => {
    panel("Which do you mean? ↑↓", width: :fill, () => {
      ui.with_size((width, height) => {
        parts = selected_reading_parts(current, width, height)
        part_count = parts.count()
        current.select(reading_list(current, parts))
      })
    })

    preview_panel(current, columns)
  })

  if current.example() is some(example) { findings_view.example_panel(found, example, rows) }
  if part_count > 1 and ui.is_pressed(:char(' '), help: "more") {
    current.part = (current.part + 1) % part_count
  }

  if found.readings.size > 2 {
    if ui.is_pressed(:left) { current.move_rival(:previous) }
    if ui.is_pressed(:right, help: "compare with another") { current.move_rival(:next) }
  }
}

// A list can't scroll within its selected item, so a reading that's too tall for the list is shown
// a part at a time.
fn selected_reading_parts(current: Choice, columns: Size, rows: Size) -> Parts {
  room = columns - panels.scroll_bar_width
  Parts(findings_view.reading_rows(current.found, current.reading, room), rows)
}

// Draws the readings, with one of the `parts` for the selected one. Returns the reading that the
// keys have moved to.
fn reading_list(current: Choice, parts: Parts) -> Size {
  (found, selected) = (current.found, current.reading)
  part = current.part % parts.count()  // A resize may have left fewer parts.
  moved_to = ui.list("readings", found.readings.size, selected, index => {
    if index != selected { return findings_view.numbered_reading(found, index) }
    findings_view.numbered(found, index, () => reading_part(parts, part))
  })

  if parts.has_notice {
    ui.label("… cut, part {part + 1} of {parts.count()}", style: findings_view.doubtful)
  }

  moved_to
}

// These are the very rows that were counted. Wrapping them again could make more.
fn reading_part(parts: Parts, part: Size) {
  ui.column(width: :fill, height: :fixed(parts.height), () => {
    for row in parts.rows_in(part) { ui.styled_text(row, wraps: false) }
  })
}

// A deeply indented list gets up to two thirds of the screen, to leave room for its words.
fn preview_panel(current: Choice, columns: Size) {
  widest = columns * 2 / 3
  preview = fitting.narrowed(current.rewritten(), panels.room_for_indentation(widest))
  deepest = preview.lines().map(line => indentation(line)).max() else 0
  width = (deepest + panels.columns_beside_indentation).clamp(columns / 2, widest)

  title = "Reading {current.reading + 1} of {current.found.readings.size}, as a list"
  panel(title, width: :fixed(width), () => {
    ui.scroll("preview", () => {
      indented_view.show(preview, :preview(panels.room_for_wording(width)))
    })
  })
}

fn writer(edit app: App, columns: Size, rows: Size) {
  :writing(draft) = edit app.mode else return
  title = if draft.is_new { "New clause" } else { "Edit clause" }
  var typed = copy draft.text()
  panel("{title} (Enter to finish, Ctrl-J for a new line)", height: :fit, () => {
    _ = ui.text_input("wording", edit typed, max_rows: max(rows / 3, 2))
  })

  draft.change_to(typed)
  if draft.clause_to_show() is some(shown) {
    findings_view.details(shown, columns, rows)
  } else {
    instructions_panel("How to write it")
  }

  // In an overlay, this gets Enter before the input does, so the help line always lists it.
  ui.overlay(:bottom_right, () => if ui.is_pressed(:enter, help: "finish") { app.finish_writing() })
  if ui.is_pressed(:escape, help: "discard") { app.mode = :browsing }
}

fn deleter(edit app: App, columns: Size, rows: Size) {
  is_readable = columns >= panels.min_width and rows >= panels.min_height
  if is_readable {
    deletion_panel(app.document.shown(app.selected))
  } else {
    ui.text("Enlarge the window first.", style: findings_view.bad)
  }

  if ui.is_pressed(:enter, help: "delete") and is_readable { app.delete() }
  if ui.is_pressed(:escape, help: "back") { app.mode = :browsing }
}

// A list's items are plain text here, since one that wrapped within its own indentation could be
// left with no room for its words.
fn deletion_panel(wording: Str) {
  lines = wording.split('\n').list()
  title = "Delete this clause, on {lines.size.with_noun("line")} of the file? ↑↓"
  panel(title, height: :fill, () => {
    ui.scroll_list("wording", lines.size, index => ui.text(lines[index]))
  })
}

fn instructions_panel(title: Str) { panel(title, height: :fill, () => ui.text(instructions)) }
