// The editor on a screen of its own, for tests that look at it between keys.
import extra/term_ui as ui
import extra/tui
import ./app { App }
import ./document { Document }
import ./view

// The narrowest of these wraps a long reading.
pub type Columns = Int where 60 <= it <= 160

pub data Editor { app: App, session: ui.Session }

pub fn Editor.new(text: Str, columns: Columns = 80) -> Editor {
  // With this theme, `highlighted_text` finds the selection even after Tab has left its list.
  theme = ui.Theme { inactive_selection: tui.Style { reverse: true } }
  Editor { app: App(Frozen.of(Document(text))), session: ui.Session.new((columns, 40), theme) }
}

// Returns the screen after the keys are typed.
pub fn Editor.press(edit self, keys: Str) -> tui.Frame {
  @session.send_keys(keys)
  @session.render((edit provider) => with ui.View = edit provider { view.show(edit @app) })
}
