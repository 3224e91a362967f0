// The editor on a screen with no terminal. Every test of the screen drives it through this.
import extra/term_ui as ui
import extra/tui
import ./app { App }
import ./document { Document }
import ./findings_view
import ./samples
import ./screen { preview_rows, words_by_row }
import ./view

// A screen's columns and rows.
pub type ScreenSize = (Int, Int)
pub const usual_size: ScreenSize = (80, 24)

pub data Editor { app: App, session: ui.Session }

// Nothing is drawn yet, so the first keys arrive before the first screen does.
pub fn Editor.new(text: Str, size: ScreenSize = usual_size) -> Editor {
  Editor.showing(App(Frozen.of(Document(text))), size)
}

// A new screen, on which nothing has been scrolled.
pub fn Editor.showing(take app: App, size: ScreenSize) -> Editor {
  // With this theme, `highlighted_text` finds the selection even after Tab has left its list.
  theme = ui.Theme { inactive_selection: tui.Style { reverse: true } }
  Editor { app, session: ui.Session.new(size, theme) }
}

// Handles whatever has been sent to the session, and returns the screen.
pub fn Editor.draw(edit self) -> tui.Frame {
  @session.render((edit provider) => with ui.View = edit provider { view.show(edit @app) })
}

// Returns the screen after the keys are typed.
pub fn Editor.press(edit self, keys: Str) -> tui.Frame {
  @session.send_keys(keys)
  @draw()
}

// What the last screen listens for, apart from Enter and Esc, which would leave it.
pub fn Editor.events_that_stay(self) -> List<tui.Event> {
  @session.active_events().filter(event => event is not :key(:enter | :escape, :plain))
}

// Anything that a user may do.
pub type Step = press(u8) | paste(Text) | paste_clause | resize(u8, u8)
pub type Steps = List<Step> where it.size <= 60

// A press sends one of `events`.
pub fn Editor.take_step(edit self, step: Step, events: [tui.Event]) {
  match step {
    :press(number) => @session.send_event(events[number % events.size])
    :paste(text) => @session.send_event(:paste(text))
    :paste_clause => @session.send_event(:paste(samples.flood))
    :resize(columns, rows) => @session.resize((columns, rows))
  }

  _ = @draw()
}

// Opens the text and types each group of keys, drawing the screen before each. Returns the editor's
// state, and the words on each row of its screen.
pub fn after(text: Str, groups: [Str], size: ScreenSize = usual_size) -> (App, Text) {
  var user = Editor(text, size), frame = user.draw()
  for keys in groups { frame = user.press(keys) }
  (user.app, words_by_row(frame))
}

pub fn app_after(text: Str, groups: [Str]) -> App { after(text, groups).0 }

pub fn saved_after(text: Str, groups: [Str]) -> Text { app_after(text, groups).document.text }

pub fn screen_after(text: Str, groups: [Str] = [], size: ScreenSize = usual_size) -> Text {
  after(text, groups, size).1
}

// The rows of the preview for the first reading of a clause.
pub fn preview_of(text: Str, index: Size = 0) -> Text {
  var user = Editor(text)
  user.app.selected = index
  preview_rows(user.press("\r")).join("\n").trim_end()
}

// What the list of clauses says of each, even if it's too long for the screen.
pub fn verdicts(text: Str) -> List<Text> {
  Document(text).clauses.map(listed => findings_view.verdict(listed).text)
}

// A screen of 80 by 24 or more.
pub data LargeScreen { extra_columns: Extra, extra_rows: Extra }
pub type Extra = Int where 0 <= it <= 40

// Each test also tries the smallest.
pub fn LargeScreen.size(self) -> ScreenSize {
  each((80, 24), (80 + @extra_columns, 24 + @extra_rows))
}

// Opens the choosing screen.
pub fn start_choosing(text: Str, size: ScreenSize) -> Editor {
  var user = Editor(text, size)
  _ = user.press("\r")
  user
}
