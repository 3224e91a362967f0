// untangle [FILE]
//
// An editor for eligibility wording, on the whole terminal. Each change is saved in FILE at once.
import cli
import file_changes
import io
import screen_io { ScreenIo }
import terminal
import extra/term_ui as ui
import ./app { App }
import ./document { Document }
import ./findings_view { bad, muted }
import ./storage { Storage }
import ./view

// A file is only ever written by the call that first checks for someone else's changes.
claim never uses files except [files.read, file_changes.Snapshot.replace_if_unchanged]

// Finds clauses whose "and", "or" and "unless" can be grouped in different ways. Each change is
// saved in FILE. With no FILE, the wording is printed when you quit.
data Options { file: cli.File? }

Options is cli.Cli { file as "FILE" }

// How long the program has to finish after a signal such as SIGTERM.
const time_to_stop = 5s

data State { app: App, file: Storage? }

fn State.open(path: Path?) -> State {
  named = path else return State { app: App(Frozen.of(Document(""))), file: none }
  opened = Storage.open(named)
  State { app: App(opened.latest), file: opened }
}

fn show_and_save(edit state: State) {
  view.show(edit state.app)
  edit file =
    state.file else return ui.label("No file: the wording is printed when you quit.", style: muted)

  file.update(state.app.document)
  if file.failure is some(failure) {
    ui.text(
      "Not saved: {failure}. If that lasts, the wording is printed when you quit.",
      style: bad,
    )
  } else {
    ui.label("Each change is saved in {file.path.display()}", style: muted)
  }
}

// Takes over the terminal, runs the view until it ends, and then puts the terminal back.
fn run_on_screen(edit state: State) -> ui.Ending {
  (ending, received) = terminal.full_screen(time_to_stop, screen => with ScreenIo = screen.io() {
    // With the mouse off, the terminal lets the user select a list and copy it.
    ui.run(edit state, ui.Options { uses_mouse: false }, (edit draft, edit provider) => {
      with ui.View = edit provider { show_and_save(edit draft) }
    })
  })

  // If a signal stopped the program, it exits by that signal once main has returned.
  if received is some(signal) { Signals.exit_with_signal(signal) }
  ending
}

// Prints any wording that isn't in a file, and fails if it should have been.
fn finish(edit state: State) {
  if edit state.file is some(file) { file.retry() }

  failure = state.file?.failure
  text = state.app.document.text
  if (state.file is none or failure is not none) and not text.is_blank() {
    Console.print(text.trim_end())
  }

  if state.app.new_wording() is some(draft) { Console.print("Unfinished draft: {draft}") }
  if failure is some(reason) { fail reason }
}

fn main() -> u8 {
  options = cli.read<Options>("untangle") catch e { return cli.report(e) }
  var state = State.open(options.file?.path()) catch e { return io.report(1, "untangle: {e}") }
  ending = run_on_screen(edit state) catch e {
    return io.report(1, "untangle: can't use the terminal: {e}")
  }

  finish(edit state) catch e {
    return io.report(1, "untangle: can't save the wording, so it's printed above: {e}")
  }

  match ending {
    :quit => 0
    :interrupted => 130  // as a shell reports Ctrl-C
  }
}
