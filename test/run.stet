// Types into the built program, PROGRAM, on a terminal of its own, and checks what it draws and
// saves. The file has the longest sentence that's checked, and one that's far longer.
import exec
import io
import net
import settings
import tasks
import extra/tui

// Plays the program's output on `screen`, which is a terminal emulator, until that shows `text`.
fn wait_for(terminal: net.Conn, edit screen: tui.Pane, text: Str) {
  while not screen.frame(0).text().contains(text) {
    output = tasks.limit_waits(10s, () => terminal.next()) catch _ { none }
    _ = screen.push(output else panic("it didn't show {text}, but {screen.frame(0).text()}"))
  }
}

const flood = "We cover [flood] or [storm] and [the home is occupied]."
const flood_list = """
  We cover:
  - all of these:
      - at least one of these:
          - [flood]
          - [storm]
      - [the home is occupied]
  """

fn main() {
  longest = "[a] unless [b] unless [c] unless [d] unless [e] unless [f] unless [g] unless [h]"
  original = "{longest}\n\n[a]" + " or [b]".repeat(9998) + " or [last]\n"
  io.save("policy.txt", original)

  program = settings.program("PROGRAM") else panic("PROGRAM isn't set")
  options = exec.Start {
    input: :terminal,
    output: :terminal,
    rows: 24,
    columns: 80,
    input_permit: exec.any_input(),
  }

  :started(child) = exec.start("{program} policy.txt", options) else panic("it didn't start")
  terminal = Exec.stream(child, :input) else panic("it has no terminal")
  var screen = tui.Pane.new(80, 24, 0)
  wait_for(terminal, edit screen, "429 readings")
  terminal.add("n".bytes)
  wait_for(terminal, edit screen, "It has 10000 conditions")

  // Read to the end of that clause, delete it and bring it back.
  terminal.add("d\x1b[F".bytes)
  wait_for(terminal, edit screen, "[last]")
  terminal.add("\r".bytes)
  wait_for(terminal, edit screen, "0 unchecked")
  if io.read_text("policy.txt") != "{longest}\n" { panic("it deleted the wrong text") }
  terminal.add("u".bytes)

  terminal.add("a{flood}".bytes)
  wait_for(terminal, edit screen, "Excluded by 2. ([flood] or [storm]) and [the home is occupied]")

  // Finish the clause, open its readings, move down to the second and choose it.
  terminal.add("\r\r\x1b[B\r".bytes)
  wait_for(terminal, edit screen, "╭ list")

  // The longest sentence, made of four pairs of opposites, has one of each pair true.
  pairs = "([a] and [not b] and [c] and [not d]) or ([not a] and [not c]) if ([b] and [d])"
  terminal.add("a{pairs}".bytes)
  wait_for(terminal, edit screen, "False:      [not a], [not c], [b], [d]")
  terminal.add("\ru".bytes)

  // A lead-in warns on each of many items. Enter finishes the draft after Tab.
  items = "We do not cover:" + "\n- [wear] or [rot].".repeat(20_000)
  terminal.add("a\x1b[200~{items}\x1b[201~\t\r".bytes)
  wait_for(terminal, edit screen, "20000 partly checked")
  terminal.add("u".bytes)

  // A long reading and its far-indented list can both be read to their ends.
  indented = " ".repeat(200) + longest.replace("[h]", "[{"very ".repeat(50)}well-maintained]")
  terminal.add("a\x1b[200~{indented}\x1b[201~\r\r".bytes)
  wait_for(terminal, edit screen, "… cut, part 1 of 3")
  terminal.add("  ".bytes)
  wait_for(terminal, edit screen, "… cut, part 3 of 3")
  wait_for(terminal, edit screen, "]))))))")
  terminal.add("\t\x1b[F".bytes)
  wait_for(terminal, edit screen, " well-maintained] ")
  terminal.add("\ruu".bytes)

  // A draft is checked as it's typed, even a long series in deeply nested parentheses.
  series = "(".repeat(9999) + "[a]" + ", [b])".repeat(9998) + " or [last])"
  terminal.add("a[a], [b] or ([c] if [d]) and [e]".bytes)
  wait_for(terminal, edit screen, "╭ 3 readings")
  terminal.add("\x1b[200~; {series}\x1b[201~".bytes)
  wait_for(terminal, edit screen, "It has 10005 conditions")
  terminal.add("\r".bytes)
  wait_for(terminal, edit screen, "2 unchecked")
  terminal.add("uq".bytes)

  // Read to the end, since it can't end while the terminal's buffer is full.
  while tasks.limit_waits(10s, () => terminal.next()) is not none {}
  if not exec.wait_for_end(child) is :exited(0) { panic("it didn't end cleanly") }
  if io.read_text("policy.txt") != "{original}\n{flood_list}\n" { panic("it saved the wrong text") }
}
