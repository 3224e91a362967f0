// The list of clauses, and what is shown of the selected one.
import ./editor { Editor, Steps, app_after, screen_after }
import ./keyboard { down, end }
import ./samples { flood }
import ./screen { between, unwrapped }

test "the first ambiguous clause is shown with its readings, and a case that separates them" {
  screen = screen_after("Home policy\n\n{flood}")
  expect screen.contains("1 ambiguous, 0 unchecked") and screen.contains("2 readings {flood}")
  expect screen.contains("""
    1. [flood] or ([storm] and [the home is occupied])
    2. ([flood] or [storm]) and [the home is occupied]
    """)
  expect screen.contains("""
    True: [flood]
    False: [storm], [the home is occupied]
    Covered by 1. [flood] or ([storm] and [the home is occupied])
    Excluded by 2. ([flood] or [storm]) and [the home is occupied]
    """)
}

test "the next clause's case is shown, even if the last one's was scrolled" {
  long = "the policyholder knew of the defect before the policy began, ".repeat(3)
  text = "[a {long}] or [b {long}] and [c]\n\n[d {long}] or [e {long}] and [f]"
  expect not screen_after(text, ["\t\t{end}"]).contains("True:")
  expect screen_after(text, ["\t\t{end}", "n"]).contains("True: [d ")
}

expect screen_after("{flood}\n\n[a] or [b] and [c] or [d]\n\n[a] or [b]").contains(" 2 ambiguous,")

test "a repeated condition appears once in a case" {
  expect screen_after("[a] or [b] unless [A]").contains("True: [a]\nFalse: [b]\n")
}

test "groupings that agree have no case" {
  screen = screen_after("[a] and [b] unless [c]")
  expect screen.contains("Every grouping covers the same cases.") and not screen.contains("A case")
}

test "a clause with too many conditions is marked as unchecked" {
  screen = screen_after("[a]" + " or [b]".repeat(8))
  expect screen.contains("unchecked [a] or") and screen.contains("It has 9 conditions")
  expect not screen.contains("reading")
}

test "an unchecked clause's panel gives the advice, and then the wording" {
  (text, advice) = each(
    ("We cover [flood] or [storm.", "A [ has no ] to close it."),
    ("We cover flood] or [storm].", "A ] has no [ to open it."),
    ("We cover [flood] or [ ].", "A pair of brackets is empty."),
    (
      "We cover [flood] or ([storm] and [occupied].",
      "A parenthesis between the conditions makes no group.",
    ),
  )
  panel = between(screen_after(text), "╭ unchecked ", "╰").trim().lines()[1..]
  expect panel[0].starts_with(advice) and panel.last() == text
}

test "the advice is about what can't be read, then too many conditions, and then a series" {
  (ending, advice) =
    each(("[b].", "It has 9 conditions"), ("[b] and not [c].", "Join [b] to the next condition"))
  screen = screen_after("[a], ".repeat(8) + ending)
  expect screen.contains("╮\n{advice}") and not screen.contains("A series needs")
}

test "the advice offers more than three connecting words" {
  screen = unwrapped(screen_after("[a] and not [b]."))
  expect screen.contains("such as “and”, “or”, “unless”, “provided that” or “except”")
}

test "the arrows move through the clauses, and n goes round those that need attention" {
  text = "[a]\n\n{flood}\n\n[b]\n\n[c"
  expect app_after(text, [down]).selected == 2
  expect app_after(text, ["n"]).selected == 3
  expect app_after(text, ["nn"]).selected == 1
}

test "whatever is done, on any size of screen, undo restores the text" (steps: Steps) {
  original = "Title\r\n\r\n{flood} Or [a] unless [b] or [c] and [a].\r\n\r\n[oops"
  var user = Editor(original)
  _ = user.draw()
  for step in steps { user.take_step(step, user.session.active_events()) }

  while user.app.can_undo() { user.app.undo() }
  expect user.app.document.text == original
}
