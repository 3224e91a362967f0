// Where a rewrite puts its list, and what becomes of the words around it, in the preview and in the
// file. list_text.tests and app.tests try the same rules on drawn wording.
import ./editor { preview_of, saved_after, screen_after, verdicts }
import ./keyboard { down }
import ./samples { flood, wrapped }

test "a heading stays on its own line, and u brings the original back" {
  line_break = each("\n", "\r\n")
  text = "Section 4: Water damage\n{flood}\n".replace("\n", line_break)
  expect saved_after(text, ["\r", down, "\r"])
    == """
      Section 4: Water damage
      We cover:
      - all of these:
          - at least one of these:
              - [flood]
              - [storm]
          - [the home is occupied]

      """.replace("\n", line_break)
  expect saved_after(text, ["\r", down, "\r", "u"]) == text
}

const wrapped_list = """
    4. Terms apply.
       We cover:
       - at least one of these:
           - [fire]
           - [smoke]
       up to the
       limit shown.
  """

test "the words around a list keep their lines and indentation, as the preview shows" {
  saved = saved_after(wrapped, ["\r", "\r"])
  expect saved == wrapped_list and verdicts(saved) == ["list"]
  expect preview_of(wrapped) == wrapped_list
}

test "indentation is kept in the middle of a paragraph too" {
  text = "  3. We pay [a].\n{wrapped}\n  5. We pay [b]."
  expect saved_after(text, [down, "\r", "\r"])
    == "  3. We pay [a].\n\n{wrapped_list}\n\n  5. We pay [b]."
  expect preview_of(text, 1) == wrapped_list
}

// Choosing the first reading saves `expected`, which was previewed and is one green list, and u
// brings the original back.
pub fn check_saved(text: Str, expected: Str) {
  expect saved_after(text, ["\r", "\r"]) == expected
  expect preview_of(text) == expected.replace("\t", " ".repeat(8))
  expect verdicts(expected) == ["list"]
  expect saved_after(text, ["\r", "\r", "u"]) == text
}

test "a list stays inside its item, and the next item stays outside the list" {
  (first, second) = each(("(a)", "(b)"), ("1.", "2."), ("-", "-"))
  check_saved(
    "We cover:\n    {first} loss from [flood] and [storm]\n    {second} theft.",
    """
      We cover:
          {first} loss from:
              - all of these:
                  - [flood]
                  - [storm]
          {second} theft.
      """,
  )
}

test "a tab counts as 8 columns, and a list is indented with spaces" {
  check_saved(
    "\t- loss from [flood] and [storm]\n\t- theft",
    "\t- loss from:\n            - all of these:\n                - [flood]\n"
      + "                - [storm]\n\t- theft",
  )
}

test "a list moves as far right as the line just below it" {
  check_saved(
    "We cover [flood] and [storm]\n      in winter.",
    """
      We cover:
            - all of these:
                - [flood]
                - [storm]
            in winter.
      """,
  )
}

test "words that followed the last condition start as far right as the list" {
  check_saved(
    "1. We cover [fire] or [smoke] up to £500.",
    """
      1. We cover:
          - at least one of these:
              - [fire]
              - [smoke]
          up to £500.
      """,
  )
  check_saved(
    "We cover [fire] or [smoke] up to £500.",
    """
      We cover:
      - at least one of these:
          - [fire]
          - [smoke]
      up to £500.
      """,
  )
}

test "a sentence that began in mid-line is measured from the left edge" {
  (label, margin) = each(("", ""), ("2. ", "    "))
  list = "\n- all of these:\n    - [b]\n    - [c]".replace("\n", "\n{margin}")
  expect saved_after("  1. We pay [a]. {label}We pay [b] and [c].", [down, "\r", "\r"])
    == "  1. We pay [a].\n\n{label}We pay:{list}"
}

test "a bullet that holds only the conditions gives way to the list" {
  check_saved("- [flood] or [storm]", "- at least one of these:\n    - [flood]\n    - [storm]")
  check_saved(
    "Perils:\n  - fire;\n  - [flood] or [storm]\n  - theft",
    """
      Perils:
        - fire;
        - at least one of these:
            - [flood]
            - [storm]
        - theft
      """,
  )
}

test "the lines around a bullet that gives way keep their spaces and line endings" {
  (above, below) = ("Perils \r\n  - fire, \n", "\n  - theft\r\n")
  expect saved_after("{above}  - [a] and [b];{below}", ["\r", "\r"])
    == "{above}  - all of these:\r\n      - [a]\r\n      - [b]{below}"
}

test "a bullet with words after the conditions stays, and gets no colon" {
  check_saved(
    "Perils:\n  - fire\n  - [flood] or [storm] in winter",
    """
      Perils:
        - fire
        -
            - at least one of these:
                - [flood]
                - [storm]
            in winter
      """,
  )
}

test "a label that holds only the conditions stays, and gets no colon" {
  check_saved(
    "(a) [flood] or [storm]\n(b) theft",
    """
      (a)
          - at least one of these:
              - [flood]
              - [storm]
      (b) theft
      """,
  )
}

test "a list is laid out as it would be without a group's parentheses" {
  check_saved(
    "Perils:\n  - ( [flood] or [storm] ) but not [groundwater]\n  - theft",
    """
      Perils:
        - all of these:
            - at least one of these:
                - [flood]
                - [storm]
            - not [groundwater]
        - theft
      """,
  )
}

test "a rewrite keeps parentheses that make no group" {
  text = "We cover water (such as [flood] or [storm])."
  expect verdicts(text) == ["1 reading"]
  check_saved(
    text,
    "We cover water (such as:\n- at least one of these:\n    - [flood]\n    - [storm]\n).",
  )
}

test "a list that was saved with the next item inside it is unchecked" {
  list = "- all of these:\n    - [flood]\n    - [storm]"
  saved = "We cover:\n    (a) loss from:\n{list}\n    (b) theft."
  expect verdicts(saved) == ["unchecked"] and screen_after(saved).contains("further right")
  expect verdicts("1. We cover:\n{list}\nin winter.") == ["list"]
}
