import ./reader { bracketed, list_covers }
import ./samples { Link, Links, analyzed, case_for, chain, every_chain, every_combination }

fn rewritten(text: Str, reading: Size = 0) -> Text {
  found = analyzed(text)
  rewrite(found, found.readings[reading])
}

expect rewritten("We cover [flood] or [storm] and [the home is occupied].", 1) == """
  We cover:
  - all of these:
      - at least one of these:
          - [flood]
          - [storm]
      - [the home is occupied]
  """

expect rewritten("If [Theft] unless [fraud] unless [THEFT] or [late], we pay.", 3) == """
  If:
  - at least one of these:
      - all of these:
          - [Theft]
          - not all of these:
              - [fraud]
              - not [THEFT]
      - [late]
  we pay.
  """

expect rewritten("Cover: [fire] unless [arson] or [war]") == """
  Cover:
  - all of these:
      - [fire]
      - none of these:
          - [arson]
          - [war]
  """

test "only the punctuation and spaces next to the list are dropped" {
  (opening, above) = each(
    ("  ", ""),
    ("If ; ", "If:\n"),
    (", as agreed,\n  ", ", as agreed:\n"),
    (" Terms.\n", " Terms.\n"),
  )
  (ending, below) = each(
    (" .", ""),
    (";\n.,", ""),
    (". and more", "\nand more"),
    (".\n  and more", "\n  and more"),
    (",\n\t; we pay;", "\n\twe pay;"),
    ("...", "\n..."),
  )
  expect rewritten("{opening}[a] or [b]{ending}")
    == "{above}- at least one of these:\n    - [a]\n    - [b]{below}"
}

fn check_rewrite(found: Analysis, reading: Grouping, names: Size, original: Str) {
  text = rewrite(found, reading)
  expect bracketed(text) == bracketed(original)
  expect found.terms.size == 1 or words_around_list(text) == ""

  for truths in every_combination(names) {
    expect list_covers(text, truths) == reading.covers(case_for(found, truths))
  }
}

test "the text has the meaning and the conditions of each reading of each short sentence" {
  for links in every_chain(each(0..=4)) {
    found = analyzed(chain(links))
    for reading in found.readings { check_rewrite(found, reading, links.size + 1, chain(links)) }
  }
}

test "so does that of a long sentence, or one with repeats" (links: Links, choice: u16) {
  found = analyzed(chain(links))
  check_rewrite(found, found.readings[choice % found.readings.size], 8, chain(links))
}

expect words_around_list("If:\n- all of these:\n  - [a]\n  - not [b]\nwe pay.") == "If: we pay."

test "a damaged list is refused" {
  text = "- all of these:" + each(
    "",
    "\n- [a]",
    "\n  - [a]\n- [b]",
    "\n  - [a]\n    - [b]",
    "\n    - [a]\n  - [b]",
    "\n  - [a]\n  \t- [b]",
    "\n  - [a] or [b]",
    "\n  - []",
    "\n  - [a]\n  or\n  - [b]",
    "\n  - [a]\n  - none of these:",
    "\n  - [a]\nunless [b]",
  )
  expect has_list(text) and words_around_list(text) is none
}
