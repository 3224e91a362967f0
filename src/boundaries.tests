// Where the editor takes one clause to end and the next to begin, and what it then says of each.
// splitting.tests tries the same rules on drawn wording.
import ./editor { app_after, screen_after, verdicts }
import ./samples { flood }

expect verdicts("We cover [flood] or [storm]\nPROVIDED THAT [the home is occupied].")
  == ["2 readings"]

test "a proviso or an exception in the next sentence makes one unchecked clause" {
  rest = each(" Provided that [occupied].", "\nONLY\nIF [occupied].", " Except [empty].")
  expect verdicts("We cover [flood] or [storm].{rest}") == ["unchecked"]
}

test "a proviso in the next sentence that has no brackets is warned about" {
  text = "We cover [flood] or [storm]. Provided that the home is occupied."
  expect verdicts(text) == ["1 reading?"] and screen_after(text).contains("unchecked: “provided”")
}

expect verdicts("We cover [flood]. If [occupied], we pay. Exceptional [storm] is covered.")
  == ["1 reading", "1 reading", "1 reading"]

expect verdicts("We cover [flood] or [storm].\n\nProvided that [occupied].")
  == ["1 reading", "1 reading"]

test "a proviso after a label starts a new clause, unless the label is in lower case" {
  expect verdicts("1. We cover [flood].\n2. Provided that [occupied].")
    == ["1 reading", "1 reading"]
  expect verdicts("a. We cover [flood].\nb. Provided that [occupied].") == ["unchecked"]
}

test "a full stop before a plain if still ends the clause" {
  expect verdicts("We cover [flood] or [storm]. If [let] or [empty], we pay half.")
    == ["1 reading", "1 reading"]
}

test "a proviso that can't be read, on the next line, leaves the whole sentence unchecked" {
  text = "We cover [flood] or [storm]\n"
    + each("SUBJECT TO [the home is occupied].", "(unless [the home is empty]).")
  expect verdicts(text) == ["unchecked"]
  expect app_after(text, ["\r"]).mode is :browsing and not screen_after(text).contains("choose")
}

test "clauses need more than a line break between them, and the advice says so" {
  text = "[fire] or [smoke]\n[theft] and [forced entry]"
  expect verdicts(text) == ["unchecked"]
  expect screen_after(text).contains("A full stop or a blank line")
  expect verdicts(text.replace("\n", "\n\n")) == ["1 reading", "1 reading"]
}

expect verdicts("We cover [flood] or [storm]\nand [the home is occupied].") == ["2 readings"]

test "a sentence with numbered items is one unchecked clause" {
  [first, second, third] = each(
    ["1.", "2.", "3."],
    ["i.", "ii.", "iii."],
    ["A.", "B.", "C."],
    ["  4.1.", "  4.2.", "  4.3."],
    ["(a)", "(b)", "(c)"],
  )
  text = "We cover:\n{first} [flood]; or\n{second} [storm]; and\n{third} [the home is occupied]."
  expect verdicts(text) == ["unchecked"]
  expect screen_after(text).contains("0 ambiguous, 1 unchecked, 0 partly checked")
}

test "numbered sentences are separate clauses" {
  (first, second) = each(("1.", "2."), ("a.", "b."), ("i.", "ii."))
  expect verdicts("{first} We cover [fire] or [smoke].\n{second} {flood}")
    == ["1 reading", "2 readings"]
}

expect verdicts("We pay [fire] under section 4. We pay [theft].") == ["1 reading", "1 reading"]
