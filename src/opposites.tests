// What the editor shows for a sentence that has a condition and its opposite.
import ./editor { Editor }
import ./findings_view

const drained = "We cover [flood] or [storm] if ([occupied] or ([not occupied] and [drained]))."

// The screen after the keys are typed, with no borders, padding or wrapping.
fn screen_after(text: Str, keys: Str = "") -> Text {
  var user = Editor(text, 120)
  user.press(keys).text().replace("│", " ").words().list().join(" ")
}

// In the list of clauses, while choosing and while typing.
fn each_screen(text: Str) -> Text {
  (opened, keys) = each((text, ""), (text, "\r"), ("", "a\x1b[200~{text}\x1b[201~"[..]))
  screen_after(opened, keys)
}

test "an example has one of two opposites true, and the other false" {
  expect screen_after(drained).contains("╭ 2 readings ")
  expect each_screen(drained).contains(
    "True: [flood], [not occupied] False: [storm], [occupied], [drained] "
      + "Covered by 1. [flood] or ([storm] and ([occupied] or ([not occupied] and [drained]))) "
      + "Excluded by 2. ([flood] or [storm]) and ([occupied] or ([not occupied] and [drained]))"
  )
}

test "capitals, spacing and line breaks don't matter, and each keeps its wording" {
  (written, shown) =
    each(("[NOT\n  Occupied]", "[NOT Occupied]"), ("[ Not \t occupied ]", "[Not occupied]"))
  screen = each_screen(drained.replace("[not occupied]", written))
  expect screen.contains("True: [flood], {shown} False: [storm], [occupied], [drained] Covered")
}

test "no other form is an opposite" {
  (plain, other) = each(
    ("[occupied]", "[unoccupied]"),
    ("[occupied]", "[notoccupied]"),
    ("[occupied]", "[not-occupied]"),
    ("[occupied]", "[not occupied yet]"),
    ("[occupied]", "[not not occupied]"),
    ("[home occupied]", "[home not occupied]"),
  )
  screen = screen_after("We cover [flood] or [storm] if ({plain} or ({other} and [drained])).")
  expect screen.contains("True: [flood] False: [storm], {plain}, {other}, [drained] Covered")
}

test "the plain condition may be the true one" {
  screen =
    screen_after("We cover [flood] or [storm] if (([occupied] and [alarmed]) or [not occupied]).")
  expect screen.contains("╭ 2 readings ")
  expect screen.contains(
    "True: [flood], [occupied] False: [storm], [alarmed], [not occupied] Covered by 1."
  )
}

test "a sentence may have several pairs" {
  screen = screen_after(
    "We cover [flood] or [storm] if (([let] and [not listed]) or ([not let] and [listed]))."
  )
  expect screen.contains("╭ 2 readings ")
  expect screen.contains("True: [flood], [let], [listed] False: [storm], [not listed], [not let] C")
    or screen.contains("True: [flood], [not listed], [not let] False: [storm], [let], [listed] C")
}

test "a condition may be in two pairs" {
  screen = screen_after("[flood] or [storm] if ([not not let] and [not let] and [let])")
  expect screen.contains("True: [flood], [not let] False: [storm], [not not let], [let] Covered")
}

test "any two readings that are compared have a case that could happen" {
  text = "We cover [theft] if [occupied] or [forced entry] if [not occupied]."
  expect screen_after(text).contains("╭ 4 readings ")
  screen = screen_after(text, "\r" + "\x1b[B".repeat(each(0..4)) + "\x1b[C".repeat(each(0..3)))
  expect screen.contains("True: [theft], [occupied] False: [forced entry], [not occupied] C")
    or screen.contains("True: [forced entry], [not occupied] False: [theft], [occupied] C")
}

test "conditions in different clauses are never paired" {
  text = "We cover [flood] or [storm] if [not occupied]. We cover [theft] if [occupied]."
  expect each_screen(text).contains("True: [flood] False: [storm], [not occupied] Covered")
}

test "a list gives each of two opposites as it was written" {
  text = "We cover ([flood] and [occupied]) or ([storm] unless [not occupied])."
  var user = Editor(text)
  verdict = findings_view.verdict(user.app.document.clauses[0])
  expect verdict.text == "1 reading" and verdict.style == findings_view.good

  _ = user.press("\r\r")
  expect user.app.document.text == """
    We cover:
    - at least one of these:
        - all of these:
            - [flood]
            - [occupied]
        - all of these:
            - [storm]
            - not [not occupied]
    """

  _ = user.press("u")
  expect user.app.document.text == text
}

test "each mention of an opposite counts toward the limit" {
  expect screen_after("[let]" + " or [not let]".repeat(8)).contains("It has 9 conditions")
}
