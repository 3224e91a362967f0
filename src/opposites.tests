// What the editor shows for a sentence that has a condition and its opposite.
import ./editor { Editor, screen_after }
import ./example_check { check_example }
import ./findings_view
import ./keyboard { down, pasted, right }
import ./model { ModelSentence, with_wordings, wordings }
import ./reader { reading_covers }
import ./samples { Link, Links, analyzed, every_chain }
import ./screen { unwrapped }

const drained = "We cover [flood] or [storm] if ([occupied] or ([not occupied] and [drained]))."

// The words on a screen that has room for the whole example, with no wrapping.
fn words_shown(text: Str, keys: Str = "") -> Text {
  unwrapped(screen_after(text, [keys], (120, 40)))
}

// In the list of clauses, while choosing and while typing.
fn each_screen(text: Str) -> Text {
  (opened, keys) = each((text, ""), (text, "\r"), ("", "a{pasted(text)}"[..]))
  words_shown(opened, keys)
}

test "an example has one of two opposites true, and the other false" {
  expect words_shown(drained).contains("╭ 2 readings ")
  expect each_screen(drained).contains(
    "True: [flood], [not occupied] False: [storm], [occupied], [drained] "
      + "Covered by 1. [flood] or ([storm] and ([occupied] or ([not occupied] and [drained]))) "
      + "Excluded by 2. ([flood] or [storm]) and ([occupied] or ([not occupied] and [drained]))"
  )
}

test "capitals, spacing and line breaks don't matter, and each keeps its wording" {
  (written, shown) =
    each(("[NOT\n  Occupied]", "[NOT Occupied]"), ("[ Not \t occupied ]", "[Not occupied]"))
  screen = each_screen(drained.replace("[not occupied]", written))
  expect screen.contains("True: [flood], {shown} False: [storm], [occupied], [drained] Covered")
}

test "no other form is an opposite" {
  (plain, other) = each(
    ("[occupied]", "[unoccupied]"),
    ("[occupied]", "[notoccupied]"),
    ("[occupied]", "[not-occupied]"),
    ("[occupied]", "[not occupied yet]"),
    ("[occupied]", "[not not occupied]"),
    ("[home occupied]", "[home not occupied]"),
  )
  screen = words_shown("We cover [flood] or [storm] if ({plain} or ({other} and [drained])).")
  expect screen.contains("True: [flood] False: [storm], {plain}, {other}, [drained] Covered")
}

test "the plain condition may be the true one" {
  screen =
    words_shown("We cover [flood] or [storm] if (([occupied] and [alarmed]) or [not occupied]).")
  expect screen.contains("╭ 2 readings ")
  expect screen.contains(
    "True: [flood], [occupied] False: [storm], [alarmed], [not occupied] Covered by 1."
  )
}

test "a sentence may have several pairs" {
  screen = words_shown(
    "We cover [flood] or [storm] if (([let] and [not listed]) or ([not let] and [listed]))."
  )
  expect screen.contains("╭ 2 readings ")
  expect screen.contains("True: [flood], [let], [listed] False: [storm], [not listed], [not let] C")
    or screen.contains("True: [flood], [not listed], [not let] False: [storm], [let], [listed] C")
}

test "a condition may be in two pairs" {
  screen = words_shown("[flood] or [storm] if ([not not let] and [not let] and [let])")
  expect screen.contains("True: [flood], [not let] False: [storm], [not not let], [let] Covered")
}

test "any two readings that are compared have a case that could happen" {
  text = "We cover [theft] if [occupied] or [forced entry] if [not occupied]."
  expect words_shown(text).contains("╭ 4 readings ")
  screen = words_shown(text, "\r" + down.repeat(each(0..4)) + right.repeat(each(0..3)))
  expect screen.contains("True: [theft], [occupied] False: [forced entry], [not occupied] C")
    or screen.contains("True: [forced entry], [not occupied] False: [theft], [occupied] C")
}

test "conditions in different clauses are never paired" {
  text = "We cover [flood] or [storm] if [not occupied]. We cover [theft] if [occupied]."
  expect each_screen(text).contains("True: [flood] False: [storm], [not occupied] Covered")
}

test "a list gives each of two opposites as it was written" {
  text = "We cover ([flood] and [occupied]) or ([storm] unless [not occupied])."
  var user = Editor(text)
  verdict = findings_view.verdict(user.app.document.clauses[0])
  expect verdict.text == "1 reading" and verdict.style == findings_view.good

  _ = user.press("\r\r")
  expect user.app.document.text == """
    We cover:
    - at least one of these:
        - all of these:
            - [flood]
            - [occupied]
        - all of these:
            - [storm]
            - not [not occupied]
    """

  _ = user.press("u")
  expect user.app.document.text == text
}

test "each mention of an opposite counts toward the limit" {
  expect words_shown("[let]" + " or [not let]".repeat(8)).contains("It has 9 conditions")
}

// Puts c0 to c7 back in place of the model's wordings, so that the reader can evaluate the text.
fn with_names(text: Str) -> Text {
  var named = copy text
  for name, wording in wordings {
    for spelled in [copy wording, wording.upper_ascii()] {
      named = named.replace("[{spelled}]", "[c{name}]")
    }
  }

  named
}

// The sentence has each of the model's meanings once, and `keys` lead to a case that could happen.
fn check_against_model(links: [Link], keys: Str) {
  modeled = ModelSentence {
    names: [0] + links.map(link => link.name),
    joiners: links.map(link => samples.words[link.word]),
    capitals: [false] + links.map(link => link.is_upper),
  }

  text = with_wordings(modeled.written())
  possible = modeled.possible_combinations()
  found = analyzed(text)
  meanings = found.readings
    .map(reading => with_names(found.parenthesized(reading)))
    .map(reading => possible.map(truths => reading_covers(reading, truths)))
  expect meanings.sorted() == modeled.meanings(possible).keys().sorted()

  screen = with_names(words_shown(text, keys))
  expect screen.contains("A case where it matters") == (meanings.size > 1)
  if meanings.size > 1 { check_example(screen, modeled.names, possible) }
}

type Arrows = List<Bool> where it.size <= 6

test "readings and examples go by the cases that could happen" (links: Links, arrows: Arrows) {
  moves = arrows.map(is_down => if is_down { down } else { right }).join("")
  check_against_model(links, if arrows.is_empty() { "" } else { "\r{moves}" })
}

test "only cases that could happen count, in each sentence of three conditions that starts [let]" {
  names = [each(0..5), each(0..5)]
  for links in every_chain(2) {
    check_against_model(List.filled_by(2, at => Link { ..links[at], name: names[at] }), "")
  }
}

test "only cases that could happen count, in the longest sentence" {
  word = each(0..3)
  check_against_model(List.filled_by(7, at => Link { word: (word + at) % 3, name: at + 1 }), "")
}
