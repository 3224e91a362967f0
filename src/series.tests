// What the editor makes of a series, a group in parentheses, and a comma that may end an opening
// phrase.
import ./editor { saved_after, screen_after, verdicts }
import ./keyboard { down }
import ./layout { check_saved }
import ./screen { unwrapped }

// The clause has just these readings and no warning. Each, added as a new clause, has one. Choosing
// any of them saves a list, and u brings the original back.
fn check_readings(text: Str, readings: [Str]) {
  expect verdicts(text) == [readings.size.with_noun("reading")]
  screen = unwrapped(screen_after(text))
  for index, reading in readings {
    expect screen.contains("{index + 1}. {reading} ")
    expect verdicts(saved_after("", ["a{reading}\r"])) == ["1 reading"]

    choose = "\r{down.repeat(index)}\r"
    expect verdicts(saved_after(text, [choose])) == ["list"]
    expect saved_after(text, [choose, "u"]) == text
  }
}

test "every reading keeps a group whole" {
  check_readings(
    "We cover ([theft] or [damage]) unless [let] and ([no break-in] or [keys lent]).",
    [
      "([theft] or [damage]) unless ([let] and ([no break-in] or [keys lent]))",
      "(([theft] or [damage]) unless [let]) and ([no break-in] or [keys lent])",
    ],
  )
}

test "a series becomes one list" {
  text = "We cover [fire], [smoke]; [lightning], or [explosion]."
  expect verdicts(text) == ["1 reading"]
  check_saved(text, """
    We cover:
    - at least one of these:
        - [fire]
        - [smoke]
        - [lightning]
        - [explosion]
    """)
}

test "a later and may close a series, but a proviso can't" {
  (last_item, closing, whole) = (
    "[fire] or [smoke] or ([flood] and [occupied])",
    "[fire] and ([smoke] or [flood]) and [occupied]",
    "([fire] or [smoke] or [flood]) and [occupied]",
  )
  check_readings("We cover [fire], [smoke] or [flood] and [occupied].", [last_item, closing, whole])
  check_readings("We cover [fire], [smoke] or [flood], Provided\n  that [occupied].", [
    last_item,
    whole,
  ])
}

test "an exception may take in a whole series, or be its first item" {
  text = "We cover [damage] excluding [wear], [rot] or [vermin]."
  check_readings(text, [
    "[damage] unless ([wear] or [rot] or [vermin])",
    "([damage] unless [wear]) or [rot] or [vermin]",
  ])
  expect screen_after(text)
    .contains("True: [rot]\nFalse: [damage], [wear], [vermin]\nCovered by 2.")
  expect verdicts("We cover [damage] unless [wear] or [rot] or [vermin].") == ["3 readings"]
}

test "a series that nothing closes is unchecked, and the advice says what it needs" {
  text = each("[a], [b].", "[a], [b] if [c].", "[a], ([b] or [c]).", "([a], [b]) or [c].")
  expect verdicts(text) == ["unchecked"]
  expect screen_after(text).contains("A series needs its “and” or “or”")
}

test "a stray parenthesis, two words or no word between conditions leaves a sentence unchecked" {
  text =
    each("[a] or ([b] and [c].", "[a] (unless [b]) or [c].", "[a] and not [b].", "[a]\n[b] or [c].")
  expect verdicts(text) == ["unchecked"]
}

expect verdicts("We cover [fire], [flood] or [storm] while the home is occupied.") == ["1 reading?"]

test "a comma that may end an opening phrase is unchecked, and the advice says what to do" {
  text = "If [occupied], [flood] or [storm] is covered."
  expect verdicts(text) == ["unchecked"]
  expect screen_after(text).contains("put the series in parentheses")
}

test "a series with an opening word or closing words is checked, and with both in parentheses" {
  series = "[fire], [flood] or [storm]"
  list = "- at least one of these:\n    - [fire]\n    - [flood]\n    - [storm]"
  (text, saved) = each(
    ("We pay if {series}.", "We pay if:\n{list}"),
    ("We cover {series} up to £500.", "We cover:\n{list}\nup to £500."),
    ("If ({series}), we pay.", "If:\n{list}\nwe pay."),
  )
  expect verdicts(text) == ["1 reading"]
  check_saved(text, saved)
}

test "the next sentence's label doesn't count as words after a series, on any line" {
  text = "a. We pay if [fire], [flood] or [storm].{each(" ", "\n")}b. We pay [theft]."
  expect verdicts(text) == ["1 reading", "1 reading"]
}
