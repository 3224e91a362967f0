test "a sentence is split into its parts" {
  expect parse("We cover [flood] OR [storm], unless [the home is empty] in full.") == Sentence {
    opening: "We cover ",
    conditions: ["flood", "storm", "the home is empty"],
    connectives: [:either, :unless],
    ending: " in full.",
  }
}

test "words inside brackets belong to the condition" {
  expect parse("[Wear  and tear (or rust)]")?.conditions == ["Wear  and tear (or rust)"]
}

test "a sentence may be wrapped anywhere" {
  expect parse("[the home\r\n  is empty]\nor\u{a0}[b]")?.conditions == ["the home is empty", "b"]
}

expect parse("Section 4: Fire and theft") is none
expect parse("[flood] or [storm") fails :unclosed_bracket
expect parse("[[flood] or [storm]] and [occupied]") fails :unclosed_bracket
expect parse("flood] or [storm]") fails :unopened_bracket
expect parse("[flood] or storm]") fails :unopened_bracket
expect parse("[flood] or [ ]") fails :empty_condition

test "only one connecting word may stand between conditions" {
  between = each("", ", ", " and not ", " and/or ", " or by ", " and and ", ") or ", ". And ")
  expect parse("[a]{between}[b]") fails :not_joined("a")
}

test "nor may part of one, two of them, or another word that warns" {
  between = each(
    "but",
    "only",
    "that",
    "long as",
    "other",
    "providing",
    "subject to",
    "apart from",
    "if not",
    "and if",
    "or when",
    "except for",
    "provided, that",
    "other-than",
    "onlyif",
    "(b)",
    "2.",
  )
  expect parse("[a] {between} [b]") fails :not_joined("a")
}

test "a condition's wording is kept, whatever it is" (chars: List<Char>) {
  var wording = "<"
  for char in chars {
    if char is not '[' | ']' | '\n' { wording.push_char(char) }
  }

  wording.add(">")
  expect parse("[{wording}] or [b]")?.conditions == [wording, "b"]
}
