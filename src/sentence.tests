test "a sentence is split into its parts" {
  expect parse("We cover [flood] OR [storm], unless [the home is empty] in full.") == Sentence {
    opening: "We cover ",
    conditions: ["flood", "storm", "the home is empty"],
    joints: [Joint { joiner: :word(:either) }, Joint { joiner: :word(:unless) }],
    ending: " in full.",
  }
}

test "words inside brackets belong to the condition" {
  expect parse("[Wear  and tear (or rust)]")?.conditions == ["Wear  and tear (or rust)"]
}

test "a sentence may be wrapped anywhere" {
  expect parse("[the home\r\n  is empty]\nor\u{a0}[b]")?.conditions == ["the home is empty", "b"]
}

expect parse("Section 4: Fire and theft") is none
expect parse("[flood] or [storm") fails :unclosed_bracket
expect parse("[[flood] or [storm]] and [occupied]") fails :unclosed_bracket
expect parse("flood] or [storm]") fails :unopened_bracket
expect parse("[flood] or storm]") fails :unopened_bracket
expect parse("[flood] or [ ]") fails :empty_condition

test "only one connecting word, or one comma, may stand between conditions" {
  between = each(
    "",
    " ",
    "\n",
    ",, ",
    "; , ",
    ": ",
    " and not ",
    " and/or ",
    " or by ",
    " and and ",
    ". And ",
  )
  expect parse("[a]{between}[b]") fails :not_joined("a")
}

test "part of a connecting word, two of them, or another word that warns joins no conditions" {
  between = each(
    "but",
    "only",
    "that",
    "long as",
    "other",
    "providing",
    "subject to",
    "apart from",
    "if not",
    "and if",
    "or when",
    "except for",
    "provided, that",
    "other-than",
    "onlyif",
    "(b)",
    "2.",
  )
  expect parse("[a] {between} [b]") fails :not_joined("a")
}

test "a condition's wording is kept, whatever it is" (chars: List<Char>) {
  var wording = "<"
  for char in chars {
    if char is not '[' | ']' | '\n' { wording.push_char(char) }
  }

  wording.add(">")
  expect parse("[{wording}] or [b]")?.conditions == [wording, "b"]
}

test "a joint's depth is the number of groups that it's in" {
  (text, depths): (Str, List<Size>) = each(
    ("([a] or [b]) and ([c] or [d])", [1, 0, 1]),
    ("( (\n[a] or [b]\u{a0})and([c]) )", [2, 1]),
    ("[a] or, ([b] and ([c] or [d])), and [e]", [0, 1, 2, 0]),
    ("(([a] or [b]) and [c] in winter)", [1, 0]),
    ("(such as [a] or ([b] and [c]))", [0, 1]),
    ("([a] or [b],)", [0]),
    ("(() [a] or [b])", [0]),
    ("[a (] or [) b]", [0]),
  )
  expect parse(text)?.joints.map(joint => joint.depth) == depths
}

test "a parenthesis between the conditions has to be a group's" {
  text = each(
    "[a]) or [b]",
    "[a] or ([b] and [c].",
    "([a]) or ([b]",
    "([a])) or (([b])",
    "(such as [a] or [b]) and [c]",
    "[a] or ([b] and [c] in winter)",
    "(, [a] or [b]) and [c]",
  )
  expect parse(text) fails :stray_parenthesis
}

test "parentheses neither join conditions nor hold a connecting word" {
  text = each("[a] (unless [b]) or [c]", "([a] or) [b]", "([a],) or [b]", "([a]) ([b])")
  expect parse(text) fails :not_joined("a")
}

test "only a group's parentheses, and the space just inside them, leave my words" {
  (text, opening, ending) = each(
    ("If ( (\n  [a] or [b] )\n) , we pay.", "If ", " , we pay."),
    ("(a) ( ( [a] or [b] ) in winter )", "(a) ( ", " in winter )"),
    ("water (such as [a] or ( [b] ) ).", "water (such as ", " )."),
    ("water (such as [a] or [b]).", "water (such as ", ")."),
    ("( [a] or [b]", "( ", ""),
  )
  expect parse(text)?.opening == opening and parse(text)?.ending == ending
}
