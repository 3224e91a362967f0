import ./samples

expect Clause("Section 4: Fire and theft").finding is :no_conditions
expect Clause("- all of these:\n  - [a]\n  - [b]").finding is :list
expect Clause("- all of these:\n  - [a] or [b]").finding is :unchecked(:damaged_list)
expect Clause("[a] and not [b]").finding is :unchecked(:mistake(:not_joined("a")))

test "eight conditions are checked, and nine are marked as unchecked" {
  expect Clause("[a]" + " or [b]".repeat(7)).reading_count() == 1
  expect Clause("[a]" + " or [b]".repeat(8)).finding is :unchecked(:too_many_conditions(9))
}

test "a clause needs attention if it's ambiguous, or not wholly checked" {
  expect Clause(each("[a] or [b] and [c]", "[a", "[a] or [b] and c")).needs_attention()
  expect not Clause(each("[a] or [b]", "A heading")).needs_attention()
}

const list = "- all of these:\n  - [a]\n  - [b]"

test "a bracket outside a list leaves it unchecked, however far away it is" {
  stray = each("[c]", "[", "]")
  text = each("If {stray}\nthen\n{list}", "{list}\nthen\nif {stray}")
  expect Clause(text).finding is :unchecked(:damaged_list)
}

test "a list whose last item has no brackets is unchecked" {
  last = each("- the home is occupied", "- any of these:")
  expect Clause("{list}\n  {last}").finding is :unchecked(:damaged_list)
}

fn readings_of(text: Str) -> List<Text> {
  :checked(found) = Clause(text).finding else panic("it's unchecked")
  found.readings.map(reading => found.parenthesized(reading))
}

test "a proviso reads as and, and an exception as unless, in any capitals and however wrapped" {
  words = each(samples.provisos[..] + samples.exceptions[..])
  meaning = if samples.provisos.has(words) { "and" } else { "unless" }
  spelled = each(copy words, words.upper_ascii())
  between = each(" {spelled} ", ", {spelled}; ").replace(" ", each(" ", " \r\n\t", "\u{a0}"))
  text = "We cover [a] or [b]{between}[c] or [d]."
  expect readings_of(text) == readings_of("[a] or [b] {meaning} [c] or [d]")
  expect Clause(text).warning_words == []
}

test "a series takes the word that closes it, however it's punctuated and wrapped" {
  (word, comma) = (each("and", "or", "OR"), each(",", "; ", " ,\n\t", "\u{a0};\r\n"))
  expect readings_of("[a]{comma}[b]{comma}[c]{each(" ", comma)}{word} [d]")
    == ["[a] {word} [b] {word} [c] {word} [d]".lower_ascii()]
}

test "a series may be in a group, and have groups or other series as its items" {
  expect readings_of("([a], [b] or [c]) and [d]") == ["([a] or [b] or [c]) and [d]"]
  expect readings_of("[a], ([b] or [c]) and [d]") == ["[a] and ([b] or [c]) and [d]"]
  expect readings_of("[a], [b], [c] or [d] and [e]").has("[a] and ([b] or [c] or [d]) and [e]")
}

test "only and or or closes a series, and only within the same parentheses" {
  word = each(samples.provisos[..] + samples.exceptions[..] + ["unless"])
  expect Clause("[a], [b] {word} [c]").finding is :unchecked(:unclosed_series)

  for text in ["[a] or [b], [c]", "[a], ([b], [c] or [d])", "([a], [b]), [c] or [d]"] {
    expect Clause(text).finding is :unchecked(:unclosed_series)
  }
}

test "a series of eight conditions is checked, and one of nine isn't" {
  expect Clause("[a], ".repeat(6) + "[b] or [c]").reading_count() == 1
  expect Clause("[a], ".repeat(7) + "[b] or [c]").finding is :unchecked(:too_many_conditions(9))
}

test "a series outside parentheses is unchecked between an opening word and more words" {
  opening = each(samples.warn_only_after[..]).upper_ascii().replace(" ", "\n")
    + each(" ", " the home is in\n")
  ending = each(" is covered.", ", we pay", "\n- theft", " £500.", " x.", ". and so on")
  for series in ["[a], [b] or [c]", "[a] and [b]; ([c] or [d]) and [e]", "(as [a], [b] or [c])"] {
    expect Clause(opening + series + ending).finding is :unchecked(:opening_phrase)
    expect Clause(opening + series + each("", ".", " ; ", ").")).finding is :checked(_)
    expect Clause("A gift: " + series + ending).finding is :checked(_)
  }

  for others in ["([a], [b] or [c])", "[a] and ([b], [c] or [d])", "[a], or [b]"] {
    expect Clause(opening + others + ending).finding is :checked(_)
  }
}

expect Clause("If [a], [b] is covered.").finding is :unchecked(:unclosed_series)
