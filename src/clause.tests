expect Clause("Section 4: Fire and theft").finding is :no_conditions
expect Clause("- all of these:\n  - [a]\n  - [b]").finding is :list
expect Clause("- all of these:\n  - [a] or [b]").finding is :unchecked(:damaged_list)
expect Clause("[a] and not [b]").finding is :unchecked(:mistake(:not_joined("a")))

test "eight conditions are checked, and nine are marked as unchecked" {
  expect Clause("[a]" + " or [b]".repeat(7)).reading_count() == 1
  expect Clause("[a]" + " or [b]".repeat(8)).finding is :unchecked(:too_many_conditions(9))
}

test "logical words outside the conditions are reported" {
  expect Clause("[flood] or [storm] UNLESS the home is empty").loose_words == ["unless"]
  expect Clause("We don’t cover loss or damage from [war].").loose_words == ["don't", "or"]
  expect Clause("Excluded:\n- all of these:\n  - [a]\n  - not [b]").loose_words == ["excluded"]
  expect Clause("Notice for [wear and tear] or [no fault] in Oregon").loose_words == []
}

test "a clause needs attention if it's ambiguous, or not wholly checked" {
  expect Clause(each("[a] or [b] and [c]", "[a", "[a] or [b] and c")).needs_attention()
  expect not Clause(each("[a] or [b]", "A heading")).needs_attention()
}

const list = "- all of these:\n  - [a]\n  - [b]"

test "each word that could change the cover is reported, however far it is from the conditions" {
  words = "and or unless but except not no nor neither never none nothing cannot without void "
    + "ineligible isn't exclusion"
  conditions = each("[a] or [b]", list)
  for word in words.words() {
    expect Clause("Say {word}\nthen\n{conditions}").loose_words == [word]
    expect Clause("{conditions}\nthen\nsay {word}").loose_words == [word]
  }
}

test "a bracket outside a list leaves it unchecked, however far away it is" {
  stray = each("[c]", "[", "]")
  text = each("If {stray}\nthen\n{list}", "{list}\nthen\nif {stray}")
  expect Clause(text).finding is :unchecked(:damaged_list)
}

test "a list whose last item has no brackets is unchecked" {
  last = each("- the home is occupied", "- any of these:")
  expect Clause("{list}\n  {last}").finding is :unchecked(:damaged_list)
}
