fn split(text: Str) -> List<Str> { clause_spans(text).map(span => text[span.start..span.end]) }

expect split(" \n\n") == []
expect split("\u{feff}Title\r\n \r\n[a] or\r\n[b]\r\n") == ["Title", "[a] or\r\n[b]"]

expect split("1. We pay [a]. 2. We pay [b].\nThat's all.")
  == ["1. We pay [a].", "2. We pay [b].", "That's all."]

test "a sentence isn't cut where it carries on" {
  text = each(
    "[a] or [St. Ives] and [c]",
    "[a] or [b]\n[c] and [d]",
    "[a] or [b]\nand [c]",
    "[a] or [b]\nAND [c]",
    "[a] or [b]\n, and [c]",
    "[a] or [b]. Unless [c]",
    "[a] or [b], e.g. in winter",
    "- all of these:\n  - [a]\n  - [b]\nWe pay. That's all.",
  )
  expect split(text) == [text]
}

type PieceIndex = Int where 0 <= it < 12

const pieces = [
  "[a]",
  "[",
  "]",
  ".",
  " ",
  "\n",
  "\r\n",
  "\u{a0}",
  "É",
  "x",
  " or ",
  "- all of these:",
]

test "everything but whitespace is in a clause, once and in order" (choices: List<PieceIndex>) {
  text = choices.map(choice => pieces[choice]).join("")
  expect unicode.words(split(text).join(" ")) == unicode.words(text)
}
