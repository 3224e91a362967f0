import ./pages { Page }

const list = "- all of these:\n  - [x]"

expect Document("").adding("[a]").text == "[a]\n"

test "an added clause is a new paragraph" {
  expect Document(each("[a]", "[a]\n", "[a]\n\n")).adding("[b]").text == "[a]\n\n[b]\n"
}

test "replacing a clause leaves the rest as it was" {
  expect Document("\u{feff}Title \n\n\nA [a].  B [b].\tC [c].")
      .replacing_with_file_endings(2, "X [x].").text
    == "\u{feff}Title \n\n\nA [a].  X [x].\tC [c]."
}

test "a list gets a paragraph of its own" {
  text = each("A [a]. B [b].\nC [c].", "A [a].\n  B [b]. \nC [c].", "A [a].\n\nB [b].\n\nC [c].")
  changed = Document(text).replacing_with_file_endings(1, list)
  expect changed.text == "A [a].\n\n{list}\n\nC [c]."
  expect changed.clauses[1].finding is :list
}

test "new lines end as the file's do" {
  changed = Document("[a]\r\n\r\n[b]\r\n").replacing_with_file_endings(0, list)
  expect changed.text == "- all of these:\r\n  - [x]\r\n\r\n[b]\r\n"
  expect changed.clauses[0].text == list
}

test "a kept line keeps its own ending, in a file that mixes them" {
  changed = Document("[a].\r\n  Title\nIf [x] up to\nthe limit")
    .replacing_with_file_endings(1, "  Title\nIf:\n{list}\nup to\nthe limit")
  expect changed.text
    == "[a].\r\n\r\n  Title\nIf:\r\n- all of these:\r\n  - [x]\r\nup to\nthe limit"
}

test "removing a clause keeps the paragraphs apart" {
  (index, expected) = each(
    (0, "[b].\n\n[c]. [d].\n"),
    (1, "[a].\n\n[c]. [d].\n"),
    (2, "[a]. [b].\n\n[d].\n"),
    (3, "[a]. [b].\n\n[c].\n"),
  )
  expect Document("[a]. [b].\n\n[c]. [d].\n").removing(index).text == expected
}

expect Document("[a]\n").removing(0).text == ""

test "removing a clause leaves the next line's indentation as it was" {
  fire = "1. We cover [fire].\n"
  theft = "2. We cover [theft].\n"
  expect Document("{fire}    a. We pay for [smoke].\n{theft}").removing(1).text == fire + theft

  locks = "    a. We pay for [locks].\n"
  expect Document(fire + theft + locks).removing(1).text == fire + locks

  mark = each("", "\u{feff}")
  expect Document("{mark}  {fire}  {theft}").removing(0).text == "{mark}  {theft}"
}

test "removing one of a line's two clauses keeps its indentation" {
  (index, expected) = each((0, "  We cover [theft].\n"), (1, "  We cover [fire].\n"))
  expect Document("  We cover [fire]. We cover [theft].\n").removing(index).text == expected
}

expect Document("We cover [fire].  \r\nWe cover [theft].\n").removing(1).text
  == "We cover [fire].  \r\n"

expect Document("We cover [fire].\n\n  We cover [theft].\n\n    We cover [hail].\n")
    .removing(1).text
  == "We cover [fire].\n\n    We cover [hail].\n"

test "a last line with no line ending is removed or kept as it is" {
  (index, expected) = each((0, "  [b]. "), (1, "[a]. \r\n"))
  expect Document("[a]. \r\n" + each("", "\n") + "  [b]. ").removing(index).text == expected
}

fn without(take page: Page, block: Size, position: Size) -> Page {
  edit clauses = page.blocks[block].clauses
  if clauses.size > 1 {
    _ = clauses.remove(position)
    return page
  }

  // Blank lines go below the first clause, above the last, and otherwise on the side with fewer.
  below = page.blocks.remove(block).below
  if block > 0 and (block == page.blocks.size or below.size > page.blocks[block - 1].below.size) {
    page.blocks[block - 1].below = below
  }

  page
}

test "removing a clause keeps every byte of the wording around it" (page: Page) {
  whole = Document(page.written())
  var index: Size = 0
  for block, lines in page.blocks {
    for position in 0..lines.clauses.size {
      expect whole.removing(index).text == without(page, block, position).written()
      index += 1
    }
  }

  expect index == whole.clauses.size
}

const phrases = [
  "or [b]",
  "and [c]",
  "unless [it is empty]",
  "[d]",
  "PROVIDED THAT [e]",
  "(unless [f])",
  ", [g] or [h]",
  "but not ( [i]",
  ")",
  ".",
  ", or",
  "We pay",
  "other than",
  "Subject to",
  "in full.",
  "É",
  "4.",
  "b.",
  "ii.",
  "[",
  "]",
]

data Phrase { choice: u8, starts_line: Bool }
type Phrases = List<Phrase> where it.size <= 8

// For each bracket in the text, whether it's in a clause that's ambiguous or unchecked, and then
// whether that clause needs attention for any reason, such as a warning word.
fn flagged_brackets(text: Str) -> List<Bool> {
  Document(text).clauses.flat_map(listed => {
    is_flagged = listed.reading_count() > 1 or listed.finding is :unchecked(_)
    flags: List<Bool> = [is_flagged, listed.needs_attention()]
    List.filled(listed.text.count("[") + listed.text.count("]"), flags).flat_map(both => both)
  })
}

test "wrapping never makes an ambiguous, unchecked or warned sentence look clear" (drawn: Phrases) {
  var text: Text = each("We cover [a]", "As long as [a] , [b] or [c]")
  for phrase in drawn {
    text.add(if phrase.starts_line { "\n" } else { " " })
    text.add(phrases[phrase.choice % phrases.size])
  }

  before = flagged_brackets(text)
  for at, byte in text.bytes {
    if byte != ' ' { continue }

    for line_break in ["\n", " \r\n\t"] {
      after = flagged_brackets(text[..at] + line_break + text[at + 1..])
      for index, was_flagged in before { expect after[index] or not was_flagged }
    }
  }
}
