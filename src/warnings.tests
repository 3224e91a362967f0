// Which words warn in a clause's own text, and how that's shown. lead_ins.tests has those above it.
import ./clause { Clause }
import ./editor { Editor, app_after, saved_after, screen_after, verdicts }
import ./lines { on_one_line }
import ./samples { warn_only_after }

test "warning words outside the conditions are reported" {
  expect Clause("[flood] or [storm] UNLESS the home is empty").warning_words == ["unless"]
  expect Clause("We don’t cover loss or damage from [war].").warning_words == ["don't", "or"]
  expect Clause("Excluded:\n- all of these:\n  - [a]\n  - not [b]").warning_words == ["excluded"]
  expect Clause("Notice for [wear and tear] or [no fault] in Oregon").warning_words == []
}

const list = "- all of these:\n  - [a]\n  - [b]"

test "each word that could change the cover is reported, however far it is from the conditions" {
  words = "and or unless but except not no nor neither never none nothing cannot without void "
    + "ineligible isn't exclusion"
  conditions = each("[a] or [b]", list)
  for word in words.words() {
    expect Clause("Say {word}\nthen\n{conditions}").warning_words == [word]
    expect Clause("{conditions}\nthen\nsay {word}").warning_words == [word]
  }
}

const exclusions = ["exception", "exceptions", "excepted", "excepting", "other than", "apart from"]

// These are parts of the words above, or have them as parts.
const lookalikes = [
  "exceptional", "another than", "other thane", "wherever", "gift", "provide", "subject today",
  "belong as", "other, than", "subject; to", "x",
]

type Pick = Int where 0 <= it < 25
data Phrase { pick: Pick, is_upper: Bool, space: u8 }
type Phrases = List<Phrase> where it.size <= 3

fn Phrase.plain(self) -> Str {
  (exclusions[..] + warn_only_after[..] + lookalikes[..])[@pick]
}

fn written(phrases: [Phrase]) -> Text {
  phrases
    .map(phrase => {
      words = if phrase.is_upper { phrase.plain().upper_ascii() } else { copy phrase.plain() }
      "{words} ".replace(" ", [" ", "\n", " \r\n\t", "\u{a0}", "\n    "][phrase.space % 5])
    })
    .join("")
}

test "an exclusion warns on either side and a word like if only after, however they're wrapped" (
  before: Phrases,
  inside: Phrases,
  after: Phrases,
) {
  expected = before.map(phrase => phrase.plain()).filter(words => exclusions.has(words))
    + after.map(phrase => phrase.plain()).filter(words => not lookalikes.has(words))
  condition = "[a {on_one_line(written(inside))}]"
  conditions = each("{condition} or [b]", "\n- all of these:\n  - {condition}\n  - [b]\n")
  found = Clause("We cover {written(before)}{conditions}so {written(after)}.")
  expect found.finding is :checked(_) | :list
  expect found.warning_words == Set.of(expected.map(words => copy words)).keys()
}

test "each warning word is reported when it's the only one, on just the sides where it warns" {
  words = each(exclusions[..] + warn_only_after[..])
  conditions = each("[a] or [b]", list)
  expect Clause("{conditions}\n({words} x)").warning_words == [words]
  expect Clause("({words} x)\n{conditions}").warning_words.is_empty() == warn_only_after.has(words)
}

test "words on either side of the conditions don't make a phrase" {
  (first, second) = each(("other", "than"), ("apart", "from"), ("subject", "to"), ("long", "as"))
  expect Clause("{first}\n" + each("[a] or [b]", list) + "\n{second}").warning_words == []
}

test "a warning word is pointed out" {
  screen = screen_after("We pay unless [fraud] or [war].")
  expect screen.contains("1 reading? We pay") and screen.contains("unchecked: “unless”")
}

test "an exclusion or a proviso is partly checked, before and after it's rewritten" {
  text = each(
    "We cover anything other than [war] or [riot].",
    "We cover [flood] or [storm] provided that the home is occupied.",
    "Exceptions: [war] or [riot].",
    "We cover anything Other\n  than [war] or [riot].",
    "We cover [flood] or [storm] only IF the home is occupied.",
  )
  expect verdicts(text) == ["1 reading?"] and screen_after(text).contains("1 partly checked")
  expect verdicts(saved_after(text, ["\r", "\r"])) == ["list?"]
  expect app_after("[a] or [b] and [c]\n\n[d]\n\n{text}", ["n"]).selected == 2
}

test "words that only look like an exclusion or a proviso get no warning" {
  text = each(
    "Cover is provided if [flood] or [storm].",
    "We cover [loss other than theft] or [fire].",
    "We cover exceptional [rain] or [snow] in any other home.",
  )
  expect verdicts(text) == ["1 reading"]
  expect verdicts(saved_after(text, ["\r", "\r"])) == ["list"]
}

test "a warning word is counted, and is pointed out while choosing" {
  var user = Editor("We pay unless [a] or [b].\n\n[a] or [b] and [c]\n\n[d\n\n[e\n\n[f]")
  expect user.draw().text().contains("1 ambiguous, 2 unchecked, 1 partly checked")
  expect user.press("\r").text().contains("unchecked: “unless”") and user.app.mode is :choosing(_)
}
