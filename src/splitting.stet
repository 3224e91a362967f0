// Finds where each clause of a text begins and ends.
import unicode
import ./lines { is_end_mark, split_first_word, split_leading_space, without_leading_space }
import ./list_text
import ./markers { is_label }
import ./sentence { continues_sentence }

pub data Span { start: Size, end: Size }

pub const byte_order_mark = "\u{feff}"

// Whether the spans follow each other without overlapping, and end by `limit`.
pub spec fn are_in_order(spans: [Span], limit: Int) -> Bool {
  (every span in spans { span.start <= span.end <= limit })
    and every i in 1..spans.size { spans[i - 1].end <= spans[i].start }
}

// A paragraph that has a list is one clause, and any other has a clause for each sentence.
pub fn clause_spans(text: Str) -> List<Span> {
  claim are_in_order(result, text.size)

  var spans = List<Span>()
  paragraphs = paragraph_spans(text)
  for at, paragraph in paragraphs {
    invariant are_in_order(spans, if at == 0 { 0 } else { paragraphs[at - 1].end })

    var start = paragraph.start
    if not list_text.has_list(text[start..paragraph.end]) {
      while first_sentence_break(text[start..paragraph.end]) is some(space) {
        spans.push(Span { start, end: start + space.start })
        start += space.end
      }
    }

    spans.push(Span { start, end: paragraph.end })
  }

  spans
}

fn paragraph_spans(text: Str) -> List<Span> {
  claim are_in_order(result, text.size)

  body = text.trim_prefix(byte_order_mark)
  var spans = List<Span>(), start: Size = text.size - body.size, follows_blank = true
  for line in body.split('\n') {
    invariant are_in_order(spans, min(start, text.size))
    invariant _rest.remaining().size == 0
      or start + _rest.remaining().join("\n".bytes).size == text.size

    is_blank = unicode.trim(line).is_empty()
    if not is_blank {
      end = start + line.trim_end().size
      if follows_blank { spans.push(Span { start, end }) } else { spans[spans.size - 1].end = end }
    }

    follows_blank = is_blank
    start += line.size + 1
  }

  spans
}

// Finds the space between the first two sentences. Nothing ends a sentence before its first
// condition, so a number such as "4." stays with its clause.
fn first_sentence_break(text: Str) -> Span? {
  claim if result is some(space) { space.start <= space.end <= text.size }

  var follows_condition = false
  for at, byte in text.bytes {
    if byte is '[' | ']' { follows_condition = byte == ']' }
    if not follows_condition or not is_end_mark(Char(byte)) { continue }

    (space, next) = split_leading_space(text[at + 1..])
    if space.is_empty() or ends_in_line_label(text[..at + 1]) { continue }

    if begins_sentence(next) or (space.has('\n') and begins_labelled_sentence(next)) {
      return Span { start: at + 1, end: at + 1 + space.size }
    }
  }

  none
}

fn begins_sentence(text: Str) -> Bool {
  (first, _) = text.bytes.decode_char(0) else return false
  not (unicode.is_lower(first) or first is ',' | ';' or continues_sentence(text))
}

// A label such as "b." is in lower case even at the start of a sentence, so what follows it
// decides.
fn begins_labelled_sentence(line: Str) -> Bool {
  (word, rest) = split_first_word(line)
  is_label(word) and begins_sentence(without_leading_space(rest))
}

// Whether the last word is a label, with only indentation before it on its line.
fn ends_in_line_label(text: Str) -> Bool {
  (before, word) = unicode.split_suffix_where(text, char => not char.is_space())
  (_, space) = unicode.split_suffix_where(before, char => char.is_space())
  space.has('\n') and is_label(word)
}
