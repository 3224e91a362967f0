// Finds where each clause of a text begins and ends.
import unicode
import ./grouping { Connective }
import ./list_text

pub data Span { start: Size, end: Size }

const byte_order_mark = "\u{feff}"

// A paragraph that has a list is one clause, and any other has a clause for each sentence.
pub fn clause_spans(text: Str) -> List<Span> {
  var spans = List<Span>()
  for paragraph in paragraph_spans(text) {
    var start = paragraph.start
    if not list_text.has_list(text[start..paragraph.end]) {
      while first_sentence_break(text[start..paragraph.end]) is some(space) {
        spans.push(Span { start, end: start + space.start })
        start += space.end
      }
    }

    spans.push(Span { start, end: paragraph.end })
  }

  spans
}

fn paragraph_spans(text: Str) -> List<Span> {
  body = text.trim_prefix(byte_order_mark)
  var spans = List<Span>(), start: Size = text.size - body.size, follows_blank = true
  for line in body.split('\n') {
    is_blank = unicode.trim(line).is_empty()
    if not is_blank {
      end = start + line.trim_end().size
      if follows_blank { spans.push(Span { start, end }) } else { spans[spans.size - 1].end = end }
    }

    follows_blank = is_blank
    start += line.size + 1
  }

  spans
}

// Finds the space between the first two sentences. Nothing ends a sentence before its first
// condition, so a number such as "4." stays with its clause.
fn first_sentence_break(text: Str) -> Span? {
  var follows_condition = false
  for at, byte in text.bytes {
    if byte is '[' | ']' { follows_condition = byte == ']' }
    if not follows_condition or byte is not '.' | '?' | '!' { continue }

    (space, next) = unicode.split_prefix_where(text[at + 1..], char => char.is_space())
    if not space.is_empty() and begins_sentence(next) {
      return Span { start: at + 1, end: at + 1 + space.size }
    }
  }

  none
}

fn begins_sentence(text: Str) -> Bool {
  (first, _) = text.bytes.decode_char(0) else return false
  (word, _) = unicode.split_prefix_where(text, unicode.is_letter)
  is_connective = Connective.all.any(connective => word.equals_no_case_ascii(connective.word))
  not (unicode.is_lower(first) or first is ',' | ';' or is_connective)
}
