// The text of a file, and the clauses in it. An edit replaces one stretch of the text, so the rest
// stays as it was written.
import ./clause { Clause, under_lead_ins }
import ./lead_ins { LeadIns }
import ./line_endings
import ./lines { after_first_line, leading_space }
import ./list_text
import ./splitting { Span, are_in_order, byte_order_mark, clause_spans }

pub type Document {
  pub readonly text: Text,
  pub readonly clauses: List<Frozen<Clause>>,
  spans: List<Span>,
} where spans.size == clauses.size
  claim are_in_order(@spans, @text.size)

  // Each clause has the wording that's in the file now, even if it was analyzed earlier.
  claim every index, span in @spans {
    @clauses[index].text.bytes == @text.bytes[span.start..span.end].replace("\r\n", "\n")
  }

// Clauses that are also in `known` aren't analyzed again. A draft is read on from the lead-ins that
// are `above` its place in the file.
pub fn Document.new(
  text: Str,
  known: [Frozen<Clause>] = [],
  above: LeadIns = LeadIns(),
) -> Document {
  claim result.text == text

  // No clause misses a warning word of its lead-ins, even if it was analyzed somewhere else.
  claim every index, words in follow_lead_ins(above, text, result.spans).words_by_clause {
    result.clauses[index].is_warned_of(words)
  }

  by_text = Map.of(known, clause => (clause.text[..], clause))
  spans = clause_spans(text)
  lead_in_words = follow_lead_ins(above, text, spans).words_by_clause
  clauses = List.filled_by(spans.size, index => {
    wording = text[spans[index].start..spans[index].end].replace("\r\n", "\n")
    under_lead_ins(by_text.get(wording) else Frozen.of(Clause(wording)), lead_in_words[index])
  })

  Document { text, clauses, spans }
}

// The warning words of the lead-ins that reach each clause, and the lead-ins after the last.
data Reach { words_by_clause: List<List<Text>>, below: LeadIns }

fn follow_lead_ins(above: LeadIns, text: Str, spans: [Span]) -> Reach {
  claim result.words_by_clause.size == spans.size

  var reader = above, words_by_clause = List<List<Text>>(), end: Size = 0
  for span in spans {
    gap = text[end..span.start]
    reader.skip(gap)
    words_by_clause.push(reader.read(text[span.start - margin_in(gap).size..span.end]))
    end = span.end
  }

  Reach { words_by_clause, below: reader }
}

// The lead-ins above the clause at `index`, or for the index past the end, above a new paragraph.
pub fn Document.lead_ins_above(self, index: Size) -> LeadIns {
  require index <= @clauses.size

  var reader = follow_lead_ins(LeadIns(), @text, @spans[..index]).below
  reader.skip(if index == @spans.size { "\n\n" } else { @gap(index) })
  reader
}

// Adds the wording as a last paragraph. Its lines end in LF, and each gets the file's `line_break`.
pub fn Document.adding(self, wording: Str) -> Document {
  claim @text.bytes.is_prefix_of(result.text.bytes)

  // A last line that has only spaces is ended too, or they would indent the wording.
  is_at_line_start = @text == "" or @text == byte_order_mark or @text.ends_with("\n")
  paragraph_breaks = if @spans.is_empty() { 0 } else { 2 - @gap(@spans.size).count("\n") }
  breaks_needed = max(paragraph_breaks, if is_at_line_start { 0 } else { 1 })
  added = "\n".repeat(breaks_needed) + wording + "\n"
  Document(@text + added.replace("\n", @line_break()), @clauses)
}

// Whether `changed` has every byte up to the end of the clause before this one, and then every byte
// from the start of the clause after it.
pub spec fn Document.keeps_other_clauses(self, index: Size, changed: [u8]) -> Bool {
  require index < @clauses.size

  above = @text.bytes[..if index == 0 { 0 } else { @spans[index - 1].end }]
  below = @text.bytes[if index + 1 == @spans.size { @text.size } else { @spans[index + 1].start }..]
  above.size + below.size <= changed.size
    and changed[..above.size] == above
    and changed[changed.size - below.size..] == below
}

// A clause's margin and text, with the line endings that it has in the file.
pub fn Document.written(self, index: Size) -> Str {
  require index < @clauses.size

  @text[@spans[index].start - @margin(index).size..@spans[index].end]
}

// The same, as it's shown and typed, with lines that end in LF.
pub fn Document.shown(self, index: Size) -> Text {
  require index < @clauses.size

  @margin(index) + @clauses[index].text
}

// Replaces a clause and its margin with wording whose lines end in LF. A line that's kept gets back
// the ending that it had, and a new one gets the file's `line_break`.
pub fn Document.replacing_with_file_endings(self, index: Size, wording: Str) -> Document {
  require index < @clauses.size

  claim @keeps_other_clauses(index, result.text.bytes)

  @replacing_verbatim(index, line_endings.restore(wording, @written(index), @line_break()))
}

// Replaces a clause and its margin with wording that already has the line endings to be saved.
pub fn Document.replacing_verbatim(self, index: Size, wording: Str) -> Document {
  require index < @clauses.size

  claim @keeps_other_clauses(index, result.text.bytes)

  // Unless there's a list to set apart, the space around them stays as it was too.
  claim if not list_text.has_list(wording) {
    result.text.bytes
      == @text.bytes[..@spans[index].start - @margin(index).size]
        + wording.bytes
        + @text.bytes[@spans[index].end..]
  }

  span = @spans[index]
  var above = copy @text[..span.start - @margin(index).size], below = copy @text[span.end..]

  // A list needs a paragraph of its own, or the sentences beside it would become part of it.
  if list_text.has_list(wording) {
    if index > 0 and @gap(index).count("\n") < 2 {
      above = @text[..@spans[index - 1].end] + @paragraph_break(@gap(index))
    }

    if index + 1 < @spans.size and @gap(index + 1).count("\n") < 2 {
      // Spaces are kept at the end of the user's words, but not after the list's last item.
      gap = if wording.ends_with("]") { "" } else { @gap(index + 1) }
      below = @paragraph_break(gap) + @margin(index + 1) + @text[@spans[index + 1].start..]
    }
  }

  Document(above + wording + below, @clauses)
}

// The indentation of a clause that starts a line, unless that's part of its text, as it is for the
// first clause of a paragraph.
pub fn Document.margin(self, index: Size) -> Str {
  require index < @clauses.size

  // So replacing it can't take a line break from above the clause.
  claim not result.has('\n')

  margin_in(@gap(index))
}

fn margin_in(gap: Str) -> Str { gap.cut_last('\n').1 else "" }

// Removes a clause with the space on one side of it, in a way that joins no paragraphs.
pub fn Document.removing(self, index: Size) -> Document {
  require index < @clauses.size

  claim @keeps_other_clauses(index, result.text.bytes)

  var span = @spans[index]
  (before, after) = (@gap(index), @gap(index + 1))
  match removal_for(before, after, is_first: index == 0, is_last: index + 1 == @spans.size) {
    :space_after => {
      // The next clause takes its place, after any indentation that's part of its text.
      span.start += leading_space(@text[span.start..span.end]).size
      span.end += after.size
    }
    // The line keeps its ending, and any spaces before that.
    :space_before => span.start -= before.size
    :blank_lines_above => {
      // From the start of the line below the previous clause, to the end of this one's last line.
      span.start -= after_first_line(before).size
      span.end += after.size - after_first_line(after).size
    }
    :blank_lines_below => {
      // From the start of its first line to the start of the next clause's, or to the file's end.
      span.start -= margin_in(before).size
      span.end += after.size - if index + 1 == @spans.size { 0 } else { margin_in(after).size }
    }
  }

  Document(@text[..span.start] + @text[span.end..], @clauses)
}

// What goes with a removed clause. One that shares a line takes the space between it and the other
// clause there. One that has its lines to itself takes them whole, with any blank lines on one
// side.
type Removal = space_after | space_before | blank_lines_above | blank_lines_below

// `before` and `after` are the space on each side of the clause.
fn removal_for(before: Str, after: Str, is_first: Bool, is_last: Bool) -> Removal {
  if not is_last and not after.has('\n') { return :space_after }
  if is_first { return :blank_lines_below }
  if not before.has('\n') { return :space_before }

  // The wider gap stays, so that a break between paragraphs isn't lost.
  if is_last or before.count("\n") < after.count("\n") {
    :blank_lines_above
  } else {
    :blank_lines_below
  }
}

// The space before the clause at `index`, or for the index past the end, after the last clause.
fn Document.gap(self, index: Size) -> Str {
  start = if index == 0 { 0 } else { @spans[index - 1].end }
  end = if index == @spans.size { @text.size } else { @spans[index].start }
  @text[start..end]
}

// Ends a line as `gap` does, if it does, and adds a blank line.
fn Document.paragraph_break(self, gap: Str) -> Text {
  (spaces, some(_)) = gap.cut('\n') else return @line_break().repeat(2)
  "{spaces}\n{@line_break()}"
}

pub fn Document.line_break(self) -> Str {
  if @text.contains("\r\n") { "\r\n" } else { "\n" }
}
