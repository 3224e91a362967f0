// The text of a file, and the clauses in it. An edit replaces one stretch of the text, so the rest
// stays as it was written.
import ./clause { Clause }
import ./list_text
import ./splitting { Span, clause_spans }

pub type Document {
  pub readonly text: Text,
  pub readonly clauses: List<Frozen<Clause>>,
  spans: List<Span>,
} where spans.size == clauses.size

// Clauses that are also in `known` aren't analyzed again.
pub fn Document.new(text: Str, known: [Frozen<Clause>] = []) -> Document {
  by_text = Map.of(known, clause => (clause.text[..], clause))
  spans = clause_spans(text)
  clauses = spans.map(span => {
    wording = text[span.start..span.end].replace("\r\n", "\n")
    by_text.get(wording) else Frozen.of(Clause(wording))
  })

  Document { text, clauses, spans }
}

// Adds the wording as a last paragraph.
pub fn Document.adding(self, wording: Str) -> Document {
  breaks_needed = if @spans.is_empty() { 0 } else { max(2 - @gap(@spans.size).count("\n"), 0) }
  @splicing(
    Span { start: @text.size, end: @text.size },
    "\n".repeat(breaks_needed) + wording + "\n",
  )
}

pub fn Document.replacing(self, index: Size, wording: Str) -> Document {
  require index < @clauses.size

  var span = @spans[index], inserted = copy wording

  // A list needs a paragraph of its own, or the sentences beside it would become part of it.
  if list_text.has_list(wording) {
    if index > 0 and @gap(index).count("\n") < 2 {
      span.start = @spans[index - 1].end
      inserted = "\n\n" + inserted
    }

    if index + 1 < @spans.size and @gap(index + 1).count("\n") < 2 {
      span.end = @spans[index + 1].start
      inserted.add("\n\n")
    }
  }

  @splicing(span, inserted)
}

// Removes a clause with the space on one side of it, in a way that joins no paragraphs.
pub fn Document.removing(self, index: Size) -> Document {
  require index < @clauses.size

  var span = @spans[index]
  is_last = index + 1 == @spans.size
  if index > 0 and (is_last or @gap(index).count("\n") < @gap(index + 1).count("\n")) {
    span.start -= @gap(index).size
  } else {
    span.end += @gap(index + 1).size
  }

  @splicing(span, "")
}

// The space before the clause at `index`, or for the index past the end, after the last clause.
fn Document.gap(self, index: Size) -> Str {
  start = if index == 0 { 0 } else { @spans[index - 1].end }
  end = if index == @spans.size { @text.size } else { @spans[index].start }
  @text[start..end]
}

fn Document.splicing(self, span: Span, inserted: Str) -> Document {
  line_break = if @text.contains("\r\n") { "\r\n" } else { "\n" }
  Document(@text[..span.start] + inserted.replace("\n", line_break) + @text[span.end..], @clauses)
}
