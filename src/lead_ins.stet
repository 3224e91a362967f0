// Follows lead-ins, such as "We do not cover:", down a text, to find the clauses that they warn on.
import unicode
import ./lines { indentation }
import ./list_text { is_heading }
import ./markers { starts_with_marker }
import ./warnings

// What's known of the text that has been read so far.
pub type LeadIns {
  // Each warning word of the lead-ins that reach this far, with the column of its lead-in's first
  // item. If several have the word, that's the earliest, which reaches at least as far as the rest.
  reaching: Map<Text, Int> = Map(),

  // The warning words of wording that has just ended in a colon. The next line decides whether
  // that's a lead-in.
  pending: List<Text> = [],

  // The line breaks since the last wording.
  line_breaks: Int = 0,
}

pub fn LeadIns.new() -> LeadIns { LeadIns {} }

// Reads the space between two clauses.
pub fn LeadIns.skip(edit self, gap: Str) { @line_breaks += gap.count("\n") }

// Reads a clause, with its margin, and returns the warning words of the lead-ins that reach it.
pub fn LeadIns.read(edit self, wording: Str) -> List<Text> {
  var reaching_words = List<Text>(), words_so_far = Set<Text>(), searched: Size = 0, end: Size = 0
  for line in wording.split_inclusive('\n') {
    if @line_breaks > 0 { @start_line(line) }
    if end == 0 { reaching_words = @reaching.keys() }

    end += line.size
    @line_breaks = line.count("\n")
    if unicode.trim(line).ends_with(":") and not is_heading(line) {
      words_so_far.extend(warnings.words_before(wording[searched..end]))
      searched = end
      @pending = words_so_far.keys()
    }
  }

  reaching_words
}

fn LeadIns.start_line(edit self, line: Str) {
  // No words need follow the marker, since a rewrite can leave a label alone on its line.
  if starts_with_marker(line) {
    column = indentation(line)
    @reaching.retain((_, first_column) => first_column <= column)
    for word in @pending { _ = @reaching.get_or_insert(word, column) }
  } else if @line_breaks > 1 {
    @reaching.clear()
  }

  @pending.clear()
}
