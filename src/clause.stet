// A piece of wording, and what the editor finds in it.
import unicode
import ./analysis { Analysis, analyze }
import ./grouping { has_comma, max_conditions }
import ./lines { is_end_mark }
import ./list_text
import ./markers { is_label }
import ./sentence { Mistake, Sentence }
import ./warnings

pub type Finding = no_conditions | list | checked(Analysis) | unchecked(Obstacle)

pub type Obstacle =
  | too_many_conditions(Size)
  | mistake(Mistake)
  | unclosed_series
  | opening_phrase
  | damaged_list

// `own_warning_words` are those of its `warning_words` that are in its own text. The rest are from
// lead-ins above it.
pub type Clause {
  pub readonly text: Text,
  pub readonly finding: Finding,
  pub readonly warning_words: List<Text> = [],
  own_warning_words: List<Text> = [],
}
  // Its readings take account of every condition in its text, and there are at most 8.
  claim if @finding is :checked(found) { found.terms.size == @text.bytes.count_of('[') <= 8 }

  // Lead-ins only add to its warnings.
  claim every word in @own_warning_words { @warning_words.has(word) }

  // Brackets are never passed over as plain wording, and a sentence isn't taken for a list.
  claim if @finding is :no_conditions { not @text.has('[') and not @text.has(']') }
  claim if @finding is :list { list_text.has_list(@text) }

pub fn Clause.new(text: Str) -> Clause {
  claim result.text == text

  // A sentence that can be read is checked, unless it's too long, has no grouping or has a comma
  // that may end an opening phrase.
  claim if not list_text.has_list(text) {
    if sentence.parse(text) returns some(written) {
      if analyze(written) is not none and not may_have_opening_phrase(written) {
        result.finding is :checked(found) and found.sentence == written
      } else {
        result.finding is :unchecked(_)
      }
    }
  }

  // With no series, only its length can leave it unchecked.
  claim if not list_text.has_list(text) {
    if sentence.parse(text) returns some(written) {
      if written.conditions.size <= 8 and not has_comma(written.joints) {
        result.finding is :checked(_)
      }
    }
  }

  if list_text.has_list(text) {
    (above, below) = list_text.words_around_list(text) else return unchecked(text, :damaged_list)
    own_warning_words = warnings.words_around(above, below)
    return Clause { text, finding: :list, warning_words: own_warning_words, own_warning_words }
  }

  parsed = sentence.parse(text) catch mistake { return unchecked(text, :mistake(mistake)) }
  written = parsed else return Clause { text, finding: :no_conditions }
  count = written.conditions.size
  if count > max_conditions { return unchecked(text, :too_many_conditions(count)) }

  found = analyze(written) else return unchecked(text, :unclosed_series)
  if may_have_opening_phrase(written) { return unchecked(text, :opening_phrase) }

  own_warning_words = warnings.words_around(written.opening, written.ending)
  Clause { text, finding: :checked(found), warning_words: own_warning_words, own_warning_words }
}

// The clause with the warning words of just these lead-ins, whichever it had before.
pub fn under_lead_ins(take known: Frozen<Clause>, words: [Text]) -> Frozen<Clause> {
  claim result.text == known.text and identical(result.finding, known.finding)
  claim result.is_warned_of(words) and result.own_warning_words == known.own_warning_words

  if known.finding is :no_conditions | :unchecked(_) { return known }

  var all_words = Set.of(words)
  all_words.extend(known.own_warning_words)
  warning_words = all_words.keys()
  if warning_words == known.warning_words { return known }
  Frozen.of(Clause { ..known.value, warning_words })
}

// Whether it has a warning about each of these words, or is a kind of clause that's never green.
pub spec fn Clause.is_warned_of(self, words: [Text]) -> Bool {
  @finding is :no_conditions | :unchecked(_) or every word in words { @warning_words.has(word) }
}

fn unchecked(text: Str, take obstacle: Obstacle) -> Clause {
  Clause { text, finding: :unchecked(obstacle) }
}

// In "If [occupied], [flood] or [storm] is covered", what looks like a series isn't one.
fn may_have_opening_phrase(written: Sentence) -> Bool {
  written.joints.any(joint => joint.joiner is :comma and joint.depth == 0)
    and has_closing_words(written.ending)
    and warnings.has_introducing_word(written.opening)
}

// Whether any words follow the last condition. A label after the sentence's end, as in ". b.",
// doesn't count. A line break would give that to the next clause, and wrapping a line mustn't make
// an unchecked sentence look clear.
fn has_closing_words(ending: Str) -> Bool {
  words = unicode.words(ending)
  first = words.find_where(word => {
    word.chars.any(char => unicode.is_letter(char) or unicode.is_digit(char))
  }) else return false

  has_ended = first > 0 and words[first - 1].bytes.last() is some(last) and is_end_mark(Char(last))
  not (has_ended and words[first..].all(is_label))
}

pub fn Clause.reading_count(self) -> Size {
  if @finding is :checked(found) { found.readings.size } else { 0 }
}

pub fn Clause.needs_attention(self) -> Bool {
  @finding is :unchecked(_) or @reading_count() > 1 or not @warning_words.is_empty()
}

// A lone condition has nothing to group.
pub fn Clause.can_be_rewritten(self) -> Bool {
  @finding is :checked(found) and found.terms.size > 1
}
