import ./pages { Pick, endings, line_break_of, margin_widths, margins }

data Line { indentation: Pick, words: Pick, ending: Pick }

fn Line.margin(self) -> Str { margins[@indentation] }
fn Line.width(self) -> Int { margin_widths[@indentation] }

fn Line.holding(self, words: Str) -> Text { "{@margin()}{words}" + endings[@ending] }

fn written(lines: [Line]) -> Text {
  wordings = ["Section 4:  Water", "Up to the limit;", "- see the note,", "É"]
  lines.map(line => line.holding(wordings[line.words])).join("")
}

// One paragraph, in which `earlier` and `later` are other clauses.
data Layout {
  earlier: Line?,
  above: List<Line>,
  conditions: Line,
  below: List<Line>,
  last: Line,
  later: Line?,
}

test "a rewrite keeps every byte of the lines above and below the conditions" (layout: Layout) {
  earlier = layout.earlier?.holding("1. We pay [x].") else ""
  later = layout.later?.holding("3. We pay [y].") else ""
  above = written(layout.above)
  below =
    written(layout.below) + layout.last.holding(if later == "" { "in full;" } else { "in full." })
  text = earlier + above + layout.conditions.holding("We cover [a] or [b]") + below + later

  var app = App(Frozen.of(Document(text)))
  app.selected = if earlier == "" { 0 } else { 1 }
  app.start_choosing()
  app.rewrite()

  // The list is as far right as its sentence's line, and as the line below it.
  next = layout.below.first() else layout.last
  margin = " ".repeat(max(layout.conditions.width(), next.width()))

  // The line break after the conditions is next to the list, and may be of either kind.
  line_break = line_break_of(text)
  list =
    "We cover:\n- at least one of these:\n    - [a]\n    - [b]".replace("\n", line_break + margin)
  (saved_above, some(rest)) = app.document.text.cut_text(list) else panic("the list is missing")
  saved_below = rest.trim_prefix("\r").strip_prefix("\n") else panic("the list runs on")
  expect saved_above
    == (if earlier == "" { "" } else { earlier + line_break }) + above + layout.conditions.margin()
  expect saved_below == below + (if later == "" { "" } else { line_break + later })
  expect app.selected_clause()?.finding is :list
}
