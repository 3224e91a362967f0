// Reads the editor's output as a person would, from its words alone. It uses none of the editor's
// code. The conditions are those of `samples.chain`, and cN holds if `truths[N]` does.
import ./samples { name_index }

// The wording of each condition, in order.
pub fn bracketed(text: Str) -> List<Str> {
  text.split('[').list()[1..].map(piece => piece.cut(']').0)
}

// Evaluates a reading such as "([c0] or [c1]) and [c2]", and fails if it leaves the grouping open.
pub fn reading_covers(reading: Str, truths: [Bool]) -> Bool {
  var unread =
    reading.replace("(", "( ").replace(")", " )").words().map(word => copy word).reversed()
  read_chain(edit unread, truths)
}

fn read_chain(edit unread: List<Text>, truths: [Bool]) -> Bool {
  var is_met = read_operand(edit unread, truths), previous = ""
  while unread.pop() is some(word) and word != ")" {
    expect previous == "" or (previous == word and word != "unless")
    next = read_operand(edit unread, truths)
    is_met = match word {
      "and" => is_met and next
      "or" => is_met or next
      else => is_met and not next
    }

    previous = word
  }

  is_met
}

fn read_operand(edit unread: List<Text>, truths: [Bool]) -> Bool {
  word = unread.pop() else panic("it ends too soon")
  if word == "(" { return read_chain(edit unread, truths) }
  truths[name_index(word[1..word.size - 1])]
}

// Evaluates an indented list that has no words above it.
pub fn list_covers(list: Str, truths: [Bool]) -> Bool { is_met(list.lines(), 0, truths) }

fn is_met(lines: [Str], at: Int, truths: [Bool]) -> Bool {
  (margin, some(content)) = lines[at].cut_text("- ") else panic("it isn't an item")
  var items = List<Bool>()
  for below in at + 1..lines.size {
    if not lines[below].starts_with("{margin} ") { break }
    if lines[below].starts_with("{margin}    -") { items.push(is_met(lines, below, truths)) }
  }

  match content {
    "all of these:" => not items.has(false)
    "not all of these:" => items.has(false)
    "at least one of these:" => items.has(true)
    "none of these:" => not items.has(true)
    else => truths[name_index(bracketed(content)[0])] != content.starts_with("not ")
  }
}

fn spaced_lines(text: Str, tab_width: Size) -> List<Text> {
  text.lines().map(line => line.replace("\t", " ".repeat(tab_width)).replace("\u{a0}", " "))
}

// The first list in a text, without the indentation of its heading. It has each line down to the
// first that's no further right than that heading, where a tab is `tab_width` wide.
pub fn first_list(text: Str, tab_width: Size) -> Text {
  lines = spaced_lines(text, tab_width)
  start = lines.find_where(line => line.ends_with("of these:")) else panic("it has no list")
  margin = " ".repeat(lines[start].bytes.skip(0, " "))
  var list = copy lines[start].trim_prefix(margin)
  for line in lines[start + 1..] {
    if not line.starts_with("{margin} ") { break }
    list.add("\n" + line.trim_prefix(margin))
  }

  list
}

// The numbers of the lines that the first one with `words` is indented below, from the nearest up.
pub fn parents_of(words: Str, text: Str) -> List<Int> {
  lines = spaced_lines(text, 8)
  margins = lines.map(line => line.bytes.skip(0, " "))
  var at = lines.find_where(line => line.contains(words)) else panic("{words} is missing")
  var parents = List<Int>()
  while margins[..at].find_last_where(margin => margin < margins[at]) is some(parent) {
    parents.push(parent)
    at = parent
  }

  parents
}
