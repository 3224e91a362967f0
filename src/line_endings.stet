// Wording is shown and typed with plain LFs, while a file may have CR LF, or a mix of the two.

// The lines at each end of `wording` that it shares with `original` get the endings that they have
// there. Those in between end with `line_break`.
pub fn restore(wording: Str, original: Str, line_break: Str) -> Text {
  plain = original.replace("\r\n", "\n")
  head = wording.common_prefix(plain)
  tail = wording[head.size..].common_suffix(plain[head.size..])
  changed = wording[head.size..wording.size - tail.size].replace("\n", line_break)

  lines = original.split_inclusive('\n').filter(line => line.ends_with("\n"))
  head_returns = lines.first_items(head.count("\n")).count(line => line.ends_with("\r\n"))
  tail_returns = lines.last_items(tail.count("\n")).count(line => line.ends_with("\r\n"))
  original.first_bytes(head.size + head_returns)
    + changed
    + original.last_bytes(tail.size + tail_returns)
}
