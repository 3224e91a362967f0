expect split_leading_space(" \u{a0}\n\ta b ") == (" \u{a0}\n\t", "a b ")
expect split_first_word("(a)\u{a0}theft") == ("(a)", "\u{a0}theft")

test indentation {
  "a"           => 0
  "  - a"       => 2
  " \ta"        => 9
  "\u{3000}a b" => 2
}
