test "text is one line unless it has a line break of any kind" {
  line_break = each("\n", "\r\n", "\r", "\u{b}", "\u{c}", "\u{85}", "\u{2028}", "\u{2029}")
  expect not is_one_line("Mill{line_break}Lane")
  expect is_one_line("Mill{each("", " ", "\t", "\u{e}", "\u{a0}")}Lane")
}
