// Line breaks and control characters, which matter to names, to both kinds of file and to captions.

// Whether an editor could show this as more than one line.
pub spec fn has_line_break(text: Str) -> Bool {
  any letter in text.chars.remaining() {
    letter is '\n' | '\u{b}' | '\u{c}' | '\r' | '\u{85}' | '\u{2028}' | '\u{2029}'
  }
}

pub fn is_one_line(text: Str) -> Bool {
  claim result == not has_line_break(text)

  text.char_list().all(letter => not is_line_break(letter))
}

pub fn is_line_break(letter: Char) -> Bool {
  letter is '\n'..='\r' | '\u{85}' | '\u{2028}' | '\u{2029}'
}

// Whether this has none of ASCII's control characters, which include LF and CR.
pub spec fn has_no_controls(text: [u8]) -> Bool {
  every byte in text { byte >= ' ' and byte != 127 }
}
