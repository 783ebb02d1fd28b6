// A team's name: how it's printed, and which names are one team. Names from letters, from matches
// and from the command line all follow these rules.
import printf
import unicode
import ./characters { has_no_controls, is_line_break }

// The spelling is what's printed. Two names are the same team if they have the same key, and one
// whose key is empty has nothing that can be seen.
pub type Name { pub readonly spelling: Text, pub readonly key: Text }
  claim @key == key_of(@spelling)
  claim has_no_controls(@spelling)

pub fn Name.new(typed: Str) -> Name {
  claim result.spelling == printable_name(typed)

  spelling = printable_name(typed)
  Name { spelling, key: key_of(spelling) }
}

fn printable_name(typed: Str) -> Text {
  claim has_no_controls(result)

  // An ordinary name is only trimmed. The claims on reading a file take this function's word for a
  // name, so without this one they would hold even if it garbled every name.
  claim result == unicode.trim(typed)
    or unicode.trim(typed).chars.remaining().any(letter => letter.is_unsafe_to_print())

  var name: Text = unicode.trim(typed)

  // Every character that printed_as changes is unsafe to print, so a name with none needn't be
  // rebuilt. That saves time on a long list of matches, and it's how the claim above is proved.
  if name.chars.any(letter => letter.is_unsafe_to_print()) {
    letters = name.replace("\r\n", "\n").char_list().filter_map(letter => printed_as(letter))
    name = unicode.trim(Text.from_chars(letters))
  }

  // The code points that stand for bytes which aren't UTF-8 are still unsafe to print.
  printf.replace_control_chars(name)
}

// A tab or a line break is a space, and other control characters and direction marks are left out.
fn printed_as(letter: Char) -> Char? {
  if letter == '\t' or is_line_break(letter) { return ' ' }
  match letter {
    '\u{0}'..='\u{1f}' | '\u{7f}'..='\u{9f}' => none
    '\u{61c}' | '\u{200e}' | '\u{200f}' | '\u{202a}'..='\u{202e}' | '\u{2066}'..='\u{2069}' => none
    else => letter
  }
}

// Printable names that read the same have the same key, whatever their capitals, spacing, unseen
// characters and kinds of apostrophe and hyphen.
fn key_of(name: Str) -> Text {
  seen =
    Text.from_chars(name.char_list().filter(letter => not unicode.is_default_ignorable(letter)))
  folded = unicode.name_key(unicode.words(seen).join(" "))

  // The marks come last, since folding U+0149 gives an apostrophe.
  Text.from_chars(folded.char_list().map(letter => compared_as(letter)))
}

fn compared_as(letter: Char) -> Char {
  match letter {
    '\u{2018}' | '\u{2019}' | '\u{2bb}' | '\u{2bc}' => '\''
    '\u{2010}'..='\u{2015}' | '\u{2212}' => '-'
    else => letter
  }
}
