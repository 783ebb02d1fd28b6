// These read names as the program does, from a line of letters or from a row of matches.
import ./helpers { headings }
import ./league { InvalidLine, Team, parse }
import ./matches { mistake_in }

fn position_of(teams: [Team], typed: Str) -> Size? { league.find(teams, Name(typed)) }

test "a name can't send commands to the terminal" {
  expect parse("A\u{1b}[2J: W")[0].name.spelling == "A[2J"
}

test "a team is found by its whole name, in any case" {
  teams = parse("Rovers: W\nAtlético: L")
  expect position_of(teams, "ATLÉTICO") == 1
  expect position_of(teams, "Rove") is none
}

test "a name that was pasted with a no-break space is the one that is typed" {
  expect position_of(parse("Mill\u{a0}Lane: W"), "Mill Lane") == 0
  expect parse("Mill Lane: W\nMill\u{a0}Lane: W") fails InvalidLine {
    line_number: 2,
    mistake: :repeated_team(_),
  }
}

const line_breaks = "\n\u{b}\u{c}\r\u{85}\u{2028}\u{2029}"

// Every character that's a space, a control character or can't be seen.
fn unseen_letters() -> List<Char> {
  var letters = List<Char>()
  for code in 0..=0x10ffff {
    letter = Char.of(u32(code)) else continue
    is_unseen = letter.is_space() or unicode.is_default_ignorable(letter)
    if is_unseen or unicode.category(letter).label == "Cc" { letters.push(letter) }
  }

  letters
}

test "names that read the same are one team" {
  for unseen in unseen_letters() {
    inside = if unseen.is_space() { "Mill{unseen}Lane" } else { "Mi{unseen}ll Lane" }
    for name in [inside, "Mill {unseen} Lane", "{unseen} Mill Lane {unseen}"] {
      expect position_of(parse("MillLane: D\nMill Lane: W"), name) == 1
      if line_breaks.char_list().has(unseen) {
        expect parse("{name}: W") fails InvalidLine { .. }
        continue
      }

      expect position_of(parse("MillLane: D\n{name}: W"), "Mill Lane") == 1
      expect parse("{name}: W\nMill Lane: W") fails InvalidLine { mistake: :repeated_team(_), .. }
    }
  }
}

test "a name of only spaces and characters that make no difference is no name" {
  for unseen in unseen_letters().filter(letter => not line_breaks.char_list().has(letter)) {
    for name in ["{unseen}", "{unseen} \u{200b}\t{unseen}"] {
      expect parse("Rovers: W\n{name}: L") fails InvalidLine { line_number: 2, mistake: :no_name }
    }
  }
}

// Returns the code point of each character that can take the mark's place in a team's name.
fn stand_ins_for(mark: Char) -> List<Int> {
  teams = parse("A{mark}B: W")
  var codes = List<Int>()
  for code in 0..=0xffff {
    letter = Char.of(u32(code)) else continue
    if position_of(teams, "A{letter}B") is not none { codes.push(code) }
  }

  codes
}

test "just the listed marks are an apostrophe or a hyphen, and other look-alikes differ" {
  expect stand_ins_for('\'') == [0x27, 0x2bb, 0x2bc, 0x2018, 0x2019]
  expect stand_ins_for('-') == [0x2d, 0x2010, 0x2011, 0x2012, 0x2013, 0x2014, 0x2015, 0x2212]
}

test "a letter whose capital has an apostrophe still matches it" {
  expect position_of(parse("\u{149} Span: W"), unicode.upper("\u{149} Span")) == 0
}

test "a name with no character that's unsafe to print has none to change" {
  for code in 0..=0x10ffff {
    letter = Char.of(u32(code)) else continue
    expect letter.is_unsafe_to_print() or printed_as(letter) == letter
  }
}

// ## A model of names
// It's written from "Which names are one team" in README.md: how each kind of character is printed,
// and how it's compared.
table Piece        | typed: Str | printed: Str | compared: Str {
  small            | "a"        | "a"          | "a"
  capital          | "É"        | "É"          | "é"
  space            | " "        | " "          | " "
  no_break_space   | "\u{a0}"   | "\u{a0}"     | " "
  tab              | "\t"       | " "          | " "
  lf               | "\n"       | " "          | " "
  cr_lf            | "\r\n"     | " "          | " "
  line_separator   | "\u{2028}" | " "          | " "
  escape           | "\u{1b}"   | ""           | ""
  high_control     | "\u{9b}"   | ""           | ""
  direction_mark   | "\u{202e}" | ""           | ""
  zero_width_space | "\u{200b}" | "\u{200b}"   | ""
  curly_apostrophe | "\u{2019}" | "\u{2019}"   | "'"
  en_dash          | "\u{2013}" | "\u{2013}"   | "-"
}

test "a name is printed and compared as its characters say, in any mix" (pieces: List<Piece>) {
  row = "2026-08-01,\"{pieces.map(piece => piece.typed).join("")}\",City,1,0"
  compared = pieces.map(piece => piece.compared).join("").words().list().join(" ")
  if compared.is_empty() {
    expect mistake_in("{headings}{row}") == "line 2: a team has no name"
    return
  }

  name = matches.parse("{headings}{row}")[0].home
  expect name.spelling == unicode.trim(pieces.map(piece => piece.printed).join(""))
  expect name.key == compared
}
