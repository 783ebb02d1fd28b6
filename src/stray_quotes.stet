// Notices a match that stray quotes have hidden. People type " for "ditto", but CSV reads all that
// lies between two such marks as one quoted value, even the rest of a row.
import ./characters { is_one_line }

// Whether a row's values look as if they have swallowed another row.
//
// With ditto marks in one column, one value gets all of the hidden row's commas. With marks in
// several columns, those can be shared out. These two rows of eight columns are read as one:
//
//     2026-08-08,Rovers,City,1,0,",","
//     2026-08-15,Rovers,City,0,1,",","
//
// Its last three values are `,` and `⏎2026-08-15,Rovers,City,0,1,` and `,`. None has enough commas
// by itself, so the values that lie between ditto marks are also judged together.
pub fn may_hide_row(values: [Text], columns: Size) -> Bool {
  between_dittos = values.filter(value => is_between_dittos(value)).join("")
  could_be_row(between_dittos, columns) or values.any(value => could_be_row(value, columns))
}

// A ditto mark is alone in its column, so it has a comma or a row's end on each side. A row ends
// with LF or CR LF, so what follows one mark can start with CR, but what comes before the next
// never ends with it.
fn is_between_dittos(value: Str) -> Bool {
  inside = value.trim_chars(ascii_set(" \t")).bytes
  inside.first() is some(',' | '\r' | '\n') and inside.last() is some(',' | '\n')
}

fn could_be_row(text: Str, columns: Size) -> Bool {
  text.count(",") >= columns - 1 and not is_one_line(text)
}
