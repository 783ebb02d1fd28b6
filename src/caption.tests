const harbour = "8 wins in a row for Harbour Town"

test "a caption is whole, or stops at the wording, or at a word of its opening" {
  (width, expected) = each(
    (99, "{harbour} looks unusual: about 1 in 20 league-wide, if teams are independent"),
    (49, "{harbour} looks unusual..."),
    (48, "{harbour}..."),
  )
  expect fit(harbour, "looks unusual", "about 1 in 20", width) == expected
}

test "the figure is never shown without the assumption, even where it would fit" {
  expect fit(harbour, "looks unusual", "about 1 in 20", each(49..99))
    == "{harbour} looks unusual..."
}

test "the wording is kept or lost as one word" {
  expect fit(harbour, "could well be chance", "100%", each(40..56)) == "{harbour}..."
}

test "a name is cut only at a plain space, and the dots replace one colon or comma" {
  (name, kept) = each(
    ("Abcdefghijklmnopq Town", "Abcdefghijklmnopq"),
    ("Abcdefghijklmnopq, Town", "Abcdefghijklmnopq"),
    ("Abcdefghijklmnopq: Town", "Abcdefghijklmnopq"),
    ("Abcdefghijklmnopq,", "Abcdefghijklmnopq"),
    ("Äöüdefghijklmnop🏆 Town", "Äöüdefghijklmnop🏆"),
    ("A Abcdefghijklmnop Town", "A"),
    ("A Abcdefghijklmno,, Town", "A"),
    ("A  B   Abcdefghijklmnop", "A  B"),
    ("A B\u{a0}Abcdefghijklmnop", "A"),
    ("A,B:, Abcdefghijklmnop", "A,B:"),
    ("St. Abcdefghijklmnop", "St."),
  )
  expect fit("8 wins in a row for {name}", "looks unusual", "about 1 in 20", 40)
    == "8 wins in a row for {kept}..."
}

expect fit("8 wins in a row for {"A".repeat(99)}", "looks unusual", "about 1 in 20", 40)
  == "8 wins in a row for..."

// ## A model of the caption
// It's written from "How a caption is shortened" in README.md, and drops a word at a time from the
// whole caption. It also drops a figure that has lost its assumption, by rule 4 of NOTES.md.
type Letter = Int where 0 <= it <= 7
type Name = List<Letter> where it.size <= 40

fn fitted_by_hand(opening: Str, wording: Str, figure: Str, width: Int) -> Text {
  var words = opening.split(' ').map(word => "{word}")
  words.extend(["{wording}:", "{figure}", "league-wide,", "if", "teams", "are", "independent"])

  var line = words.join(" ")
  while line.char_list().size > width
      or (line.contains(figure) and not line.contains("independent")) {
    _ = words.pop()
    while words.last() == "" { _ = words.pop() }

    line = words.join(" ")
    if line.ends_with(":") or line.ends_with(",") { _ = line.pop() }
    line.add("...")
  }

  line
}

test "a caption agrees with dropping a word at a time, at every width" (name: Name) {
  letters = ["a", "ö", "🏆", " ", " ", ",", ":", "\u{a0}"]
  opening = "10 wins in 12 games at home for {name.map(at => letters[at]).join("")}"
  for width in 40..160 {
    expect fit(opening, "could well be chance", "about 24%", width)
      == fitted_by_hand(opening, "could well be chance", "about 24%", width)
  }
}
