import csv
import ./helpers { headings, stray_quote }
import ./matches { first_match, mistake_in, parse }

test "values that share a hidden row's commas are judged together" {
  values =
    csv.rows("2026-08-08,Rovers,City,1,0,\",\",\"\n2026-08-15,Rovers,City,0,1,\",\",\"", ',')[0]
  expect values[5..] == [",", "\n2026-08-15,Rovers,City,0,1,", ","]
  expect may_hide_row(values, 8)
  expect not values.any(value => may_hide_row([value], 8))
}

test is_between_dittos {
  ","            => true
  " ,a,b\n\t"    => true
  "\r\na,b,"     => true
  ",a,b\r\n"     => true
  ",a,b\r"       => false
  "a,b\n"        => false
  "\u{2028}a,b," => false
}

// The headings and three matches, with a note in each of the columns before and after.
fn sheet(before: Size, after: Size) -> List<List<Text>> {
  lines = headings.lines() + ["2026-08-01,A,B,1,0", "2026-08-08,B,A,1,0", "2026-08-15,A,B,,"]
  lines.map(
    line => "{"note,".repeat(before)}{line}{",note".repeat(after)}".split(',').map(cell => "{cell}")
  )
}

test "ditto marks in any rows of any column are told by the first of those rows" {
  (ditto, ending) = (each("\"", " \"\t"), each("\n", "\r\n", "\n\n"))
  plain = sheet(each(0, 1), each(0, 2))
  for column in 0..plain[0].size {
    for marked in 0..16 {
      dittoed = [0, 1, 2, 3].filter(row => ((marked >> row) & 1) == 1)
      if dittoed.size < 2 { continue }

      var rows = copy plain
      for row in dittoed { rows[row][column] = ditto }
      expect mistake_in(rows.map(cells => cells.join(",")).join(ending))
        == "line {1 + dittoed[0] * ending.count("\n")}: {stray_quote}"
    }
  }
}

test "ditto marks in three columns side by side don't swallow a match" {
  listed = """
    date,home_team,away_team,home_score,away_score,ground,referee,cup
    2026-08-01,Rovers,City,1,0,Park,Ames,League
    2026-08-08,Rovers,City,1,0,",","
    2026-08-15,Rovers,City,0,1,",","
    2026-08-22,Rovers,City,1,0,Park,Ames,League
    """
  expect mistake_in(listed) == "line 3: {stray_quote}"
}

test "however ditto marks are spread over the notes, no match vanishes" {
  (ditto, ending) = each(("\"", "\n"), (" \" ", "\r\n"))
  (before, after) = each((0, 4), (4, 0), (1, 3))
  plain = sheet(before, after)
  notes = List.filled_by(4, at => if at < before { at } else { at + 5 })
  for marked in 0..(1 << 12) {
    var rows = copy plain
    for at in 0..12 {
      if ((marked >> at) & 1) == 1 { rows[1 + at / 4][notes[at % 4]] = ditto }
    }

    matches = parse(rows.map(cells => cells.join(",")).join(ending)) catch _ { continue }
    expect matches.size == 3
  }
}

test "the commas and line breaks of ordinary notes aren't added together" {
  note = each("a, b, c, d, e\nf", "\na, b, c, d, e", "a, b, c, d, e,\n", ",,,,,,,")
  expect parse("a,b,{headings}\"{note}\",\"{note}\",{first_match}").size == 1
}

test "a value in any row is a mistake just if it has a line break and a row's commas" {
  gap = each(" ", "\t", "\n", "\r\n", "\r", "\u{b}", "\u{c}", "\u{85}", "\u{2028}", "\u{2029}")
  (notes, row) = (each(1, 3), each(0..4))
  for commas in 0..10 {
    var rows = sheet(0, notes)
    rows[row][5] = "\"rain{gap}and{", sun".repeat(commas)}\""
    is_stray = gap != " " and gap != "\t" and commas >= 4 + notes
    expect mistake_in(rows.map(cells => cells.join(",")).join("\n"))
      == if is_stray { "line {row + 1}: {stray_quote}" } else { "none" }
  }
}
