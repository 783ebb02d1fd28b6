import ./helpers { headings }

fn schedule_of(rows: Str, until: Str = "", venue: Venue? = none) -> Schedule {
  Schedule { matches: matches.parse("{headings}{rows}"), until: Date.parse(until), venue }
}

const autumn = """
  2026-10-03,Town,city,,
  2026-09-05,Rovers,City,10,9
  2026-08-01,City,ROVERS,1,1
  2026-09-05,City,Rovers,1,0
  2026-09-06,Athletic,Rovers,0,2
  """

test "games go by date and then by row, and teams as the file first names them" {
  expect schedule_of(autumn).teams() == league.parse("city: DLW\nRovers: DWLW\nAthletic: L")
}

test "the last day is counted, and a team that only plays later isn't in the league" {
  schedule = schedule_of(autumn, until: "2026-09-05")
  expect schedule.teams() == league.parse("city: DLW\nRovers: DWL")
  expect Status.all.map(status => Int(schedule.count(status))) == [3, 1, 1]
  expect schedule_of(autumn, until: "2026-07-31").teams().is_empty()
}

test "a venue picks every team's games, and leaves the numbers of matches alone" {
  (venue, letters) =
    each((Venue.home, "city: DW\nRovers: W\nAthletic: L"), (Venue.away, "city: L\nRovers: DLW"))
  schedule = schedule_of(autumn, venue: venue)
  expect schedule.teams() == league.parse(letters)
  expect Status.all.map(status => Int(schedule.count(status))) == [4, 1, 0]
}

test "many games on one day keep the order of their rows" {
  rows = List.filled_by(90, at => "2026-08-0{2 - at % 2},Rovers,City,{at},{[99, at, 0][at % 3]}\n")
  expect schedule_of(rows.join("")).teams()[0].results
    == helpers.season("DLW".repeat(15) + "LWD".repeat(15))
}

test "a name is rare in fewer than half as many rows as the commonest, counted or not" {
  schedule = schedule_of(autumn, until: each("", "2026-08-01"), venue: each(none, Venue.home))
  expect schedule.rare_names().map(name => name.spelling).join(" ") == "Town Athletic"

  exactly_half = schedule_of("{autumn}\n2026-10-10,Athletic,Town,,")
  expect exactly_half.rare_names().is_empty()

  under_half = schedule_of("{autumn}\n2026-10-10,Athletic,Rovers,,")
  expect under_half.rare_names().map(name => name.spelling).join(" ") == "Town Athletic"
}
