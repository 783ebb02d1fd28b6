// A model of "Working from a list of matches" in README.md. It turns the matches into letters as
// the desk would by hand. The report has to be the one for those letters, but for the venue, the
// "When" and "Matches" lines, and the caution on spelling in place of the one on totals.
import server/scenarios { CommandResult, run_command }
import ../helpers { headings }
import ../main { with_tool }
import ./letters_model { Claimed, captioned_by_hand }

type Club = Int where 0 <= it <= 3
type Day = Int where 1 <= it <= 4
type Goals = Int where 0 <= it <= 2
type Ground = home | away

// Club 0, whose claim it is, plays in most matches, so that it often has a feat.
data Listed { day: Day, host: Club, visitor: Club, is_reversed: Bool, goals: (Goals, Goals)? }
type Listing = List<Listed> where 6 <= it.size <= 16

fn Listed.clubs(self) -> [Int; 2] {
  one: Int = if @host == 3 { 1 } else { 0 }
  other: Int = if @visitor == one { 2 } else { @visitor }
  if @is_reversed { [other, one] } else { [one, other] }
}

// Returns the line for the latest stretch that shows the claim, and the longest if it's a run.
fn when_by_hand(games: [(Int, Text)], claimed: Claimed) -> Text {
  letters = games.map(game => game.1).join("")
  var line = ""
  for end in 1..=games.size {
    for start in reverse 0..end {
      stretch = letters[start..end]
      is_shown = match claimed {
        :unbeaten(length) => stretch.size >= length and not stretch.has('l')
        :wins(wins, 0) => stretch.size >= wins and stretch.count("w") == stretch.size
        :wins(wins, slack) => stretch.size == wins + slack and stretch.count("w") >= wins
      }

      if not is_shown { continue }
      since = match games.size - end {
        0 => "still going"
        1 => "ended 1 game ago"
        else => "ended {games.size - end} games ago"
      }

      line = "When: 2026-08-0{games[start].0} to 2026-08-0{games[end - 1].0}, {since}"
    }
  }

  line
}

// A file of matches, and the desk's choice of which to count.
data Sheet { listing: Listing, until: Day?, ground: Ground? }

fn Sheet.csv(self) -> Text {
  var text = "game,{headings}"
  for at, listed in @listing {
    [home, away] = listed.clubs()
    score = listed.goals.map(goals => "{goals.0},{goals.1}") else ","
    text.add("{at},2026-08-0{listed.day},Club {home},Club {away},{score}\n")
  }

  text
}

fn Sheet.options(self) -> Text {
  "--matches"
    + (@until.map(day => " --until 2026-08-0{day}") else "")
    + (@ground.map(each => " --venue {each.name}") else "")
}

// Each club as often as a row names it, in the file's order.
fn Sheet.named(self) -> List<Int> { @listing.flat_map(listed => listed.clubs()) }

// Returns the day and the letter of each of a club's counted games.
fn Sheet.games_of(self, club: Int) -> List<(Int, Text)> {
  var games = List<(Int, Text)>()
  for day in 1..=(@until else 4) {
    for listed in @listing.filter(each => each.day == day) {
      (home_goals, away_goals) = listed.goals else continue
      [home, away] = listed.clubs()
      lead = (home_goals - away_goals).sign()
      if home == club and @ground != :away { games.push((day, ["l", "d", "w"][1 + lead])) }
      if away == club and @ground != :home { games.push((day, ["l", "d", "w"][1 - lead])) }
    }
  }

  games
}

fn Sheet.as_letters(self) -> Text {
  var letters = ""
  for club in Set.of(@named()) {
    games = @games_of(club)
    if games.size > 0 {
      letters.add("Club {club}: {games.map(game => game.1).join("")}\n")
    }
  }

  letters
}

fn Sheet.matches_line(self) -> Text {
  unplayed = @listing.count(listed => listed.goals is none)
  later = @listing.count(listed => listed.goals is not none and listed.day > (@until else 4))
  "Matches: {@listing.size - unplayed - later} counted, {unplayed} unplayed, {later} later"
}

fn Sheet.spelling_caution(self) -> Text {
  named = @named()
  clubs = Set.of(named).keys()
  rows = clubs.map(club => named.count(each => each == club))
  rare = clubs
    .filter(club => rows.any(most => 2 * named.count(each => each == club) < most))
    .map(club => "Club {club}")
  if rare.is_empty() { return "" }
  "Caution: few matches for {rare.join(", ")}. Check the spelling.\n"
}

// What the report from matches has to be, given the one from the same games as letters.
fn Sheet.report(self, from_letters: Str, when: Str) -> Text {
  place = match @ground {
    none => ""
    some(:home) => " at home"
    some(:away) => " away from home"
  }

  var lines = from_letters.replace(" for Club 0", "{place} for Club 0")
    .lines()
    .filter(line => not line.starts_with("Caution: the teams'"))
    .map(line => "{line}\n")
  lines[1] = "{lines[1].trim()}{place}\n{when}\n{@matches_line()}\n"
  thresholds = lines.find_where(line => line.starts_with("Thresholds")) else panic("it has them")
  lines.insert(thresholds + 1, @spelling_caution())
  lines.join("")
}

// Makes one claim for Club 0: for a report, for a caption and with --current.
fn Sheet.expect_answers(self, claimed: Claimed, claim_options: Str) {
  on_letters = "- 'Club 0' {claim_options}"
  on_matches = "{on_letters} {@options()}"
  ran = run_command(on_matches, input: @csv())
  when = when_by_hand(@games_of(0), claimed)
  if when.is_empty() {
    expect ran.stdout == "" and ran.exit_code == if @named().has(0) { 1 } else { 2 }
    return
  }

  from_letters = run_command(on_letters, input: @as_letters()).stdout
  expect ran == CommandResult { stdout: @report(from_letters, when) }
  expect run_command("{on_matches} --caption 200", input: @csv()) == captioned_by_hand(ran.stdout)

  current = run_command("{on_matches} --current", input: @csv())
  if when.ends_with("still going") {
    expect current == ran
  } else {
    expect current.exit_code == 1 and current.stdout == ""
  }
}

test "matches give the report that the same games do as letters" (
  listing: Listing,
  until: Day?,
  ground: Ground?,
) with scenarios {
  sheet = Sheet { listing, until, ground }
  with_tool(() => {
    sheet.expect_answers(:wins(1, 0), "--wins 1")
    sheet.expect_answers(:wins(2, 0), "--wins 2 --within 2")
    sheet.expect_answers(:wins(1, 2), "--wins 1 --within 3")
    sheet.expect_answers(:unbeaten(2), "--unbeaten 2")
  })
}
