// A model of "Working from a list of matches" in README.md. It turns the matches into letters as
// the desk would by hand. The report has to be the one for those letters, but for the venue, the
// "When" and "Matches" lines, and the caution on spelling in place of the one on totals.
import server/scenarios { CommandResult, run_command }
import ../helpers { headings }
import ../main { with_tool }
import ./letters_model { Claimed, captioned_by_hand }

type Club = Int where 0 <= it <= 3
type Day = Int where 1 <= it <= 4
type Goals = Int where 0 <= it <= 2
type Ground = home | away

// Club 0, whose claim it is, plays in most matches, so that it often has a feat.
data Listed { day: Day, host: Club, visitor: Club, is_reversed: Bool, goals: (Goals, Goals)? }
type Listing = List<Listed> where 6 <= it.size <= 16

fn Listed.clubs(self) -> [Int; 2] {
  one: Int = if @host == 3 { 1 } else { 0 }
  other: Int = if @visitor == one { 2 } else { @visitor }
  if @is_reversed { [other, one] } else { [one, other] }
}

// Returns the day and the letter of each of a club's counted games.
fn games_by_hand(listing: [Listed], club: Int, until: Day?, ground: Ground?) -> List<(Int, Text)> {
  var games = List<(Int, Text)>()
  for day in 1..=(until else 4) {
    for listed in listing.filter(each => each.day == day) {
      (home_goals, away_goals) = listed.goals else continue
      [home, away] = listed.clubs()
      lead = (home_goals - away_goals).sign()
      if home == club and ground != :away { games.push((day, ["l", "d", "w"][1 + lead])) }
      if away == club and ground != :home { games.push((day, ["l", "d", "w"][1 - lead])) }
    }
  }

  games
}

// Returns the line for the latest stretch that shows the claim, and the longest if it's a run.
fn when_by_hand(games: [(Int, Text)], claimed: Claimed) -> Text {
  letters = games.map(game => game.1).join("")
  var line = ""
  for end in 1..=games.size {
    for start in reverse 0..end {
      stretch = letters[start..end]
      is_shown = match claimed {
        :unbeaten(length) => stretch.size >= length and not stretch.has('l')
        :wins(wins, 0) => stretch.size >= wins and stretch.count("w") == stretch.size
        :wins(wins, slack) => stretch.size == wins + slack and stretch.count("w") >= wins
      }

      if not is_shown { continue }
      since = match games.size - end {
        0 => "still going"
        1 => "ended 1 game ago"
        else => "ended {games.size - end} games ago"
      }

      line = "When: 2026-08-0{games[start].0} to 2026-08-0{games[end - 1].0}, {since}"
    }
  }

  line
}

fn csv_of(listing: [Listed]) -> Text {
  var text = "game,{headings}"
  for at, listed in listing {
    [home, away] = listed.clubs()
    score = listed.goals.map(goals => "{goals.0},{goals.1}") else ","
    text.add("{at},2026-08-0{listed.day},Club {home},Club {away},{score}\n")
  }

  text
}

test "matches give the report that the same games do as letters" (
  listing: Listing,
  until: Day?,
  ground: Ground?,
) with scenarios {
  named = listing.flat_map(listed => listed.clubs())
  clubs = Set.of(named).keys()
  var letters = ""
  for club in clubs {
    games = games_by_hand(listing, club, until, ground)
    if games.size > 0 {
      letters.add("Club {club}: {games.map(game => game.1).join("")}\n")
    }
  }

  unplayed = listing.count(listed => listed.goals is none)
  later = listing.count(listed => listed.goals is not none and listed.day > (until else 4))
  numbers = "{listing.size - unplayed - later} counted, {unplayed} unplayed, {later} later"
  rows = clubs.map(club => named.count(each => each == club))
  rare = clubs
    .filter(club => rows.any(most => 2 * named.count(each => each == club) < most))
    .map(club => "Club {club}")

  own = games_by_hand(listing, 0, until, ground)
  choice = (until.map(day => " --until 2026-08-0{day}") else "")
    + (ground.map(each => " --venue {each.name}") else "")
  place = if ground is none { "" } else if ground == :home { " at home" } else { " away from home" }
  with_tool(() => {
    for (claimed, options) in [
      (Claimed.wins(1, 0), "--wins 1"),
      (Claimed.wins(2, 0), "--wins 2 --within 2"),
      (Claimed.wins(1, 2), "--wins 1 --within 3"),
      (Claimed.unbeaten(2), "--unbeaten 2"),
    ] {
      command = "- 'Club 0' {options}"
      ran = run_command("{command} --matches{choice}", input: csv_of(listing))
      when = when_by_hand(own, claimed)
      if when.is_empty() {
        expect ran.stdout == "" and ran.exit_code == if named.has(0) { 1 } else { 2 }
        continue
      }

      by_hand =
        run_command(command, input: letters).stdout.replace(" for Club 0", "{place} for Club 0")
      var expected = by_hand.lines()
        .filter(line => not line.starts_with("Caution: the teams'"))
        .map(line => "{line}\n")
      expected[1] = "{expected[1].trim()}{place}\n{when}\nMatches: {numbers}\n"
      if rare.size > 0 {
        expected.insert(
          1
            + (expected.find_where(line => line.starts_with("Thresholds"))
              else panic("it has them")),
          "Caution: few matches for {rare.join(", ")}. Check the spelling.\n",
        )
      }

      expect ran == CommandResult { stdout: expected.join("") }
      expect run_command("{command} --matches{choice} --caption 200", input: csv_of(listing))
        == captioned_by_hand(ran.stdout)

      current = run_command("{command} --matches{choice} --current", input: csv_of(listing))
      if when.ends_with("still going") {
        expect current == ran
      } else {
        expect current.exit_code == 1 and current.stdout == ""
      }
    }
  })
}
