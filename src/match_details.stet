// The two lines that a report gains from a list of matches: "When" and "Matches".
import time { date_text }
import ./assessment { Supported }
import ./feat { Feat, Stretch, has_feat, is_current, is_latest }
import ./league { Team }
import ./phrases { ended }
import ./schedule { Game, Schedule, seasons_agree }

pub fn text(schedule: Schedule, subject: Supported) -> Text {
  proved require schedule.has_league(subject.teams)
  claim are_details(result, schedule, subject.team(), subject.feat)

  team = subject.team()
  key = team.name.key
  games = schedule.games_of(key)
  prove every others: List<Game> {
    if schedule.is_season_of(others, key) { games == others }
  } by {
    seasons_agree(schedule, key, games, others)
  }

  when_line(games, subject.feat) + matches_line(schedule)
}

// Whether these lines say when the team did it, and then how many matches have each status.
pub spec fn are_details(lines: [u8], schedule: Schedule, team: Team, feat: Feat) -> Bool {
  opaque

  any games: List<Game> {
    any when: Text {
      schedule.is_season_of(games, team.name.key)
        and is_when_line(when, games, feat)
        and lines == when.bytes + matches_in_words(schedule)
    }
  }
}

fn when_line(games: [Game], feat: Feat) -> Text {
  proved require games.size >= feat.window and has_feat(feat, games.map(game => game.outcome))
  claim is_when_line(result, games, feat)

  stretch = feat.latest_in(games.map(game => game.outcome))
  since = if stretch.end == games.size { "still going" } else { ended(games.size - stretch.end) }
  "When: {games[stretch.start].date} to {games[stretch.end - 1].date}, {since}\n"
}

// Whether this line gives the days of some games that support the claim by themselves, and are the
// latest that do. It says "still going" just when the claim is current.
spec fn is_when_line(line: [u8], games: [Game], feat: Feat) -> Bool {
  opaque

  results = games.map(game => game.outcome)
  any stretch: Stretch {
    games_ago = games.size - stretch.end
    since = if is_current(feat, results) {
      "still going".bytes
    } else {
      "ended ".bytes
        + decimal_with_commas(games_ago)
        + if games_ago == 1 { " game ago".bytes } else { " games ago".bytes }
    }

    is_latest(feat, results, stretch)
      and stretch.end - stretch.start >= feat.window
      and has_feat(feat, results[stretch.start..stretch.end])
      and line
        == "When: ".bytes
          + date_text(games[stretch.start].date)
          + " to ".bytes
          + date_text(games[stretch.end - 1].date)
          + ", ".bytes
          + since
          + "\n".bytes
  }
}

fn matches_line(schedule: Schedule) -> Text {
  claim result == matches_in_words(schedule)

  "Matches: {schedule.count(:counted).with_commas()} counted, "
    + "{schedule.count(:unplayed).with_commas()} unplayed, "
    + "{schedule.count(:later).with_commas()} later\n"
}

spec fn matches_in_words(schedule: Schedule) -> [u8] {
  "Matches: ".bytes
    + decimal_with_commas(schedule.number(:counted))
    + " counted, ".bytes
    + decimal_with_commas(schedule.number(:unplayed))
    + " unplayed, ".bytes
    + decimal_with_commas(schedule.number(:later))
    + " later\n".bytes
}
