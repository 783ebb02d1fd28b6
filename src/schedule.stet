// Works out a league's results from its list of matches.
import time { Date, epoch_day }
import ./league { Outcome, Team }
import ./matches { Match, Score }
import ./team_name { Name }

pub type Venue = home | away

// The file's matches, and the desk's choice of which to count.
pub data Schedule { matches: List<Match>, until: Date?, venue: Venue? }

pub type Status = counted | unplayed | later

spec fn Schedule.has_status(self, fixture: Match, status: Status) -> Bool {
  is_past_last_day = @until is some(last_day) and epoch_day(last_day) < epoch_day(fixture.date)
  match status {
    :counted => fixture.score is not none and not is_past_last_day
    :unplayed => fixture.score is none
    :later => fixture.score is not none and is_past_last_day
  }
}

pub spec fn Schedule.number(self, status: Status) -> Int {
  @matches.count(fixture => @has_status(fixture, status))
}

// Each match is in just one of the three numbers.
pub proof fn no_match_is_lost(schedule: Schedule) {
  claim schedule.number(:counted) + schedule.number(:unplayed) + schedule.number(:later)
    == schedule.matches.size
}

fn Schedule.status_of(self, fixture: Match) -> Status {
  claim @has_status(fixture, result)

  if fixture.score is none { return :unplayed }
  if @until is some(last_day) and fixture.date > last_day { :later } else { :counted }
}

pub fn Schedule.count(self, status: Status) -> Size {
  claim result == @number(status)

  @matches.count(fixture => @status_of(fixture) == status)
}

// A counted match, from one team's side.
pub data Game { date: Date, outcome: Outcome }

spec fn outcome_of(own: Int, other: Int) -> Outcome {
  if own > other { :win } else if own < other { :loss } else { :draw }
}

// The game, if any, that a match adds to the season of the team with this key.
spec fn Schedule.game_for(self, fixture: Match, key: [u8]) -> Game? {
  if not @has_status(fixture, :counted) { return none }
  score = try fixture.score
  (home, away) = (score.home.value(), score.away.value())
  if fixture.home.key == key and @venue != :away {
    return Game { date: fixture.date, outcome: outcome_of(home, away) }
  }

  if fixture.away.key == key and @venue != :home {
    return Game { date: fixture.date, outcome: outcome_of(away, home) }
  }

  none
}

// Whether these are the team's counted games, each once, by date and then by row.
pub spec fn Schedule.is_season_of(self, games: [Game], key: [u8]) -> Bool {
  opaque

  listed = @matches.filter_map(fixture => @game_for(fixture, key))
  games.sorted((one, other) => epoch_day(one.date) < epoch_day(other.date))
    and keeps_ties(games, listed, (one, other) => epoch_day(one.date) < epoch_day(other.date))
}

// Date and row leave no choice of order.
pub proof fn seasons_agree(schedule: Schedule, key: [u8], games: [Game], others: [Game]) {
  require schedule.is_season_of(games, key), schedule.is_season_of(others, key)
  claim games == others

  listed = schedule.matches.filter_map(fixture => schedule.game_for(fixture, key))
  stable_sorts_agree(
    games,
    others,
    listed,
    (one, other) => epoch_day(one.date) < epoch_day(other.date),
  )
}

fn outcome_at(venue: Venue, score: Score) -> Outcome {
  order = score.home.compare(score.away)
  if order == 0 { return :draw }
  if (order > 0) == (venue == :home) { :win } else { :loss }
}

fn venue_of(fixture: Match, key: Str) -> Venue? {
  if fixture.home.key == key { return :home }
  if fixture.away.key == key { :away } else { none }
}

fn Schedule.game_in(self, fixture: Match, key: Str) -> Game? {
  claim result == @game_for(fixture, key)

  venue = try venue_of(fixture, key)
  if @status_of(fixture) != :counted or (@venue is some(chosen) and chosen != venue) { return none }
  Game { date: fixture.date, outcome: outcome_at(venue, try fixture.score) }
}

// Returns the counted games of the team with this key, by date and then by row.
pub fn Schedule.games_of(self, key: Str) -> List<Game> {
  claim @is_season_of(result, key)

  var games = @matches.filter_map(fixture => @game_in(fixture, key))
  games.sort_by_int(game => game.date.day_number())
  games
}

pub spec fn Schedule.names_team(self, key: [u8]) -> Bool {
  any fixture in @matches { fixture.home.key == key or fixture.away.key == key }
}

// Returns every team that the file names, ordered and spelled as it first names them.
pub fn Schedule.names(self) -> List<Name> {
  claim are_distinct(result)
  claim every name in result { @names_team(name.key) }
  claim every fixture in @matches {
    has_key(result, fixture.home.key) and has_key(result, fixture.away.key)
  }

  var names = List<Name>(), keys = Set<Text>()
  for at, fixture in @matches {
    invariant every name in names { keys.has(name.key) }
    invariant every key in keys { has_key(names, key) }
    invariant every done in @matches[..at] {
      has_key(names, done.home.key) and has_key(names, done.away.key)
    }

    if keys.add(fixture.home.key) { names.push(fixture.home) }
    if keys.add(fixture.away.key) { names.push(fixture.away) }
  }

  names
}

pub spec fn has_key(names: [Name], key: [u8]) -> Bool {
  any name in names { name.key == key }
}

pub spec fn are_distinct(names: [Name]) -> Bool {
  every at, name in names {
    every earlier in names[..at] { earlier.key != name.key }
  }
}

// Whether this is the team of that name, with the results of its counted games.
pub spec fn Schedule.has_team(self, team: Team, name: Name) -> Bool {
  team.name == name and any games: List<Game> {
    @is_season_of(games, name.key) and team.results == games.map(game => game.outcome)
  }
}

spec fn Schedule.has_game(self, key: [u8]) -> Bool {
  any fixture in @matches { @game_for(fixture, key) is not none }
}

// Whether these are just the names that have a counted game, each once.
spec fn Schedule.are_in_league(self, names: [Name]) -> Bool {
  opaque

  are_distinct(names) and (every name in names { @has_game(name.key) }) and every key: Text {
    if @has_game(key) { has_key(names, key) }
  }
}

// Whether there's one team for each of those names, with all of its counted games.
pub spec fn Schedule.has_league(self, teams: [Team]) -> Bool {
  opaque

  any names: List<Name> {
    @are_in_league(names)
      and names.size == teams.size
      and every at, team in teams { @has_team(team, names[at]) }
  }
}

// Returns the league, which is the teams that have a counted game.
pub fn Schedule.teams(self) -> List<Team> {
  claim @has_league(result)

  @names_in_league().map(name => @team_of(name))
}

fn Schedule.names_in_league(self) -> List<Name> {
  claim @are_in_league(result)

  @names().filter(name => @has_counted_game(name.key))
}

fn Schedule.has_counted_game(self, key: Str) -> Bool {
  claim result == @has_game(key)

  @matches.any(fixture => @game_in(fixture, key) is not none)
}

fn Schedule.team_of(self, name: Name) -> Team {
  claim @has_team(result, name)

  Team { name, results: @games_of(name.key).map(game => game.outcome) }
}

// Returns the teams that are in fewer than half as many rows as the most frequent one. They may be
// misspellings.
pub fn Schedule.rare_names(self) -> List<Name> {
  names = @names()
  most = names.map(name => @rows_with(name)).max() else return []
  names.filter(name => 2 * @rows_with(name) < most)
}

fn Schedule.rows_with(self, name: Name) -> Size {
  @matches.count(fixture => venue_of(fixture, name.key) is not none)
}
