// Works out a league's results from its list of matches.
import time { Date }
import ./league { Outcome, Team }
import ./matches { Match, Name, Score }

pub type Venue = home | away

// The file's matches, and the desk's choice of which to count.
pub data Schedule { matches: List<Match>, until: Date?, venue: Venue? }

pub type Status = counted | unplayed | later

fn Schedule.status_of(self, fixture: Match) -> Status {
  if fixture.score is none { return :unplayed }
  if @until is some(last_day) and fixture.date > last_day { :later } else { :counted }
}

pub fn Schedule.count(self, status: Status) -> Size {
  @matches.count(fixture => @status_of(fixture) == status)
}

// A counted match, from one team's side.
pub data Game { date: Date, outcome: Outcome }

fn outcome_at(venue: Venue, score: Score) -> Outcome {
  order = score.home.compare(score.away)
  if order == 0 { return :draw }
  if (order > 0) == (venue == :home) { :win } else { :loss }
}

fn venue_of(fixture: Match, key: Str) -> Venue? {
  if fixture.home.key == key { return :home }
  if fixture.away.key == key { :away } else { none }
}

fn Schedule.game_in(self, fixture: Match, key: Str) -> Game? {
  venue = try venue_of(fixture, key)
  if @status_of(fixture) != :counted or (@venue is some(chosen) and chosen != venue) { return none }
  Game { date: fixture.date, outcome: outcome_at(venue, try fixture.score) }
}

// Returns the counted games of the team with this key, by date and then by row.
pub fn Schedule.games_of(self, key: Str) -> List<Game> {
  var games = @matches.filter_map(fixture => @game_in(fixture, key))
  games.sort_by_int(game => game.date.day_number())
  games
}

// Returns every team that the file names, ordered and spelled as it first names them.
pub fn Schedule.names(self) -> List<Name> {
  var names = List<Name>(), keys = Set<Text>()
  for name in @matches.flat_map(fixture => [fixture.home, fixture.away]) {
    if keys.add(name.key) { names.push(name) }
  }

  names
}

// Returns the league, which is the teams that have a counted game.
pub fn Schedule.teams(self) -> List<Team> {
  @names().map(name => @team_of(name)).filter(team => not team.results.is_empty())
}

fn Schedule.team_of(self, name: Name) -> Team {
  Team { name: name.spelling, results: @games_of(name.key).map(game => game.outcome) }
}

// Returns the teams that are in fewer than half as many rows as the most frequent one. They may be
// misspellings.
pub fn Schedule.rare_names(self) -> List<Name> {
  names = @names()
  most = names.map(name => @rows_with(name)).max() else return []
  names.filter(name => 2 * @rows_with(name) < most)
}

fn Schedule.rows_with(self, name: Name) -> Size {
  @matches.count(fixture => venue_of(fixture, name.key) is not none)
}
