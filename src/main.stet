// streak FILE TEAM (--wins N [--within GAMES] | --unbeaten N) [--current]
//   [--matches [--until DATE] [--venue home|away]] [--caption WIDTH]
import big { Nat }
import cli
import io
import system
import time { Date }
import ./assessment { Assessment, Supported }
import ./caption { Width }
import ./cautions
import ./characters { has_no_controls }
import ./desk { Threshold, Thresholds }
import ./feat { Feat, Games, is_current }
import ./league { Team }
import ./matches
import ./phrases { claim_in_words }
import ./rearrangements
import ./refusals
import ./report
import ./schedule { Schedule, Venue }
import ./team_name { Name }

// Gives the exact chance of a streak or a hot spell, in a team's season and anywhere in its league.
// FILE has a line such as "Rovers: WWDLW" for each team. Use - for standard input.
data Options {
  file: cli.FileOrDash,
  team: Text,
  wins: Games?,      // claim N wins in a row
  within: Games?,    // with --wins, claim them within this many games instead
  unbeaten: Games?,  // claim N games in a row without a loss
  current: Bool,     // refuse the claim unless the team's latest games support it
  // read FILE as CSV, with the columns date, home_team, away_team, home_score and away_score
  matches: Bool,
  until: Date?,     // with --matches, count only those on or before this day, as YYYY-MM-DD
  venue: Venue?,    // with --matches, count only every team's home games, or its away games
  caption: Width?,  // print one line of at most this many characters, in place of the report
  // say "remarkable" below this league-wide chance
  remarkable: Threshold = Threshold.whole_percent(1),
  // say "unusual" below this league-wide chance
  unusual: Threshold = Threshold.whole_percent(10),
  // stop at once if a long window would need more memory than this
  memory: Gigabytes = 4,
}
  where matches or until is none, "--until needs --matches",
    matches or venue is none, "--venue needs --matches"

type Gigabytes = Int where 1 <= it, "has to be 1 or more"

Options is cli.Cli {
  file as "FILE",
  team as "TEAM",
  wins as "--wins N",
  within as "--within GAMES",
  unbeaten as "--unbeaten N",
  until as "--until DATE",
  venue as "--venue VENUE",
  caption as "--caption WIDTH",
  remarkable as "--remarkable CHANCE",
  unusual as "--unusual CHANCE",
  memory as "--memory GB"
}

table Trouble  | exit_code: u8 {
  refused      | 1
  bad_input    | 2
  output_lost  | 3
  needs_memory | 4
}

type Stop { trouble: Trouble, message: Text }

fn bad_input(message: Str) -> Stop { Stop { trouble: :bad_input, message } }

// Whether this is the claim that the command line makes, and it makes no other.
spec fn Options.make_claim(self, feat: Feat) -> Bool {
  match feat.kind {
    :winning =>
      @wins == feat.needed and feat.window == (@within else feat.needed) and @unbeaten is none
    :unbeaten => @unbeaten == feat.needed and @wins is none and @within is none
  }
}

fn Options.claimed_feat(self) -> Feat {
  claim if succeeds { @make_claim(result) }
  claim if fails {
    every feat: Feat { not @make_claim(feat) }
  }

  match (@wins, @within, @unbeaten) {
    (some(wins), none, none) => Feat.run(:winning, wins)
    (none, none, some(games)) => Feat.run(:unbeaten, games)
    (some(wins), some(games), none) => {
      if wins > games {
        fail bad_input("{wins} wins don't fit within {games.with_noun("game", "games")}")
      }

      Feat { kind: :winning, needed: wins, window: games }
    }
    else => fail bad_input("make one claim: --wins N, --wins N --within GAMES, or --unbeaten N")
  }
}

fn Options.thresholds(self) -> Thresholds {
  claim succeeds == @remarkable.chance.is_at_most(@unusual.chance)
  claim if succeeds {
    result.remarkable == @remarkable and result.unusual == @unusual
  }

  if @unusual.chance.is_below(@remarkable.chance) {
    fail bad_input("--remarkable ({@remarkable}) can't be above --unusual ({@unusual})")
  }

  Thresholds { remarkable: @remarkable, unusual: @unusual }
}

// A league's teams, and the matches that they came from unless they were entered as letters.
data Results { teams: List<Team>, schedule: Schedule? }

fn Results.venue(self) -> Venue? { @schedule?.venue }

// Matches still name their teams if none is counted, though the league is then empty.
fn Results.name_no_team(self) -> Bool {
  if @schedule is some(schedule) { schedule.matches.is_empty() } else { @teams.is_empty() }
}

// Whether this is the league that the file holds, when it's read and counted as the options say.
spec fn are_results_in_file(results: Results, options: Options, contents: [u8]) -> Bool {
  opaque

  text = contents.utf8() else return false
  match results.schedule {
    none => not options.matches and league.are_teams_in(results.teams, text)
    some(schedule) => options.matches
      and matches.are_matches_in(schedule.matches, text)
      and schedule.until == options.until
      and schedule.venue == options.venue
      and schedule.has_league(results.teams)
  }
}

spec fn is_unusable(contents: [u8], options: Options) -> Bool {
  text = contents.utf8() else return true
  not options.matches and (league.has_mistake(text) or league.entries(text.lines()).size == 0)
}

fn read_league(options: Options) -> Results {
  claim before io.reader_or_stdin(path) { path == options.file.path() }
  claim if succeeds {
    any io.Reader.read_all(_, _) returned contents {
      are_results_in_file(result, options, contents)
    }
  }

  // No team is nameless, whichever way the results were entered.
  claim if succeeds {
    every team in result.teams { team.name.key.size > 0 }
  }

  claim if fails {
    (io.reader_or_stdin failed _)
      or (io.Reader.read_all failed _)
      or (any io.Reader.read_all(_, _) returned contents { is_unusable(contents, options) })
      or (options.matches and (matches.parse failed _))
      or (options.matches and any matches.parse(_) returned listed { listed.is_empty() })
  }

  bytes = io.reader_or_stdin(options.file.path()).read_all() catch e { fail bad_input("{e}") }
  text = bytes.utf8() else fail bad_input("the results aren't UTF-8 text")
  results = if options.matches { from_matches(text, options) } else { from_letters(text) }
  if results.name_no_team() { fail bad_input("the results have no teams") }
  results
}

fn from_letters(text: Str) -> Results {
  teams = league.parse(text) catch e { fail bad_input(e.message()) }
  Results { teams, schedule: none }
}

fn from_matches(text: Str, options: Options) -> Results {
  listed = matches.parse(text) catch e { fail bad_input(e.message()) }
  schedule = Schedule { matches: listed, until: options.until, venue: options.venue }
  Results { teams: schedule.teams(), schedule }
}

// Finds the team that was asked about, and refuses the claim unless its results support it.
fn check_claim(claimed: Feat, options: Options, results: Results) -> Supported {
  claim if succeeds {
    result.feat == claimed and is_as_asked(result, options, results)
  }

  asked = Name(options.team)
  claimant = league.find(results.teams, asked) else fail missing_team(results, asked, claimed)
  assessment.check(results.teams, claimant, claimed, options.current) catch reason {
    name = results.teams[claimant].name
    fail Stop { trouble: :refused, message: refusals.text(reason, name, claimed, results.venue()) }
  }
}

// Whether this is about the desk's team, among all the teams in the file, and is current if it has
// to be.
spec fn is_as_asked(subject: Supported, options: Options, results: Results) -> Bool {
  opaque

  subject.teams == results.teams
    and subject.team().name.key == Name(options.team).key
    and (not options.current or is_current(subject.feat, subject.team().results))
}

// Says why a team isn't in the league: the file doesn't name it, or none of its games is counted.
fn missing_team(results: Results, asked: Name, claimed: Feat) -> Stop {
  claim (result.trouble == :refused)
    == (results.schedule is some(schedule) and schedule.names_team(asked.key))

  schedule = results.schedule else return unknown_team(asked, results.teams.map(team => team.name))
  names = schedule.names()
  name = names.first_where(each => each.key == asked.key) else return unknown_team(asked, names)
  Stop { trouble: :refused, message: refusals.without_games(name, claimed, results.venue()) }
}

fn unknown_team(asked: Name, names: [Name]) -> Stop {
  listed = names.map(name => name.spelling).join(", ")
  bad_input("no team is called {asked.spelling}. The teams are {listed}")
}

// A long window can need more memory than any machine has. With a minute to check, the desk is
// better off hearing that now than watching the machine grind to a halt.
fn check_memory(claimed: Feat, teams: [Team], allowed: Gigabytes, venue: Venue?) {
  bytes = rearrangements.bytes_needed(claimed, teams.map(team => team.totals()))
  needed = bytes.add(Nat.from_u64((1 << 30) - 1)).shr(30)
  if needed.compare(Nat.from_u64(u64(allowed))) <= 0 { return }

  fail Stop {
    trouble: :needs_memory,
    message: "the results show {claim_in_words(claimed, venue)}, but the exact odds need about "
      + "{needed.decimal().with_commas()} GB of memory. Claim a shorter window, or allow that with --memory",
  }
}

// Whether this assesses what the desk asked about: its claim, for its team, among all the teams in
// the file, by its thresholds. An Assessment's own claims say that it's supported and exact.
spec fn answers(assessed: Assessment, options: Options, results: Results) -> Bool {
  is_as_asked(assessed.subject, options, results)
    and options.make_claim(assessed.subject.feat)
    and assessed.thresholds.remarkable == options.remarkable
    and assessed.thresholds.unusual == options.unusual
}

// Whether this is the report, or with --caption, a line that fits.
spec fn is_output(
  printed: [u8],
  assessed: Assessment,
  options: Options,
  source: Schedule?,
) -> Bool {
  opaque

  width = options.caption else return report.is_report_from(printed, assessed, source)
  any line: Text {
    printed == line.bytes + "\n".bytes
      and caption.is_caption_on(line, assessed, source, width)
      and line.char_count() <= width
      and has_no_controls(line)
  }
}

data Output { stdout: Text, stderr: Text }

// A report has its cautions in it. A caption has no room for them, so they go to standard error.
fn present(assessed: Assessment, options: Options, source: Schedule?) -> Output {
  proved require if source is some(schedule) { schedule.has_league(assessed.subject.teams) }
  claim is_output(result.stdout, assessed, options, source)

  width = options.caption else return Output { stdout: report.text(assessed, source), stderr: "" }
  Output {
    stdout: "{caption.text(assessed, source, width)}\n",
    stderr: cautions.text(assessed, source),
  }
}

fn print(output: Output) {
  if not output.stderr.is_empty() { io.print_error(output.stderr.trim_suffix("\n")) }
  io.write_stdout(output.stdout) catch e {
    fail Stop { trouble: :output_lost, message: "the report is incomplete: {e}" }
  }
}

fn run(options: Options) {
  // Nothing is printed but a report or a caption on what was asked. So a claim that the results
  // don't support gets no sentence for air.
  claim before io.write_stdout(printed) {
    any read_league(_) returned results {
      any assessment.assess(_, _) returned answer {
        answers(answer, options, results) and is_output(printed, answer, options, results.schedule)
      }
    }
  }

  // The league is read once, from the desk's file. read_league claims that it's all of that file.
  claim before read_league(given) { given == options }
  claim before io.reader_or_stdin(path) { path == options.file.path() }
  claim io.Reader.read_all.calls.size <= 1 and io.write_stdout.calls.size <= 1
  claim succeeds == (io.write_stdout returned _)

  // A claim is refused just when the check fails or the team has no counted game, and what's
  // checked is what was asked.
  claim before assessment.check(listed, at, checked, must_be_current) {
    at < listed.size
      and listed[at].name.key == Name(options.team).key
      and options.make_claim(checked)
      and must_be_current == options.current
      and any read_league(_) returned results { listed == results.teams }
  }

  claim (fails Stop { trouble: :refused, .. })
    == ((assessment.check failed _) or (missing_team returned Stop { trouble: :refused, .. }))
  claim before missing_team(looked_in, name, _) {
    name == Name(options.team)
      and (league.find returned none)
      and any read_league(_) returned results { looked_in == results }
  }

  // The desk goes without its report only for one of these reasons.
  claim if fails {
    (Options.claimed_feat failed _)
      or (Options.thresholds failed _)
      or (read_league failed _)
      or (league.find returned none)
      or (assessment.check failed _)
      or (check_memory failed _)
      or (io.write_stdout failed _)
  }

  claim before league.find(listed, name) {
    name == Name(options.team) and any read_league(_) returned results { listed == results.teams }
  }

  // Memory is checked before the counting, for the whole league and against the desk's own limit.
  claim before assessment.assess(subject, _) {
    any check_memory(checked, listed, allowed, _) returned _ {
      checked == subject.feat and listed == subject.teams and allowed == options.memory
    }
  }

  claimed = options.claimed_feat()
  thresholds = options.thresholds()
  results = read_league(options)
  supported = check_claim(claimed, options, results)
  check_memory(claimed, results.teams, options.memory, results.venue())
  assessed = assessment.assess(supported, thresholds)
  print(present(assessed, options, results.schedule))
}

fn main() -> u8 {
  claim before run(given) {
    any cli.read<Options>(_, _, _, _, _) returned options { given == options }
  }

  // There's one report at most, and a script can tell from the exit code whether it got one.
  claim run.calls.size <= 1
  claim if run called { (result == 0) == (run returned _) }

  // But for the help, nothing reaches standard output in any other way.
  claim never uses Stdout except [cli.read, cli.report, io.write_stdout]
  claim never uses io.write_stdout except [run]

  options = cli.read<Options>("streak") catch e { return cli.report(e) }
  run(options) catch stop {
    return io.report(stop.trouble.exit_code, "streak: {system.unquoted_line(stop.message)}")
  }

  0
}
