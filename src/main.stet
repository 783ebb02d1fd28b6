// streak FILE TEAM (--wins N [--within GAMES] | --unbeaten N)
import big { Nat }
import cli
import io
import system
import ./assessment
import ./desk { Threshold, Thresholds }
import ./feat { Feat, Games }
import ./league { Team }
import ./rearrangements
import ./report

// Gives the exact chance of a streak or a hot spell, in a team's season and anywhere in its league.
// FILE has a line such as "Rovers: WWDLW" for each team. Use - for standard input.
data Options {
  file: cli.FileOrDash,
  team: Text,
  wins: Games?,      // claim N wins in a row
  within: Games?,    // with --wins, claim them within this many games instead
  unbeaten: Games?,  // claim N games in a row without a loss
  // say "remarkable" below this league-wide chance
  remarkable: Threshold = Threshold.whole_percent(1),
  // say "unusual" below this league-wide chance
  unusual: Threshold = Threshold.whole_percent(10),
  // stop at once if a long window would need more memory than this
  memory: Gigabytes = 4,
}

type Gigabytes = Int where 1 <= it, "has to be 1 or more"

Options is cli.Cli {
  file as "FILE",
  team as "TEAM",
  wins as "--wins N",
  within as "--within GAMES",
  unbeaten as "--unbeaten N",
  remarkable as "--remarkable CHANCE",
  unusual as "--unusual CHANCE",
  memory as "--memory GB"
}

table Trouble  | exit_code: u8 {
  refused      | 1
  bad_input    | 2
  output_lost  | 3
  needs_memory | 4
}

type Stop { trouble: Trouble, message: Text }

fn bad_input(message: Str) -> Stop { Stop { trouble: :bad_input, message } }

fn Options.claimed_feat(self) -> Feat {
  match (@wins, @within, @unbeaten) {
    (some(wins), none, none) => Feat.run(:winning, wins)
    (none, none, some(games)) => Feat.run(:unbeaten, games)
    (some(wins), some(games), none) => {
      if wins > games {
        fail bad_input("{wins} wins don't fit within {games.with_noun("game", "games")}")
      }

      Feat { kind: :winning, needed: wins, window: games }
    }
    else => fail bad_input("make one claim: --wins N, --wins N --within GAMES, or --unbeaten N")
  }
}

fn Options.thresholds(self) -> Thresholds {
  if @unusual.chance.is_below(@remarkable.chance) {
    fail bad_input("--remarkable ({@remarkable}) can't be above --unusual ({@unusual})")
  }

  Thresholds { remarkable: @remarkable, unusual: @unusual }
}

fn read_league(file: cli.FileOrDash) -> List<Team> {
  bytes = io.reader_or_stdin(file.path()).read_all() catch e { fail bad_input("{e}") }
  text = bytes.utf8() else fail bad_input("the results aren't UTF-8 text")
  teams = league.parse(text) catch e { fail bad_input(e.message()) }
  if teams.is_empty() { fail bad_input("the results have no teams") }
  teams
}

// A long window can need more memory than any machine has. With a minute to check, the desk is
// better off hearing that now than watching the machine grind to a halt.
fn check_memory(claimed: Feat, teams: [Team], allowed: Gigabytes) {
  bytes = rearrangements.bytes_needed(claimed, teams.map(team => team.totals()))
  needed = bytes.add(Nat.from_u64((1 << 30) - 1)).shr(30)
  if needed.compare(Nat.from_u64(u64(allowed))) <= 0 { return }

  fail Stop {
    trouble: :needs_memory,
    message: "the results show {claimed.description()}, but the exact odds need about "
      + "{needed.decimal().with_commas()} GB of memory. Claim a shorter window, or allow that with --memory",
  }
}

fn run(options: Options) {
  claimed = options.claimed_feat()
  thresholds = options.thresholds()
  teams = read_league(options.file)
  claimant = league.find(teams, options.team) else fail bad_input(
    "no team is called {options.team}. The teams are {teams.map(team => team.name).join(", ")}"
  )

  supported = assessment.check(teams, claimant, claimed) catch reason {
    fail Stop { trouble: :refused, message: report.refusal(reason, teams[claimant], claimed) }
  }

  check_memory(claimed, teams, options.memory)
  io.write_stdout(report.text(assessment.assess(supported, thresholds))) catch e {
    fail Stop { trouble: :output_lost, message: "the report is incomplete: {e}" }
  }
}

fn main() -> u8 {
  options = cli.read<Options>("streak") catch e { return cli.report(e) }
  run(options) catch stop {
    return io.report(stop.trouble.exit_code, "streak: {system.unquoted_line(stop.message)}")
  }

  0
}
