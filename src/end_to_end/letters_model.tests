// A model of the whole command. It's written from SPEC.md, and goes through every season of the
// team's length, as letters.
import server/scenarios { CommandResult, run_command }
import ../helpers { letters_of }
import ../league { Outcome }
import ../main { with_tool }

type Season = List<Outcome> where 1 <= it.size <= 6
type Rivals = List<Season> where it.size <= 2
pub type Length = Int where 1 <= it <= 4
pub type Slack = Int where 0 <= it <= 3
type Points = Int where 0 <= it <= 100
pub type Claimed = wins(Length, slack: Slack) | unbeaten(Length)

// The number that the claim opens with.
fn Claimed.number(self) -> Int {
  match self {
    :unbeaten(games) => games
    :wins(wins, _) => wins
  }
}

// How many games in a row the claim speaks of.
fn Claimed.games(self) -> Int {
  match self {
    :unbeaten(games) => games
    :wins(wins, slack) => wins + slack
  }
}

fn shows(letters: Str, claimed: Claimed) -> Bool {
  match claimed {
    :unbeaten(games) => letters.split('l').any(run => run.size >= games)
    :wins(wins, slack) => List
      .filled_by(letters.size, start => letters[start..].first_bytes(wins + slack).count("w"))
      .any(won => won >= wins)
  }
}

// Returns how many of these letters' rearrangements show the claim, and how many there are.
fn counted_by_hand(letters: Str, claimed: Claimed) -> (Int, Int) {
  var seasons: List<Text> = [""]
  for _ in 0..letters.size {
    seasons = seasons.flat_map(
      start => ["w", "d", "l"]
        .filter(next => start.count(next) < letters.count(next))
        .map(next => "{start}{next}")
    )
  }

  (seasons.count(season => shows(season, claimed)), seasons.size)
}

// Returns the longest run, or the most wins in the claim's window.
fn best_by_hand(letters: Str, claimed: Claimed) -> Int {
  tallies = match claimed {
    :unbeaten(_) => letters.split('l').map(run => Int(run.size))
    :wins(_, 0) => letters.replace("d", "l").split('l').map(run => Int(run.size))
    :wins(wins, slack) =>
      List.filled_by(letters.size, at => Int(letters[at..].first_bytes(wins + slack).count("w")))
  }

  tallies.max() else panic("a season has a game")
}

fn described(claimed: Claimed, number: Int) -> Text {
  plural = if number == 1 { "" } else { "s" }
  match claimed {
    :unbeaten(_) => "{number} game{plural} unbeaten"
    :wins(_, 0) => "{number} win{plural} in a row"
    :wins(wins, slack) => "{number} win{plural} in {wins + slack} games"
  }
}

// What a wide caption has to be, given the report that the same command printed without one.
pub fn captioned_by_hand(report: Str) -> CommandResult {
  (_, some(sentence)) = report.cut_text("For air: ") else panic("a report has a sentence for air")
  (before_figure, some(rest)) = sentence.cut(':') else panic("a colon follows the wording")
  (_, some(figure)) = rest.trim_suffix(".\n").cut_text(" as well is ") else panic("it has a figure")
  CommandResult {
    stdout: "{before_figure}: {figure} league-wide, if teams are independent\n",
    stderr: report.lines()
      .filter(line => line.starts_with("Caution"))
      .map(line => "{line}\n")
      .join(""),
  }
}

fn exactly(cases: Int, total: Int) -> Text {
  divisor = cases.gcd(total)
  "  exactly {cases / divisor}/{total / divisor}"
}

// One use of the command: each team's season as letters, a claim for one team, and the thresholds.
data Trial {
  seasons: List<Text>,
  claimant: Size,
  claimed: Claimed,
  remarkable: Points,
  unusual: Points,
}

fn Trial.own_season(self) -> Str { @seasons[@claimant] }

fn Trial.input(self) -> Text {
  List.filled_by(@seasons.size, at => "T{at}: {@seasons[at]}\n").join("")
}

fn Trial.command(self) -> Text {
  options = match @claimed {
    :unbeaten(games) => "--unbeaten {games}"
    :wins(wins, slack) => "--wins {wins} --within {wins + slack}"
  }

  "- t{@claimant} {options} --remarkable {@remarkable}% --unusual {@unusual}/100"
}

fn Trial.is_supported(self) -> Bool {
  @own_season().size >= @claimed.games() and shows(@own_season(), @claimed)
}

// Returns in how many cases some team shows the claim, and how many cases there are.
fn Trial.league_cases(self) -> (Int, Int) {
  var total = 1, without = 1
  for season in @seasons {
    (qualifying, all) = counted_by_hand(season, @claimed)
    total *= all
    without *= all - qualifying
  }

  (total - without, total)
}

fn Trial.wording(self) -> Text {
  (cases, total) = @league_cases()
  if 100 * cases < @remarkable * total { return "looks remarkable" }
  if 100 * cases < @unusual * total { "looks unusual" } else { "could well be chance" }
}

fn Trial.expect_odds(self, report: Str) {
  (own_cases, own_total) = counted_by_hand(@own_season(), @claimed)
  (cases, total) = @league_cases()
  expect report.lines().filter(line => line.starts_with("  exactly")).join("\n")
    == "{exactly(own_cases, own_total)}\n{exactly(cases, total)}"
}

fn Trial.expect_words(self, report: Str) {
  subject = "{described(@claimed, @claimed.number())} for T{@claimant}"
  best = described(@claimed, best_by_hand(@own_season(), @claimed))
  expect report.starts_with("Claim: {subject}\nSupported: their best is {best}\n")
  expect report.contains("remarkable below {@remarkable}%, unusual below {@unusual}/100\n")
  expect report.contains("For air: {subject} {@wording()}: ")
  expect report.contains(" this {@seasons.size}-team league ")
}

fn Trial.expect_cautions(self, report: Str) {
  var cautions = List<Text>()
  letters = @seasons.join("")
  if letters.count("w") != letters.count("l") or letters.count("d") % 2 != 0 {
    cautions.push(
      "Caution: the teams' wins, draws and losses don't match up. If a team or a game is missing, the league-wide chance may be too low.\n"
    )
  }

  (own_cases, own_total) = counted_by_hand(@own_season(), @claimed)
  if own_cases == own_total {
    cautions.push(
      "Caution: T{@claimant} would have done this in any order of their results, so these odds can't judge the claim.\n"
    )
  }

  expect report.contains("below {@unusual}/100\n{cautions.join("")}\nFor air: ")
  expect report.count("Caution") == cautions.size
}

fn Trial.expect_table(self, report: Str) {
  rows = report.lines()[4..].map(line => line.words().list().join(" "))
  for at, season in @seasons {
    totals = ["w", "d", "l"].map(letter => "{season.count(letter)}").join(" ")
    (qualifying, all) = counted_by_hand(season, @claimed)
    expect rows[at].starts_with("T{at} {totals} {best_by_hand(season, @claimed)} ")
    expect rows[at].ends_with(" {qualifying} {all}")
  }

  expect rows[@seasons.size] == ""
}

test "the command agrees with going through every rearrangement" (
  before: Rivals,
  own: Season,
  after: Rivals,
  claimed: Claimed,
  one: Points,
  other: Points,
) with scenarios {
  trial = Trial {
    seasons: (before + [own] + after).map(season => letters_of(season)),
    claimant: before.size,
    claimed,
    remarkable: min(one, other),
    unusual: max(one, other),
  }

  with_tool(() => {
    ran = run_command(trial.command(), input: trial.input())
    expect run_command("{trial.command()} --caption 200", input: trial.input())
      == if ran.exit_code == 0 { captioned_by_hand(ran.stdout) } else { ran }
    if not trial.is_supported() {
      expect ran.exit_code == 1 and ran.stdout == ""
      return
    }

    trial.expect_odds(ran.stdout)
    trial.expect_words(ran.stdout)
    trial.expect_cautions(ran.stdout)
    trial.expect_table(ran.stdout)
  })
}
