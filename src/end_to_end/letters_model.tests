// A model of the whole command. It's written from SPEC.md, and goes through every season of the
// team's length, as letters.
import server/scenarios { CommandResult, run_command }
import ../helpers { letters_of }
import ../league { Outcome }
import ../main { with_tool }

type Season = List<Outcome> where 1 <= it.size <= 6
type Rivals = List<Season> where it.size <= 2
pub type Length = Int where 1 <= it <= 4
pub type Slack = Int where 0 <= it <= 3
type Points = Int where 0 <= it <= 100
pub type Claimed = wins(Length, slack: Slack) | unbeaten(Length)

fn shows(letters: Str, claimed: Claimed) -> Bool {
  match claimed {
    :unbeaten(games) => letters.split('l').any(run => run.size >= games)
    :wins(wins, slack) => List
      .filled_by(letters.size, start => letters[start..].first_bytes(wins + slack).count("w"))
      .any(won => won >= wins)
  }
}

// Returns how many of these letters' rearrangements show the claim, and how many there are.
fn counted_by_hand(letters: Str, claimed: Claimed) -> (Int, Int) {
  var seasons: List<Text> = [""]
  for _ in 0..letters.size {
    seasons = seasons.flat_map(
      start => ["w", "d", "l"]
        .filter(next => start.count(next) < letters.count(next))
        .map(next => "{start}{next}")
    )
  }

  (seasons.count(season => shows(season, claimed)), seasons.size)
}

// Returns the longest run, or the most wins in the claim's window.
fn best_by_hand(letters: Str, claimed: Claimed) -> Int {
  tallies = match claimed {
    :unbeaten(_) => letters.split('l').map(run => Int(run.size))
    :wins(_, 0) => letters.replace("d", "l").split('l').map(run => Int(run.size))
    :wins(wins, slack) =>
      List.filled_by(letters.size, at => Int(letters[at..].first_bytes(wins + slack).count("w")))
  }

  tallies.max() else panic("a season has a game")
}

fn described(claimed: Claimed, number: Int) -> Text {
  plural = if number == 1 { "" } else { "s" }
  match claimed {
    :unbeaten(_) => "{number} game{plural} unbeaten"
    :wins(_, 0) => "{number} win{plural} in a row"
    :wins(wins, slack) => "{number} win{plural} in {wins + slack} games"
  }
}

// What a wide caption has to be, given the report that the same command printed without one.
pub fn captioned_by_hand(report: Str) -> CommandResult {
  (_, some(sentence)) = report.cut_text("For air: ") else panic("a report has a sentence for air")
  (verdict, some(rest)) = sentence.cut(':') else panic("a colon follows the wording")
  (_, some(figure)) = rest.trim_suffix(".\n").cut_text(" as well is ") else panic("it has a figure")
  CommandResult {
    stdout: "{verdict}: {figure} league-wide, if teams are independent\n",
    stderr: report.lines()
      .filter(line => line.starts_with("Caution"))
      .map(line => "{line}\n")
      .join(""),
  }
}

fn exactly(cases: Int, total: Int) -> Text {
  divisor = cases.gcd(total)
  "  exactly {cases / divisor}/{total / divisor}"
}

test "the command agrees with going through every rearrangement" (
  before: Rivals,
  own: Season,
  after: Rivals,
  claimed: Claimed,
  one: Points,
  other: Points,
) with scenarios {
  seasons = (before + [own] + after).map(season => letters_of(season))
  input = List.filled_by(seasons.size, at => "T{at}: {seasons[at]}\n").join("")
  (remarkable, unusual) = (min(one, other), max(one, other))
  (options, number, games) = match claimed {
    :unbeaten(length) => ("--unbeaten {length}", Int(length), Int(length))
    :wins(wins, slack) => ("--wins {wins} --within {wins + slack}", Int(wins), wins + slack)
  }

  var total = 1, without = 1
  for season in seasons {
    (qualifying, all) = counted_by_hand(season, claimed)
    total *= all
    without *= all - qualifying
  }

  cases = total - without
  phrase = if 100 * cases < remarkable * total {
    "looks remarkable"
  } else if 100 * cases < unusual * total {
    "looks unusual"
  } else {
    "could well be chance"
  }

  with_tool(() => {
    command = "- t{before.size} {options} --remarkable {remarkable}% --unusual {unusual}/100"
    ran = run_command(command, input: input)
    expect run_command("{command} --caption 200", input: input)
      == if ran.exit_code == 0 { captioned_by_hand(ran.stdout) } else { ran }
    if own.size < games or not shows(seasons[before.size], claimed) {
      expect ran.exit_code == 1 and ran.stdout == ""
      return
    }

    (own_cases, own_total) = counted_by_hand(seasons[before.size], claimed)
    expect ran.stdout.lines().filter(line => line.starts_with("  exactly")).join("\n")
      == "{exactly(own_cases, own_total)}\n{exactly(cases, total)}"

    subject = "{described(claimed, number)} for T{before.size}"
    best = described(claimed, best_by_hand(seasons[before.size], claimed))
    expect ran.stdout.starts_with("Claim: {subject}\nSupported: their best is {best}\n")
    expect ran.stdout.contains("remarkable below {remarkable}%, unusual below {unusual}/100\n")
    expect ran.stdout.contains("For air: {subject} {phrase}: ")
    expect ran.stdout.contains(" this {seasons.size}-team league ")

    is_balanced = input.count("w") == input.count("l") and input.count("d") % 2 == 0
    var cautions = List<Text>()
    if not is_balanced {
      cautions.push(
        "Caution: the teams' wins, draws and losses don't match up. If a team or a game is missing, the league-wide chance may be too low.\n"
      )
    }

    if own_cases == own_total {
      cautions.push(
        "Caution: T{before.size} would have done this in any order of their results, so these odds can't judge the claim.\n"
      )
    }

    expect ran.stdout.contains("below {unusual}/100\n{cautions.join("")}\nFor air: ")
    expect ran.stdout.count("Caution") == cautions.size

    rows = ran.stdout.lines()[4..].map(line => line.words().list().join(" "))
    for at, season in seasons {
      totals = ["w", "d", "l"].map(letter => "{season.count(letter)}").join(" ")
      (qualifying, all) = counted_by_hand(season, claimed)
      expect rows[at].starts_with("T{at} {totals} {best_by_hand(season, claimed)} ")
      expect rows[at].ends_with(" {qualifying} {all}")
    }

    expect rows[seasons.size] == ""
  })
}
