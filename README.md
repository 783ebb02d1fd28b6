# Is That Streak Remarkable

A commentator is about to call eight wins in a row astonishing, and the statistics desk has a minute to
check. This command takes the league's results and the claim. It prints the exact chance that such a
streak would appear anywhere in the team's season, or anywhere in its league, and a cautious sentence
to say on air.

For each team, it counts the rearrangements of that team's own wins, draws and losses that have the
claimed feat or better. It then gives the chance that at least one team has it, assuming that teams
are independent. Teams play each other, so that assumption isn't quite true, and the sentence always
names it.

The counts, the league-wide chance and the choice of wording are proved correct. Deciding which names
are one team, catching mistakes in a list of matches, and the layout are only tested. [What's
proved](#whats-proved) and [What's only tested](#whats-only-tested) give the details.

## Checking a claim
Build the command from this folder. Then give it a file of results, a team and one claim:

    stet build -o tmp/streak
    tmp/streak examples/league.txt "Harbour Town" --wins 8

It prints this report:

    Claim: 8 wins in a row for Harbour Town
    Supported: their best is 8 wins in a row

    Team            W  D   L  Best  Chance            Qualifying  Rearrangements
    Harbour Town   12  1   7     8  about 1 in 28         35,640       1,007,760
    Northgate       8  6   6     4  about 1 in 9,600      12,012     116,396,280
    Rovers          6  5   9     2  zero                       0      77,597,520
    Mill Lane       7  3  10     2  zero                       0      22,170,720
    Castle United  11  1   8     4  about 1 in 76         19,800       1,511,640
    Eastfield       6  4  10     3  zero                       0      38,798,760

    Harbour Town alone: about 1 in 28
      exactly 297/8398
    League-wide, assuming that teams are independent: about 1 in 20
      exactly 4108856641/85425106845
    Thresholds for the league-wide chance: remarkable below 1%, unusual below 10%

    For air: 8 wins in a row for Harbour Town looks unusual: if each team's results came in a random order, and assuming that teams are independent, the chance that some team in this 6-team league would do at least as well is about 1 in 20.

In the table, "Rearrangements" is how many orders a team's results could have come in, and "Qualifying"
is how many of those have the feat. If the results don't support the claim, the command refuses it and
says why.

**The results** have a line for each team, such as `Rovers: WWDLW`, with the games in the order they
were played. Spaces, commas, small letters and blank lines are fine, and a line that starts with `#` and
a space is a comment. Give `-` as the file to read standard input.

**The claim** is a winning streak, a hot spell or an unbeaten run. These check 10 wins in 12 games, and
7 games without a loss:

    tmp/streak examples/league.txt "Harbour Town" --wins 10 --within 12
    tmp/streak examples/league.txt Northgate --unbeaten 7 --remarkable 1/500 --unusual 5%

**The wording** is "looks remarkable" if the league-wide chance is below `--remarkable`, and "looks
unusual" if it's below `--unusual`. Otherwise it's "could well be chance". Those thresholds are 1% and
10% unless you give others.

**Add `--current`** if the streak is said to be still going. The claim is then refused unless the team's
last games support it, taking as many as the claim speaks of. The report doesn't change, since the odds
are still for anywhere in the season.

## Working from a list of matches
With `--matches`, the file is CSV, quoted as spreadsheets write it:

    tmp/streak examples/matches.csv Rovers --matches --wins 3 --venue home --current

The report gains two lines, "When" and "Matches", so that one begins:

    Claim: 3 wins in a row at home for Rovers
    Supported: their best is 3 wins in a row at home
    When: 2026-08-01 to 2026-08-29, still going
    Matches: 10 counted, 2 unplayed, 0 later

The file's first row names the columns `date`, `home_team`, `away_team`, `home_score` and `away_score`,
in any order and capitals. Dates are YYYY-MM-DD, and scores are whole numbers from 0. A match with both
scores empty is unplayed. Two options choose which matches count:

- **`--until DATE`** counts only the matches on or before that day. Those played after it are "later".
- **`--venue home`** or **`--venue away`** counts only those games, for every team. It doesn't change
  the three numbers in the "Matches" line.

## A caption for the screen
`--caption WIDTH` prints one line in place of the report, from letters or from matches:

    tmp/streak examples/league.txt "Harbour Town" --wins 8 --caption 120

That prints:

    8 wins in a row for Harbour Town looks unusual: about 1 in 20 league-wide, if teams are independent

A caption that's too long loses words from its end. **A shortened caption never has the figure,** since
that isn't given without the assumption that follows it. So at any width from 49 to 98, that one is:

    8 wins in a row for Harbour Town looks unusual...

Any cautions go to standard error, and the exit code is still 0.

## Limits to know about
- **The odds judge the order of a team's results, and not how good its record is.** A team that has won
  all of its 20 games has 20 wins in a row in any order, so that "could well be chance". The report
  then has a caution that the odds can't judge the claim.
- A caption says nothing of unplayed matches, and it may be cut inside a name.
- A refusal has no caution on spelling, even if a misspelled name is the cause.
- A match that's entered again with a corrected score counts twice.
- A future match that's listed as 0-0 counts as a draw, and TBD against TBD is a mistake.
- A file that lists the newest match first reverses a doubleheader, since a day's games go by row.
- "Still going" is as of the day given with `--until`, even if a later match ended the run.
- `# 1 Duke: WWL` is a comment, so that team is left out of the league.
- A window such as 20 wins in 30 games can need `--memory`, and many seasons in one file are slow.

## The fine print

### Exit codes
| Exit code | Meaning |
|-|-|
| 0 | The report or the caption was printed. |
| 1 | The claim is refused, since the results don't support it. |
| 2 | There's a mistake on the command line or in the results. |
| 3 | The report or the caption couldn't be written. |
| 4 | The window needs more memory than is allowed. |

### Time and memory
A streak or an unbeaten run takes under a second in a league of 30 teams and 162 games, from letters or
from matches, and a window of up to 20 games takes a second or two. Longer windows soon cost more, and
the largest that are allowed take about a minute on four cores. If one could need more than 4 GB, the
command says so at once, and `--memory GB` allows more. That estimate errs on the high side.

### A feat that every order has
Whenever the claimed team's own chance is exactly 100%, the report has this line after the thresholds
and any other caution:

    Caution: Rovers would have done this in any order of their results, so these odds can't judge the claim.

### Which names are one team
In the results and on the command line, capitals, the kind and number of spaces between words, and
unseen characters make no difference to a name. A tab or a line break inside one is a space, though in
letters a line break inside a line is a mistake. Direction marks and all other control characters are
ignored. A name with nothing but spaces and such characters is a mistake in the results.

U+2018, U+2019, U+02BB and U+02BC are the plain apostrophe, and U+2010 to U+2015 and U+2212 are the
plain hyphen. So `St Mary’s` is `St Mary's`. **Other look-alikes stay different,** such as `´` for an
apostrophe or a Cyrillic `о` for an `o`, and split a team as a misspelling does.

A name is printed as the file first spells it, but without direction marks or control characters, with
a plain space for each tab or line break, and with no space at either end.

### How matches are counted
Other columns, blank lines and spaces around a value are ignored, and there are no comments. A row whose
values are all empty, such as `,,,,`, is a blank line.

Each team's games go by date, and by row within a day. The league is the teams with a counted game,
ordered and spelled as the file first names them. A claim for a team with none is refused.

"When" spans the whole of the team's latest run that's long enough, or its latest full window that has
enough wins. That needn't be its best. If the team has counted games since, the line ends as in "ended 3
games ago".

### Mistakes in a list of matches
A mistake is told with its line's number, even in a row that wouldn't be counted. The mistakes are a
needed column that's missing or repeated, broken quoting, too few or too many values, a bad date, an
empty name, a bad or lone score, a team playing itself, and a played row that repeats an earlier one in
every column. To tell a doubleheader's games apart, add a column such as a game number.

**A stray quote,** such as `"` for ditto, would swallow the rows as far as the next one. So in any row, a
quoted value is a mistake if it has a line break and at least as many commas as there are between the
headings: five, for six columns. It's told by the row's first line. A long note that looks the same has
to lose its line breaks or some commas. Ditto marks in several columns are refused too. They make values
that start and end with a comma or a line's end, so for this rule a row's values of that shape count as
one.

**A misspelled name** splits a team's season. So the report names any team that's in fewer than half as
many rows as the most frequent one: "Caution: few matches for Rovres. Check the spelling." This can't
catch every misspelling. It misses one that's used often, or that's another team's name, so look over
the table too.

### How a caption is shortened
WIDTH is a whole number from 40, and counts characters (Unicode code points) without the line's end.
Three dots follow the last word that's kept, in place of a colon or comma. The wording, such as "looks
unusual", counts as one word.

## What's proved
These hold for every answer that's given, at any size. They don't say how soon the command finishes,
or rule out a crash, such as from running out of memory.

They all depend on which names are the same team, and that's only tested.

**Reading letters**
- Every line that isn't blank or a comment becomes one team, in order, with all of its results in
  order. A line such as `#1 Duke: WWL`, or one that hides another behind a bare CR, is never passed
  over as a comment.
- No name is counted twice, and none is empty once spaces and unseen characters are set aside.
  Which characters those are is only tested.
- The results are refused only if they can't be read, aren't UTF-8, have no teams, or have a line
  that's malformed or repeats a team.

**Reading matches**
- Unless the file is refused, every row below the headings that isn't blank becomes one match, with
  its date, teams and scores from the right columns. Which files are refused is only tested, and so is
  catching a match that's entered twice, or one that stray quotes hide inside another row.
- Each match is just one of counted, unplayed or later.
- The league is the teams that have a counted game, each once, and none is nameless. A team's results
  are its counted games at the chosen venue, each once, by date and then by row, with the higher score
  winning.
- From there on, they're assessed as letters are, so all that's below holds for both.

**Reading the options**
- A threshold is exactly the percentage or fraction that was typed, and any from 0 to 100% is read,
  up to 5,000 characters.
- The claim, the team and the thresholds that are assessed are those in the options, and the league
  is the file's, counted as `--until` and `--venue` say.

**Counting**
- Each team's count is exact, for a streak, an unbeaten run or a window of any length. It's what you'd
  get by going through every order of the team's true wins, draws and losses, and counting once each
  order that has the feat. Its total of rearrangements is exact too.
- A team's "best" is its longest run, or its most wins in any window.
- A claim is refused if the team's counted games don't have it, if there are fewer of them than it
  speaks of, or if `--current` is given and the last games don't have it. No other claim is refused.
  A refused claim prints nothing on standard output.
- The league-wide chance is exactly the chance of at least one team, given each team's counts and
  independence. It's never below any one team's chance.

**Reporting**
- The wording is the one that the thresholds give the league-wide chance.
- A rounded figure is never rarer than the exact chance. A percentage is within one point of it, and
  for "1 in N", the true N is less than a tenth larger. Only a certainty is rounded to 100%.
- The report ends with a sentence for air that has that wording, names the assumption of
  independence, and ends with such a figure for the league-wide chance.
- The report gives the team's chance and the league's under their own labels, and the league's label
  names the assumption.
- If the team's own chance is exactly 100%, the last line above the sentence for air is the caution that
  the odds can't judge the claim. That no other report has it is only tested.
- The totals, best, chance and counts for the table are each team's own. Printing the table is only
  tested.
- A report from matches has the true numbers of counted, unplayed and later matches.
- Its "When" line has the dates of the latest whole run or full window that has the feat, and those
  games support the claim by themselves. It says "still going" just when `--current` would accept the
  claim, and otherwise how many games ago it ended.
- Apart from the help, nothing but one such report, or with `--caption` one caption, is written to
  standard output. Once the options have been read, the exit code is 0 just when that was written.
- Short of a crash, the command fails to answer only for a mistake in the options or the results, an
  unknown team, a refused claim, a failed write or the check on memory. That check comes before the
  counting. Whether it stops the right claims is only tested.

**Captions**
- A caption is never longer than WIDTH. It has no LF, CR or other ASCII control character before its
  line's end. That it has none of Unicode's other line breaks is only tested.
- Any wording or figure in it is the one in the sentence for air, and is never cut in two. The figure
  never appears without "if teams are independent".
- A caption that fits is whole. A longer one keeps as many of the words before the figure as fit with
  the dots.

That a reduced fraction equals the counted one is checked on every call.

### Where the proofs stop
- They start from the options as Stet's library read them, and from the file's bytes. They take its
  word for big numbers, dates, where a line ends, and how CSV is read.
- They rest on a few short definitions: `has_feat`, `is_current` and `is_latest` in src/feat.stet,
  `game_for` in src/schedule.stet, `orders` and `qualifying` in src/rearrangements.stet, and
  `joint_cases` and `joint_failures` in src/chance.stet. Tests compare the answers with plain models,
  in case one of those says the wrong thing.
- They say what the report has in it, and not that it has nothing else.

## What's only tested
Tests check the following on examples and generated inputs, but no proof covers them.
- They check how the claim and its venue are put in words, in the report and in a caption.
- They check the report's layout and its other words: the lines for the best and the thresholds, the
  number of teams in the sentence for air, the table's headings, and the cautions on totals and spelling.
- They check that a caption's cautions reach standard error, and that `--caption` changes no refusal's
  message.
- For matches, they check that each mistake is refused with its line's number, a repeated row included,
  and that nothing else is. They also check which rows are blank, which heading names a column, and the
  teams' order and spelling.
- They check that fractions are in lowest terms, and that "1 in N" has two digits.
- They check that names are the same just when they differ only in capitals, spacing, unseen characters
  or the listed apostrophes and hyphens, and how a name is printed.
- They check the names and defaults of the options, the messages for refusals and mistakes, and which
  exit code each failure gets.
- They check the estimate of memory against peaks that were measured by hand, and how it's compared
  with the limit. Nothing enforces that estimate while the counting runs.

The whole command is compared with a plain model on generated leagues. On generated lists of matches,
its report is compared with the one for the same games typed as letters. In both, the caption is
compared with the report, and its shortening with a model that drops a word at a time. The built
program's counts for windows of 10 to 30 games, in seasons of 38 and 162, are compared with counts made
by other methods.

## Working on the code
`stet test --fix` runs the tests, and `stet prove` proves the claims. A change has to pass
`stet prove --thorough` and `stet test --thorough --scripts`. SPEC.md is the owner's brief, and NOTES.md
has the rules that must always hold, and the small ones that this page leaves out.

Start at `run` in src/main.stet, which takes these steps:
1. It reads letters with `league`, or matches with `matches`, `stray_quotes` and `schedule`. Every name
   follows the rules in `team_name`.
2. It checks the claim with `assessment` and `feat`, and `refusals` says why one fails.
3. It counts with `rearrangements`, which uses `runs` and `spells`. Then `chance` combines the teams'
   chances, and `desk` picks the wording.
4. It prints a `report` or a `caption`, and any `cautions`.

Each module's tests are beside it. The tests of the whole command are in src/main.tests and
src/end_to_end/, and test/run.sh runs the built program on large leagues.
