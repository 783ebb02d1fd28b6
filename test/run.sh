#!/bin/sh
# Runs the built program, $PROGRAM, on leagues of the largest size that a desk meets.
set -eu

fail() { echo "$1"; exit 1; }
expect_text() { grep -qF -- "$1" out || fail "expected '$1', but got: $(tail -n 8 out)"; }

# Prints a league of $1 teams and $2 games, in which team i has $3 + i * $4 wins and then loses.
league() {
  awk -v teams="$1" -v games="$2" -v least="$3" -v step="$4" 'BEGIN {
    for (i = 0; i < teams; i++) {
      printf "T%d: ", i
      for (game = 0; game < games; game++) printf "%s", game < least + i * step ? "W" : "L"
      print ""
    }
  }'
}

# The expected counts come from other methods: inclusion and exclusion for the streak, and a count
# for each set of recent results, a game at a time, for the hot spell.
league 30 162 52 2 > baseball
"$PROGRAM" baseball T29 --wins 22 > out
expect_text ' 47,676,051,944,753,991,679,791,265,762,660,190,300,171 '

"$PROGRAM" baseball T29 --wins 15 --within 20 > out
expect_text ' 9,599,112,773,321,098,907,045,219,749,723,099,928,609,865 '

# Windows of the lengths that a desk asks about. Each line is the wins, the window and the count.
expect_counts() {
  while read -r wins games count; do
    "$PROGRAM" "$1" "$2" --wins "$wins" --within "$games" > out
    expect_text " $count "
  done
}

# These come from a count that plays a game at a time, and keeps how long ago the last misses were.
league 1 162 110 0 > leaders
expect_counts leaders T0 <<END
9 10 9,594,130,030,745,754,296,665,096,714,926,882,030,268,188
22 25 3,300,449,502,174,023,400,709,182,891,004,527,588,517,927
28 30 142,715,101,665,704,098,879,178,494,607,348,124,073,908
END

# These come from sliding the window over each of the 472,733,756 ways to place 28 wins in 38 games.
# Each stands for 210 ways to place the draws.
echo 'Champions: WWWWWWWWWWWWWWWWWWWWWWWWWWWW DDDD LLLLLL' > football
expect_counts football Champions <<END
10 11 77,784,276,570
13 15 69,032,512,290
18 20 12,997,584,600
22 25 5,507,441,940
26 30 969,929,940
28 30 773,430
END

# No window of up to 20 games takes more work than this one.
"$PROGRAM" baseball T29 --wins 11 --within 20 > out
expect_text 'For air: 11 wins in 20 games for T29 could well be chance'

# Each team keeps its 20 wins together in 11 of 30,045,015 rearrangements.
league 360 30 20 0 | "$PROGRAM" - T0 --unbeaten 20 > out
expect_text 'T0 alone: about 1 in 2,700,000'
expect_text 'this 360-team league would do at least as well is about 1 in 7,500.'

# A season of 30 teams and 162 games, newest row first. T0 wins its first 110 games and loses the rest.
awk 'BEGIN {
  print "date,home_team,away_team,home_score,away_score"
  for (day = 161; day >= 0; day--) {
    date = sprintf("2026-%02d-%02d", 4 + int(day / 27), 1 + day % 27)
    printf "%s,T0,T%d,%d,1\n", date, 1 + day % 29, day < 110 ? 2 : 0
    for (i = 1; i < 15; i++) {
      printf "%s,T%d,T%d,%d,1\n", date, 1 + (day + i) % 29, 1 + (day + 29 - i) % 29, (day + i * i) % 3
    }
  }
}' > season.csv
"$PROGRAM" --matches season.csv T0 --wins 22 > out
expect_text 'When: 2026-04-01 to 2026-08-02, ended 52 games ago'
expect_text 'Matches: 2,430 counted, 0 unplayed, 0 later'
expect_text ' 47,676,051,944,753,991,679,791,265,762,660,190,300,171 '

"$PROGRAM" --until 2026-08-02 --venue home --current --matches season.csv T0 --wins 110 > out
expect_text 'When: 2026-04-01 to 2026-08-02, still going'
expect_text 'Matches: 1,650 counted, 0 unplayed, 780 later'

# A spreadsheet may have a million rows, with all of those below the season empty.
{ cat season.csv; awk 'BEGIN { for (i = 0; i < 1000000; i++) print ",,,," }'; } > sheet.csv
"$PROGRAM" --matches sheet.csv T0 --wins 22 --caption 50 > out
expect_text '22 wins in a row for T0 looks remarkable...'

# Every other row has a direction mark after each name, and the report is the same.
"$PROGRAM" --matches season.csv T0 --wins 22 > plain
awk -F, -v OFS=, 'NR % 2 == 0 { $2 = $2 "\342\200\216"; $3 = $3 "\342\200\216" } 1' season.csv > marked.csv
"$PROGRAM" --matches marked.csv T0 --wins 22 > out
cmp -s plain out || fail "direction marks changed the report"

# Two ditto marks have that whole spreadsheet between them.
awk 'NR == 2 { print "\",T0,T1,1,0" } { print } END { print "\",T0,T1,1,0" }' sheet.csv > ditto.csv
code=0
"$PROGRAM" --matches ditto.csv T0 --wins 1 > out 2>&1 || code=$?
[ "$code" = 2 ] || fail "expected code 2 for ditto marks, but got $code"
expect_text 'line 2: a quote may be stray'

code=0
"$PROGRAM" baseball T0 --wins 53 > out 2> err || code=$?
[ "$code" = 1 ] && [ ! -s out ] || fail "expected a refusal and no report, but got code $code"

if [ -w /dev/full ]; then
  code=0
  "$PROGRAM" baseball T0 --wins 5 > /dev/full 2> err || code=$?
  [ "$code" = 3 ] || fail "expected code 3 for lost output, but got $code"
fi
