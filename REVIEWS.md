# Reviews
Each review tells of the program as it was then. Both bugs below have since been fixed, and so have
items 9, 11 and 13. The owner has settled item 5: a caption never has the figure without the assumption.

## 2027-01-07, at 15aafca
One bug was found, in which names are the same team. No count, chance or wording was wrong for the
teams as they were read.

### What was tried
- 6,000 generated lists of matches, against a separate model with exact fractions, with every kind of
  claim, `--until`, `--venue`, `--current` and `--caption`. The 2,182 reports and their captions
  agreed with it, and the other claims were rightly refused.
- 6,000 damaged copies of the two example files. None caused a panic, or output with a failure.
- Odd names, broken quoting, empty rows, edge dates, a chance exactly on a threshold, and each number
  at its limits. Files that are doubled, cut short, linked or UTF-16, the report piped back in, and an
  output that's full or closed.
- Windows of up to 40 games, 15,000 teams, and lists of up to 220,000 matches, for time and memory.

### Bug: a direction mark or a tab in a name makes it another team
A direction mark can't be seen, and can come along with a name that's copied from a web page. Here the
two rows that Rovers lost have U+200E after the name:

    printf '%b\n' date,home_team,away_team,home_score,away_score \
      '2026-08-01,Rovers,City,1,0' '2026-08-08,Rovers\0342\0200\0216,City,0,1' \
      '2026-08-15,Rovers,City,1,0' '2026-08-22,Rovers\0342\0200\0216,City,0,1' |
      tmp/main - Rovers --matches --wins 2 --current --caption 120

**The right answer** is a refusal, with exit code 1, since Rovers went W L W L. NOTES.md says that "the
kind and number of spaces between words, and unseen characters make no difference" to a name, and its
rule 3 refuses a claim that the results don't support. With U+200B in place of U+200E, it is refused.

**The program** exits with 0 and no caution, and prints:

    2 wins in a row for Rovers could well be chance: 100% league-wide, if teams are independent

Without `--caption`, it says "still going" and "this 3-team league", and the table has both `Rovers` and
`Rovers�`. The caution on spelling appears only if one of the two is in few enough rows.

A name is also changed by U+061C, U+200F, U+202A to U+202E and U+2066 to U+2069, and by a tab or a quoted
line break between its words. These were seen too:

| Input | Right answer | What it did |
|-|-|-|
| Letters `Mill Lane: WWLL`, `Mill<tab>Lane: WWLL` and `City: LLWW`, with `City --wins 2` | Mill Lane is listed twice | Counted three teams, and gave about 88% |
| Letters `Rovers<U+200E>: WWL` and `City: LLW`, with `Rovers --wins 2` | A report | "no team is called Rovers" |
| The row `2026-01-01,A,B,1,0`, and the same with U+200E after `B` | The row is a repeat | Gave A two wins |
| A row in which `A` plays `A<U+200E>`, or a name that's only U+200E | A mistake | Counted the match |

### For the owner to decide
These follow README.md or NOTES.md, so they aren't counted as bugs, but each could hurt the desk.
1. **A caption hides the signs of a faulty file.** If a loss between two wins has no scores yet, the
   wins are "in a row". The report would say "1 unplayed", but a caption says nothing, even on standard
   error. Nor is there a table to look over for a misspelling that the caution misses.
2. **A refusal has no caution.** With four wins, one of them typed as `Rovres`, `--wins 4` gets only
   "they have played only 3 games", so a true claim is turned down with no hint at the spelling.
3. **A match that's entered again with a corrected score counts twice,** with no caution. So does one
   with home and away swapped. Rovers 1-0 City and 2-0 City on one day give "2 wins in a row".
4. **A caption cut inside a name can name another team.** At a width of 40, one for Manchester City
   Women is "2 wins in a row for Manchester City...", even if Manchester City is in the league too.
5. **A shortened caption drops the figure even where it fits,** against the ticket. At a width of 80,
   its example stops at "looks unusual...". This is the open question in NOTES.md.
6. **An everyday long window gets no answer by default.** 20 wins in 30 games stops with exit code 4. It
   asks for 7 GB for one team with 24 wins in 38 games, and 6 GB even for one with 20 wins in 31.
7. **Many seasons in one file are slow, with no warning.** `--wins 5` took 55 seconds on 200,000 matches
   among 100 teams. `--wins 7` on 220,000 among 30 teams was stopped after 7 minutes.
8. **Ranked teams can vanish.** `# 1 Duke: WWL` and `# 2 UNC: LLW` are comments. If the teams that are
   left still balance, there's no caution.

## 2027-01-07, a second review, at 4f77fca
This looked where the review above didn't, in the same code. It found one small bug. The bug above is
still open, and it's the more serious one.

### What was tried
- 20,000 CSV files against a separate reader, with mixed quoting, spaces, line ends, byte order marks,
  empty rows and values of several lines. All agreed on whether there's a mistake and on its line, and
  the reports agreed on the numbers of matches and on whether to caution.
- Names with each character that has capitals or an accent, and each kind of space, control and format
  character. Capitals and accents follow NOTES.md. The bug above also covers U+0085, U+2028 and U+2029
  between words, and any control character that isn't a space, such as NUL.
- Odd forms of numbers, thresholds and dates on the command line, repeated options, and teams that look
  like options.
- A terminal, a named pipe, non-blocking pipes, a writer and a reader that stall for two minutes, and
  signals during the reading and the counting. No output was lost or partial, and each signal ended it.
- The heaviest windows that 4 GB allows, in seasons of 38, 82 and 162 games. They took at most 27 seconds
  and 3 GB, and each was below its estimate. A list of 48,000 matches among 330 teams took 2 to 3 seconds.

### Bug (small): in letters, a line with no visible name counts as a team
The third line's name is just a zero-width space, U+200B:

    printf '%b\n' 'Rovers: WWLL' 'City: LLWW' '\0342\0200\0213: WWLL' |
      tmp/main - Rovers --wins 2 --caption 120

**The right answer** is "line 3: there is no team before the colon", with exit code 2. That's what
`: WWLL` gets, and NOTES.md says that unseen characters make no difference to a name. In a list of
matches, the same name is a mistake.

**The program** exits with 0 and no caution, and gives "about 88%" for a league of three. The two named
teams alone give about 75%. With `''` as TEAM, it prints a caption for the team with no name.

### For the owner to decide
These also follow SPEC.md, README.md or NOTES.md. In 9 to 12, a false claim is accepted with no caution.

9. **A stray quote in two rows swallows the matches between them.** Type `"` as a ditto mark in a last
   column, such as the ground, in the second and third rows of W W L W. CSV reads those rows as one, so
   the loss is gone: "3 wins in a row", "still going" and "3 counted, 0 unplayed, 0 later".
10. **A file that's newest first reverses each doubleheader,** even with the game number that README.md
    suggests, since a day's games go by row. Rovers went L, then W and L on one day, then W, and
    `--wins 2 --current` was accepted.
11. **Names that differ only in a look-alike mark are two teams,** as with `St Mary's` and `St Mary’s`,
    or a plain and a non-breaking hyphen. With one apostrophe on its wins and the other on its losses, a
    team that went W L W L gets "2 wins in a row". The table is little help, since they look the same.
12. **Future matches that are listed as 0-0 count as draws.** One win and two such rows, dated May 2027,
    gave "3 games unbeaten", "still going".
13. **A perfect record always "could well be chance".** 20 wins in 20 games has just one rearrangement, so
    its chance is 100%. An unbeaten season is the same. Nothing says that the method can't judge these.
14. **`--until` can say "still going" of a run that the file shows has ended.** The report doesn't give
    that day, and only "1 later" hints at it.
15. **An unplayed `TBD` against `TBD` stops the whole file,** with "TBD can't play itself". A list of
    fixtures may have such rows for its playoffs.
