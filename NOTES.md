# Notes

## Rules that must always hold
1. A rearrangement counts once, however many qualifying streaks it has, and none is missed.
2. Every rearrangement keeps the team's true totals of wins, draws and losses.
3. A claim that the results don't support is refused, and gets no sentence for air.
4. The league-wide chance is exactly the chance that at least one team does it, if teams are
   independent. Wherever it's given, that assumption is named, even in a caption.
5. The wording follows the desk's thresholds, exactly as they were typed, by the league-wide chance and
   never the team's own.
6. Rounding never makes a streak sound rarer than it is.
7. Nothing that's entered is lost. Every team and every result is read in order, and every match is
   counted once or reported as unplayed or later, or else the file is refused. That holds with ditto
   marks too, in one column or several.
8. The odds and wording from matches are exactly those for the same games typed as letters.
9. A team's "best" is its true best. The games that "When" spans support the claim, and it says "still
   going" just when `--current` would accept it.
10. A caption is one line that's never longer than WIDTH, and any wording or figure in it is the one
    that the report would give.
11. Names that differ only in capitals, spacing, unseen characters, or the apostrophes and hyphens that
    README.md lists are one team, and no team is nameless.
12. The caution that the odds can't judge the claim appears just when the team's own chance is 100%.

## Other rules
These are the ones that neither SPEC.md nor README.md gives.

### Claims and chances
- "At least as striking" is the claim as it was made, or better, and of the same kind. If a team won
  nine in a row and the claim is eight, runs of eight or more are counted.
- A season is the games that were entered and are counted. Games still to be played aren't guessed at.
- A draw ends a winning streak, and takes up a place in a window.
- `--wins 3 --within 3` is a run and not a hot spell, so "When" spans the whole run.
- A team that has played fewer games than the window can't make the claim. It still counts toward the
  league-wide chance if it has that many wins, since it needed fewer games.
- A claim that the season doesn't have at all is refused for that reason, with or without `--current`.
- The exact chance is compared with the thresholds, and not the rounded one. A chance that's exactly on
  a threshold gets the milder wording.
- A chance of 1 in 10 or less is said as "1 in N", with N rounded down to two digits. A larger one is
  a percentage, rounded up.

### Options
- If an option is given twice, the last one counts.
- A whole number of 2^63 or more is out of range, for WIDTH too.
- A threshold is written as 0.5% or 1/200. A bare number is a mistake, as is a `--remarkable` that's
  above `--unusual`.
- No window is refused for its length alone, and there's no limit on time.

### Names
- A team is named in full. Accents make a difference, and Turkish İ and ı aren't paired with i and I.
- A line break is LF, CR LF, CR, a vertical tab, a form feed, U+0085, U+2028 or U+2029. So CR LF in a
  name is printed as one space.
- A printed name keeps the unseen characters that aren't controls or direction marks, such as U+200B.
- In letters, a name can't have a colon or start with `#`. In matches, it can.

### Letters
- A line ends at LF or CR LF, and may start with a byte order mark, so that files can be joined.
- A line that starts with `#` and has a colon is a comment only if a space, a tab or another `#` comes
  next. So `#1 Duke: WWL` is a mistake.
- After an unseen character, other than a byte order mark, `#` is part of a name and starts no comment.
- A team that's listed twice, or with no results, is a mistake in the results.
- If the league's wins don't equal its losses, or its draws don't pair up, the report cautions that
  something may be missing. It still answers, since teams may have played outside their league.

### Matches
- The first mistake in the file is the one that's told. A row that takes several lines is told by its
  first, and blank lines count toward the number.
- A row ends at LF or CR LF, and a bare CR outside quotes is a mistake. Only the file's start may have
  a byte order mark.
- Spaces of any kind are ignored around a value, and plain ones and tabs outside its quotes too. A row
  whose values are all empty is a blank line, wherever it is and however many values it has.
- The values that count as one for stray quotes start with a comma, CR or LF, and end with a comma or
  LF, once plain spaces and tabs are set aside. Real notes of that shape can be refused too.
- A score is plain digits, of any length. `07` is 7, and `+7` and `7.0` are mistakes.
- A row repeats another if it has the same date, teams and scores, however they're written, and just
  the same text in each other column. Unplayed rows may repeat.
- A match with no scores is unplayed, and not later, whatever its date. Today's date plays no part.
- Every row counts toward a team's order, its spelling and the caution, even one that isn't counted.
  So the caution can name a team that isn't in the table.
- With `--venue`, "last games" and "games ago" are of that venue's games alone.
- A file with no matches, or a team that no row names, is a mistake and not a refusal.

### Captions
- Several plain spaces in a row separate two words, and stay as they are between those that are kept.
  Any other kind of space is part of a word.
- The dots replace just one colon or comma, and no other mark, so "St." is cut as "St....".
- A caution is a line of its own on standard error, with no "streak:" before it.
