# Notes

## Open questions about the spec
- **What are the desk's thresholds?** The spec doesn't give them. They are options, and until the
  desk says otherwise a league-wide chance below 1% is "remarkable" and one below 10% is "unusual".
- **What is "at least as striking"?** Here it is the claim as it was made, or better, and of the
  same kind. If a team won nine in a row and the claim is eight, runs of eight or more are counted.
- **How short is a "short window"?** No length is refused as such. But exact counting grows steeply
  with the window, so the command stops at once if it would need more memory than `--memory` allows,
  which is 4 GB unless the desk says more. There's no limit on time, and a window that just fits,
  such as 45 wins in 50 games, can take the desk's whole minute.
- **May a team be commented out?** `# Rovers: WWL` leaves Rovers out of the league, and so does
  `# 1 Duke: WWL`. Only the table, the league's size and perhaps the caution show it. The alternative
  is to refuse any comment that reads as a team.

## Rules that must always hold
1. A rearrangement counts once, however many qualifying streaks it has, and none is missed.
2. Every rearrangement keeps the team's true totals of wins, draws and losses.
3. A claim that the results don't support is refused, and gets no sentence for air.
4. The league-wide chance is exactly the chance that at least one team does it, if teams are
   independent. Wherever it's given, that assumption is named.
5. The wording follows the desk's thresholds, by the league-wide chance and never the team's own.
6. Rounding never makes a streak sound rarer than it is.
7. Every team and every result that's entered is read, in order, or else the results are refused.
8. A threshold is the chance that was typed, and a team's "best" is its true best.

## Other rules
- A season is the games that were entered. Games still to be played aren't counted or guessed at.
- A line ends at LF or CR LF. One with another kind of line break inside it, such as a bare CR, is a
  mistake in the results.
- A line that starts with `#` and has a colon is a comment only if a space, a tab or another `#` comes
  next. So `#1 Duke: WWL` is a mistake in the results, since a name can't start with `#`.
- A draw ends a winning streak, and takes up a place in a window.
- A claim of wins within more games than the team has played is refused. Another team that has played
  fewer games than the window counts if it has that many wins, since it needed fewer games.
- A chance that's exactly on a threshold gets the milder wording. The exact chance is compared, and
  not the rounded one.
- If an option is given twice, the last one counts.
- A threshold is written as 0.5% or 1/200. A bare number is refused, as is a `--remarkable` that's
  above `--unusual`.
- A chance of 1 in 10 or less is said as "1 in N", with N rounded down to two digits. A larger one is
  a percentage, rounded up.
- A team is named in full, and its name can't have a colon. Capitals, the kind and number of spaces
  between words, and unseen characters make no difference. But accents do, and Turkish İ and ı aren't
  paired with i and I.
- A team that's listed twice, or with no results, is a mistake in the results.
- Any line may start with a byte order mark, so that files can be joined.
- If the league's wins don't equal its losses, or its draws don't pair up, the report cautions that
  something may be missing. It still answers, since teams may have played outside their league.
