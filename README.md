# Is That Streak Remarkable

A command that tells a statistics desk the exact chance of a streak or a hot spell appearing
anywhere in a team's season, or anywhere in its league.
