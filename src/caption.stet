// One line for on-screen graphics, where space is fixed.
import ./assessment { Assessment }
import ./report
import ./rounding
import ./schedule { Venue }

pub type Width = Int where 40 <= it, "has to be 40 or more"

// The caption, without its line's end.
pub fn text(assessed: Assessment, venue: Venue?, width: Width) -> Text {
  subject = assessed.subject
  fit(
    "{report.claim_in_words(subject.feat, venue)} for {subject.teams[subject.claimant].name}",
    assessed.wording.phrase,
    rounding.round(assessed.league_chance).text(),
    width,
  )
}

fn fit(opening: Str, wording: Str, figure: Str, width: Width) -> Text {
  whole = "{opening} {wording}: {figure} league-wide, if teams are independent"
  if whole.char_count() <= width { return whole }

  // The league-wide chance is never given without its assumption. That comes last, so any cut
  // loses it, and the figure has to go too.
  without_figure = "{opening} {wording}..."
  if without_figure.char_count() <= width { without_figure } else { shorten(opening, width) }
}

// Keeps as many words as fit with dots after them.
fn shorten(words: Str, width: Width) -> Text {
  for last in reverse 0..words.size {
    end = last + 1
    if words[last] == ' ' or (end < words.size and words[end] != ' ') { continue }

    kept = if words[last] is ':' | ',' { words[..last] } else { words[..end] }
    if kept.char_count() + 3 <= width { return "{kept}..." }
  }

  panic("a caption opens with a number, which fits in any width")
}
