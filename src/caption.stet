// One line for on-screen graphics, where space is fixed.
import ./assessment { Assessment }
import ./characters { has_no_controls }
import ./phrases { claim_in_words }
import ./rounding
import ./schedule { Schedule }

pub type Width = Int where 40 <= it, "has to be 40 or more"

// Whether this is the caption on the assessment, with the wording and figure of its sentence for
// air.
pub spec fn is_caption_on(
  line: [u8],
  assessed: Assessment,
  source: Schedule?,
  width: Width,
) -> Bool {
  opaque

  subject = assessed.subject
  is_fitted(
    line,
    claim_in_words(subject.feat, source?.venue).bytes
      + " for ".bytes
      + subject.team().name.spelling.bytes,
    assessed.wording.phrase,
    rounding.round(assessed.league_chance).in_words(),
    width,
  )
}

// Whether this is the whole caption if that fits, and otherwise as much before the figure as fits.
spec fn is_fitted(line: [u8], opening: [u8], wording: [u8], figure: [u8], width: Width) -> Bool {
  before_figure = opening + " ".bytes + wording
  whole = before_figure + ": ".bytes + figure + " league-wide, if teams are independent".bytes
  if whole.char_count() <= width { return line == whole }
  if (before_figure + "...".bytes).char_count() <= width {
    return line == before_figure + "...".bytes
  }

  is_shortened(line, opening, width)
}

// Whether this stops after one of the words, and would be too long if it stopped after a later one.
spec fn is_shortened(line: [u8], words: [u8], width: Width) -> Bool {
  any end in 0..=words.size {
    ends_word(words, end)
      and line == with_dots(words[..end])
      and is_too_long_after(words, end, width)
  }
}

spec fn is_too_long_after(words: [u8], end: Int, width: Width) -> Bool {
  every later in end + 1..=words.size {
    if ends_word(words, later) { with_dots(words[..later]).char_count() > width }
  }
}

spec fn ends_word(words: [u8], end: Int) -> Bool {
  0 < end <= words.size and words[end - 1] != ' ' and (end == words.size or words[end] == ' ')
}

spec fn with_dots(kept: [u8]) -> [u8] {
  (if kept.last() is some(':' | ',') { kept[..kept.size - 1] } else { kept }) + "...".bytes
}

// The caption, without its line's end. The schedule is the one that the teams came from, or none if
// they were entered as letters.
pub fn text(assessed: Assessment, source: Schedule?, width: Width) -> Text {
  claim is_caption_on(result, assessed, source, width)
  claim result.char_count() <= width and has_no_controls(result)

  subject = assessed.subject
  fit(
    "{claim_in_words(subject.feat, source?.venue)} for {subject.team().name.spelling}",
    assessed.wording.phrase,
    rounding.round(assessed.league_chance).text(),
    width,
  )
}

fn fit(opening: Str, wording: Str, figure: Str, width: Width) -> Text {
  claim is_fitted(result, opening, wording, figure, width)
  claim result.char_count() <= width
  claim if has_no_controls(opening) and has_no_controls(wording) and has_no_controls(figure) {
    has_no_controls(result)
  }

  // Viewers never see any of the figure without the assumption.
  claim result.ends_with("if teams are independent")
    or (result.ends_with("...")
      and result.bytes[..result.size - 3].is_prefix_of(opening.bytes + " ".bytes + wording.bytes))

  whole = "{opening} {wording}: {figure} league-wide, if teams are independent"
  if whole.char_count() <= width { return whole }

  // The league-wide chance is never given without its assumption. That comes last, so any cut
  // loses it, and the figure has to go too.
  without_figure = "{opening} {wording}..."
  if without_figure.char_count() <= width { without_figure } else { shorten(opening, width) }
}

// Keeps as many words as fit with dots after them.
fn shorten(words: Str, width: Width) -> Text {
  claim is_shortened(result, words, width)
  claim result.char_count() <= width

  for last in reverse 0..words.size {
    // None of the longer cuts fits.
    invariant is_too_long_after(words, last, width)

    end = last + 1
    if words[last] == ' ' or (end < words.size and words[end] != ' ') { continue }

    kept = if words[last] is ':' | ',' { words[..last] } else { words[..end] }
    line = "{kept}..."
    if line.char_count() <= width { return line }
  }

  panic("a caption opens with a number, which fits in any width")
}
