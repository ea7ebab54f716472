import ../rules/calendar { Meeting }
import ../rules/day { Use }
import ../rules/pieces { Piece, pieces }
import ../rules/times { slot_minutes }
import ../words

fn describe(piece: Piece, meetings: [Meeting]) -> Text? {
  length = words.duration(piece.span.size() * slot_minutes)
  names = meetings.filter(it => it.times.span.overlaps(piece.span)).map(it => it.name)
  what = match piece.use {
    :off => return none
    :meeting => if names.is_empty() { "{length} of meetings" } else { words.listed(names) }
    :scrap => "a scrap of {length}"
    :focus => "{length} of focus time"
  }

  "{words.hours(piece.span)}: {what}"
}

// One person's day, from 08:00 on the left to 18:00 on the right. Their `meetings` that day are
// only used to name the pieces. The keyboard can't point at a piece, so it's told of them all.
pub view DayStrip(uses: [Use], meetings: [Meeting] = [], shows_lengths: Bool = false) {
  parts = pieces(uses)
  described = parts.filter_map(piece => describe(piece, meetings))
  summary = if described.is_empty() { words.use_name(:off) } else { described.join("; ") }

  <span class="day-strip" role="img" tabindex="0" aria-label={summary} data-tip={summary}>
    for piece in parts key piece.span.start {
      <span
        class="piece use-{piece.use.name}"
        style.flex-grow={piece.span.size()}
        data-tip={describe(piece, meetings)}
      >
        if shows_lengths and piece.use != :off and piece.span.size() >= 6 {
          {words.duration(piece.span.size() * slot_minutes)}
        }
      </span>
    }
  </span>
}
