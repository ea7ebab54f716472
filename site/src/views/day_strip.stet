import ../rules/calendar { Meeting }
import ../rules/day { Use }
import ../rules/pieces { Piece, pieces }
import ../rules/times { Span, slot_minutes, slots_a_day }
import ../words

fn describe(piece: Piece, meetings: [Meeting]) -> Text? {
  length = words.duration(piece.span.size() * slot_minutes)
  names = meetings.filter(it => it.times.span.overlaps(piece.span)).map(it => it.name)
  what = match piece.use {
    :off => return none
    :meeting => if names.is_empty() { "{length} of meetings" } else { words.listed(names) }
    :scrap => "a scrap of {length}"
    :focus => "{length} of focus time"
  }

  "{words.hours(piece.span)}: {what}"
}

fn describe_protected(span: Span) -> Text { "{words.hours(span)}: protected" }

fn percent_of_day(slots: Int) -> F64 { F64(slots * 100) / F64(slots_a_day) }

// One person's day, from 08:00 on the left to 18:00 on the right. Their `meetings` that day are
// only used to name the pieces. The keyboard can't point at a piece, so it's told of them all.
pub view DayStrip(
  uses: [Use],
  meetings: [Meeting] = [],
  protected: [Span] = [],
  shows_lengths: Bool = false,
) {
  parts = pieces(uses)
  described = parts.filter_map(piece => describe(piece, meetings))
  working = if described.is_empty() { words.use_name(:off) } else { described.join("; ") }
  summary = working + protected.map(span => "; {describe_protected(span)}").join("")

  <span class="day-strip" role="img" tabindex="0" aria-label={summary} data-tip={summary}>
    for piece in parts key piece.span.start {
      <span
        class="piece use-{piece.use.name}"
        style.flex-grow={piece.span.size()}
        data-tip={describe(piece, meetings)}
      >
        if shows_lengths and piece.use != :off and piece.span.size() >= 6 {
          {words.duration(piece.span.size() * slot_minutes)}
        }
      </span>
    }
    for span in protected key span.start {
      <span
        class="protected-time"
        style.left="{percent_of_day(span.start)}%"
        style.width="{percent_of_day(span.size())}%"
        data-tip={describe_protected(span)}
      ></span>
    }
  </span>
}
