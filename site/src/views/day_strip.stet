import ../rules/day { Use }
import ../rules/pieces { Piece, pieces }
import ../rules/times { slot_minutes }
import ../words

fn describe(piece: Piece) -> Text? {
  if piece.use == :off { return none }
  "{words.hours(piece.span)}, {words.duration(piece.span.size() * slot_minutes)} of {words.use_name(piece.use).lower_ascii()}"
}

// One person's day, from 08:00 on the left to 18:00 on the right.
pub view DayStrip(uses: [Use], shows_lengths: Bool = false) {
  <span class="day-strip">
    for piece in pieces(uses) key piece.span.start {
      <span
        class="piece use-{piece.use.name}"
        style.flex-grow={piece.span.size()}
        data-tip={describe(piece)}
      >
        if shows_lengths and piece.use != :off and piece.span.size() >= 6 {
          {words.duration(piece.span.size() * slot_minutes)}
        }
      </span>
    }
  </span>
}
