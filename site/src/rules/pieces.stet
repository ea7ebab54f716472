// A divided day as a few long pieces, which is how people see it.
import ./day { Use }
import ./times { Span, slots_a_day }

pub data Piece { use: Use, span: Span }

// The unbroken runs of one use, in order.
pub fn pieces(uses: [Use]) -> List<Piece> {
  require uses.size == slots_a_day
  claim result.first()?.span.start == 0 and result.last()?.span.end == slots_a_day
  claim every piece in result {
    every slot in piece.span.start..piece.span.end { uses[slot] == piece.use }
  }

  claim every i in 1..result.size {
    result[i - 1].span.end == result[i].span.start and result[i - 1].use != result[i].use
  }

  var found = List<Piece>(), start = 0
  for end in 1..=slots_a_day {
    if end < slots_a_day and uses[end] == uses[start] { continue }
    found.push(Piece { use: uses[start], span: Span { start, end } })
    start = end
  }

  found
}

test "a day's pieces change where its use does" {
  uses = List.filled(4, Use.off) + List.filled(35, Use.focus) + [Use.meeting]
  expect pieces(uses).map(piece => (piece.use, piece.span.start, piece.span.end))
    == [(:off, 0, 4), (:focus, 4, 39), (:meeting, 39, 40)]
}
