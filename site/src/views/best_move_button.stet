import icons { Icon }
import widgets/toasts
import ../rules/best_move { Move, best_move_of }
import ../state/scope
import ../state/selection
import ../state/workspace

// Searches the ranked meetings, and lets the page draw between them.
action make_best_move() {
  skip if running

  (calendar, meetings, length) =
    (copy workspace.original, copy workspace.meetings, scope.focus_length)
  var moves = List<Move>()
  for charge in copy selection.ranking {
    if best_move_of(charge.meeting, calendar.people, meetings, length) is some(move) {
      moves.push(move)
    }

    await sleep(1ms)
  }

  // What was found may no longer fit, or may now make someone lose out.
  workspace.catch_up()
  if (workspace.original, workspace.meetings, scope.focus_length) != (calendar, meetings, length) {
    return toasts.show("Something changed during the search, so nothing was moved.")
  }

  match moves.max_by(move => move.suggestion.restores) {
    none => toasts.show("None of these meetings has a better time where nobody loses out.")
    some(best) => workspace.move(best.name, best.suggestion.times)
  }
}

pub view BestMoveButton() {
  <button
    class="primary"
    aria-busy={make_best_move.running}
    data-tip="Moves the ranked meeting that restores the most, with nobody losing out"
    on.click={make_best_move()}
  >
    <Icon name={icons.sparkles}/>"Make the best move"
  </button>
}
