// Makes the best move among the ranked meetings. The search takes one meeting at a time, so that
// the page can draw between them.
import widgets/toasts
import ../rules/best_move { Move, best_move_of, choose_move }
import ./history
import ./scope
import ./selection
import ./workspace

pub action make_best_move() {
  skip if running

  (calendar, planned, length) =
    (copy workspace.original, copy workspace.planned, scope.focus_length)
  var moves = List<Move>()
  for charge in copy selection.ranking {
    if best_move_of(charge.meeting, calendar.people, planned, length) is some(move) {
      moves.push(move)
    }

    await sleep(1ms)
  }

  // What was found may no longer fit, or may now make someone lose out.
  workspace.catch_up()
  if (workspace.original, workspace.planned, scope.focus_length) != (calendar, planned, length) {
    return toasts.show("Something changed during the search, so nothing was moved.")
  }

  match choose_move(moves) {
    none => toasts.show("None of these meetings has a better time where nobody loses out.")
    some(best) => history.take_step(:move(best.name, best.suggestion.times))
  }
}
