import icons { Icon }
import ../state/mover

pub view BestMoveButton() {
  <button
    class="primary"
    aria-busy={mover.make_best_move.running}
    data-tip="Moves the ranked meeting that restores the most, with nobody losing out"
    on.click={mover.make_best_move()}
  >
    <Icon name={icons.sparkles}/>"Make the best move"
  </button>
}
