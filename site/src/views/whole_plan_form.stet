// The button that makes a whole plan, with its limit, its progress and Stop.
import icons { Icon }
import ../rules/draft { MoveLimit }
import ../state/planner
import ../words
import ./once_button { OnceButton }

pub view WholePlanForm() {
  var limit: MoveLimit? = 8

  <form
    class="whole-plan"
    aria-label="Whole plan"
    tabindex="-1"
    on.submit={if @limit is some(chosen) { planner.make_plan(chosen) }}
  >
    <button
      aria-busy={planner.progress is not none}
      data-tip="Makes one best move after another, and leaves your own changes alone"
    >
      <Icon name={icons.list_checks}/>"Make a whole plan"
    </button>
    <label>
      <span>"Most meetings to move"</span>
      <input inputmode="numeric" required value={edit @limit}/>
    </label>
    <div class="progress">
      if planner.progress is some(draft) {
        <OnceButton type="button" class="small" on.press={planner.stop()}>"Stop"</OnceButton>
        <progress aria-label="Moves found" max={draft.limit} value={draft.moved}></progress>
      }
      <span role="status">
        if planner.progress is some(draft) {
          "Found {draft.moved} of up to {draft.limit}, for {words.weekly_gain(draft.restores)}"
        }
      </span>
    </div>
  </form>
}
