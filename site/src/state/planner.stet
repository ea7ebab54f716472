// Makes a whole plan. The search runs in a worker, so the page stays usable meanwhile.
import worker
import widgets/toasts
import ../rules/draft { Draft, MoveLimit }
import ./history
import ./scope
import ./workspace

// The moves that have been found so far, and the calendars' text when the search began.
data Search { draft: Draft, text: Text }

var search: Search? = none

pub live progress: Draft? = if make_plan.running { @search?.draft } else { none }

live is_outdated = @search is some(begun)
  and (begun.text, begun.draft.start, begun.draft.length)
    != (workspace.text, workspace.plan, scope.focus_length)

table Ending | reason: Str {
  full       | "It reached the limit."
  exhausted  | "No more could be found."
  stopped    | "You stopped it."
  no_worker  | "The search couldn't be loaded. Check your connection, or reload the page."
}

pub action make_plan(limit: MoveLimit) {
  skip if running

  offer_again.stop()
  workspace.catch_up()
  (people, region, text) = (copy scope.people, copy scope.region, copy workspace.text)
  var draft = Draft(workspace.original, workspace.plan, scope.focus_length, limit)
  loop {
    @search = Search { draft, text }
    if draft.is_full() { return finish(:full) }
    found = await worker.run(() => draft.extended(people, region)) else return finish(:no_worker)
    draft = found else return finish(:exhausted)
  }
}

pub fn stop() {
  make_plan.stop()
  finish(:stopped)
}

// There's no use in going on, and a change that's then undone still counts.
task watch_for_changes {
  run while make_plan.running and @is_outdated

  stop()
}

fn finish(ending: Ending) {
  workspace.catch_up()
  has_changed = @is_outdated
  draft = (@search.take() else return).draft
  if has_changed { return offer_again(draft.limit) }
  if draft.moved > 0 {
    history.take_step(:adopt(draft), remark: ending.reason)
  } else if ending == :exhausted {
    toasts.show(
      "Nothing was moved. Of these meetings, none that's still unchanged has a better time where nobody loses out."
    )
  } else {
    toasts.show("Nothing was moved. {ending.reason}")
  }
}

// The change may have been made in another tab, so this stays until someone is back to read it.
action offer_again(limit: MoveLimit) {
  restart if running

  message = "The plan, the calendars or the focus length changed meanwhile, so nothing was moved."
  if await toasts.show_with_button(message, "Start again", duration: 0s) { make_plan(limit) }
}
