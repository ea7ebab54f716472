// The calendars and the plan, which are kept in the browser.
import router
import storage
import widgets/toasts
import ../messages
import ../rules/calendar { Calendar }
import ../rules/plan { Plan }
import ../rules/reader { first_mistake }
import ../rules/setbacks { Misfit, settle }
import ../rules/steps { Setbacks, Step, Workspace, calendar_from }
import ../sample { sample_text }
import ./history

live saved = storage.slot("workspace", Workspace {}, on.outside_change: history.forget())

pub live text: Text = @saved.value.text else sample_text

// The sample stands in while the text has a mistake, or what's saved isn't a workspace at all. In
// the second case, a tab that was already open goes on with the calendars that it had.
pub live mistake = first_mistake(@text)
pub live is_damaged = @saved.is_unreadable and @saved.value.text is none

// The calendars as they were written, and their meetings as the plan leaves them.
pub live original = calendar_from(@text)
pub live planned = @plan.apply(@original.people, @original.meetings)

// A saved plan may not have been through the steps, so it's only shown once its misfits have gone.
live settled = settled_plan(@saved.value.plan, @original)
pub live plan = @settled.0
pub live misfits = @settled.1

fn settled_plan(take given: Plan, calendar: Calendar) -> (Plan, List<Misfit>) {
  sent_back = settle(edit given, calendar)
  (given, sent_back)
}

// While the sample stands in, they stay saved, since they may fit the calendars once those are
// mended.
task watch_saved_plan {
  run while @mistake is none and not @misfits.is_empty()

  save_settled()
}

// There's no Undo for this, and nobody asked for it, so its toast stays until it's dismissed.
fn save_settled() {
  stale = @saved.change(it => it.settle())
  if not stale.is_empty() { toasts.show(messages.stale_plan(stale), duration: 0s) }
}

// After a save has failed, this tab has the only copy of the change.
task protect_unsaved {
  run while @saved.has_failed

  await router.ask_before_leaving("Your latest changes couldn't be saved. Leave anyway?")
}

// This and the next two are for history.stet. The claim in app.stet stops others saving with them.
pub fn contents() -> Workspace { @saved.value }

// Returns none if the step is refused.
pub fn save_step(step: Step) -> Setbacks? { @saved.change(it => it.take_step(step)) }

// `set` would write over another tab's work, which this one stops hearing of once a save has
// failed.
pub fn restore(version: Workspace) { @saved.change(it => it = copy version) }

// A tab that was frozen, or in the back/forward cache, hasn't heard what the others have saved.
pub fn catch_up() { @saved.read_again() }
