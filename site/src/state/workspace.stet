// The calendars and the plan, which are kept in the browser.
import router
import storage
import widgets/toasts
import ../messages
import ../rules/calendar { Calendar }
import ../rules/plan { Plan }
import ../rules/reader { first_mistake }
import ../rules/saved { Workspace }
import ../rules/setbacks { Misfit, settle }
import ../rules/stand_in { shown_calendar }
import ../rules/steps { Setbacks, Step, take_step }
import ./history

live saved = storage.slot("workspace", Workspace {}, on.outside_change: history.forget())

pub live text: Text = @saved.value.calendar_text()

// The sample stands in while there's a mistake (rules/stand_in.stet).
pub live mistake = first_mistake(@text)

// What's saved isn't a workspace at all, so the page has an empty one. A tab that was already open
// goes on with the calendars that it had.
pub live is_damaged = @saved.is_unreadable and @saved.value.text is none

// The calendars as they were written, and their meetings as the plan leaves them.
pub live original = shown_calendar(@text)
pub live planned = @plan.apply(@original.people, @original.meetings)

// A saved plan may not have been through the steps, so it's only shown once its misfits have gone.
live settled = settled_plan(@saved.value.plan, @original)
pub live plan = @settled.0
pub live misfits = @settled.1

fn settled_plan(take given: Plan, calendar: Calendar) -> (Plan, List<Misfit>) {
  sent_back = settle(edit given, calendar)
  (given, sent_back)
}

// What only fails to fit the sample stays saved.
task watch_saved_plan {
  run while @mistake is none and not @misfits.is_empty()

  save_settled()
}

// There's no Undo for this, and nobody asked for it, so its toast stays until it's dismissed.
fn save_settled() {
  stale = @saved.change(it => settle(edit it.plan, shown_calendar(it.calendar_text())))
  if not stale.is_empty() { toasts.show(messages.stale_plan(stale), duration: 0s) }
}

// After a save has failed, this tab has the only copy of the change.
task protect_unsaved {
  run while @saved.has_failed

  await router.ask_before_leaving("Your latest changes couldn't be saved. Leave anyway?")
}

// This and the next two are for history.stet. The claim in app.stet stops others saving with them.
pub fn contents() -> Workspace { @saved.value }

// Returns none if the step is refused.
pub fn save_step(step: Step) -> Setbacks? { @saved.change(it => take_step(edit it, step)) }

// `set` would write over another tab's work, which this one stops hearing of once a save has
// failed.
pub fn restore(version: Workspace) { @saved.change(it => it = copy version) }

// A tab that was frozen, or in the back/forward cache, hasn't heard what the others have saved.
pub fn catch_up() { @saved.read_again() }
