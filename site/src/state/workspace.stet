// The calendars and the plan, which are kept in the browser.
import router
import storage
import extra/undo { History }
import widgets/dialog
import widgets/toasts
import ../messages
import ../rules/calendar { Calendar }
import ../rules/draft { Draft }
import ../rules/plan { Plan }
import ../rules/reader { first_mistake }
import ../rules/setbacks { Misfit, settle }
import ../rules/steps { Setbacks, Step, Workspace, calendar_from }
import ../rules/times { Times }
import ../sample { sample_text }

live saved = storage.slot("workspace", Workspace {}, on.outside_change: forget_history())

pub live text: Text = @saved.value.text else sample_text

// The sample stands in while the text has a mistake, or what's saved isn't a workspace at all. In
// the second case, a tab that was already open goes on with the calendars that it had.
pub live mistake = first_mistake(@text)
pub live is_damaged = @saved.is_unreadable and @saved.value.text is none

// Whether or not they can be read.
pub live has_own_calendars = @text != sample_text or @is_damaged

// The calendars as they were written, and their meetings as the plan leaves them.
pub live original = calendar_from(@text)
pub live meetings = @plan.apply(@original.people, @original.meetings)

// A saved plan may not have been through the steps, so it's only shown once its misfits have gone.
live settled = settled_plan(@saved.value.plan, @original)
pub live plan = @settled.0
pub live misfits = @settled.1

fn settled_plan(take given: Plan, calendar: Calendar) -> (Plan, List<Misfit>) {
  sent_back = settle(edit given, calendar)
  (given, sent_back)
}

// While the sample stands in, they stay saved, since they may fit the calendars once those are
// mended.
task watch_saved_plan {
  run while @mistake is none and not @misfits.is_empty()

  save_settled()
}

// There's no Undo for this, and nobody asked for it, so its toast stays until it's dismissed.
fn save_settled() {
  stale = @saved.change(it => it.settle())
  if not stale.is_empty() { toasts.show(messages.stale_plan(stale), duration: 0s) }
}

// If the step that made a version sent moves back, `warning` is its message, for Redo to repeat.
data Version { workspace: Workspace, warning: Text? }

var history = History<Version>.new()
var warning: Text? = none

fn current() -> Version { Version { workspace: @saved.value, warning: @warning } }

pub live can_undo = @history.can_undo()
pub live can_redo = @history.can_redo()

// After a save has failed, this tab has the only copy of the change.
task protect_unsaved {
  run while @saved.has_failed

  await router.ask_before_leaving("Your latest changes couldn't be saved. Leave anyway?")
}

pub fn may_lose_own() -> Bool {
  await dialog.confirm(
    "Replace your calendars with the sample?",
    accept: "Replace",
    decline: "Keep mine",
    is_destructive: true,
  )
}

// The calendars that Undo would leave.
fn text_before() -> Text {
  var version = current()
  if not @history.undo(edit version) { return @text }
  text_then = copy version.workspace.text
  @history.redo(edit version)
  text_then else sample_text
}

pub action undo() {
  skip if running

  catch_up()

  // Redo would then have the only copy, which a reload or the next step erases.
  if @text != sample_text and text_before() == sample_text {
    if not await may_lose_own() { return }
    catch_up()
  }

  var now = current()
  if @history.undo(edit now) { restore(now) }
  announce.stop()
}

pub fn redo() {
  catch_up()
  var now = current()
  announce.stop()
  if not @history.redo(edit now) { return }
  restore(now)
  if now.warning is some(message) { announce(message, stays: true) }
}

// `set` would write over another tab's work, which this one stops hearing of once a save has
// failed.
fn restore(version: Version) {
  @saved.change(it => it = copy version.workspace)
  @warning = version.warning
}

// Saves a step so that it can be undone, and tells of it. Returns false if it's refused.
pub fn take_step(step: Step, remark: Text? = none) -> ignorable Bool {
  catch_up()
  before = current()
  found = @saved.change(it => it.take_step(step)) else {
    toasts.show(messages.step_refused)
    return false
  }

  @history.record(before)
  has_sent_back = not (found.stale.is_empty() and found.spoiled.is_empty())
  message = messages.step_taken(step, found, remark)
  @warning = if has_sent_back { message } else { none }

  // A whole plan can take a while, so its message stays for someone who has looked away.
  announce(message, stays: has_sent_back or step is :adopt(_))
  true
}

// A tab that was frozen, or in the back/forward cache, hasn't heard what the others have saved.
pub fn catch_up() { @saved.read_again() }

// Undoing past another tab's change would erase it.
fn forget_history() {
  @history.clear()
  announce.stop()
}

// Each toast replaces the last, so its button always undoes the change that it names.
action announce(message: Text, stays: Bool = false) {
  restart if running

  duration = if stays { 0s } else { 6s }
  if await toasts.show_with_button(message, "Undo that", duration: duration) { undo() }
}
