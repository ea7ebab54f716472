// Takes steps, tells of them, and undoes and redoes them.
import extra/undo { History }
import widgets/toasts
import ../messages
import ../rules/saved { Workspace }
import ../rules/steps { Step }
import ./own_calendars
import ./workspace

// What has to be known of the step that made a version: the calendars that undoing it would leave,
// and its message if it sent moves back, for Redo to repeat.
data Origin { text_before: Text, warning: Text? }

// The version that the page opened with has no origin.
data Version { workspace: Workspace, origin: Origin? }

var versions = History<Version>.new()
var origin: Origin? = none

fn current() -> Version { Version { workspace: workspace.contents(), origin: @origin } }

pub live can_undo = @versions.can_undo()
pub live can_redo = @versions.can_redo()

// Saves a step so that it can be undone, and tells of it. Returns false if it's refused.
pub fn take_step(step: Step, remark: Text? = none) -> ignorable Bool {
  workspace.catch_up()
  (before, text_before) = (current(), copy workspace.text)
  found = workspace.save_step(step) else {
    toasts.show(messages.step_refused)
    return false
  }

  @versions.record(before)
  has_sent_back = not (found.stale.is_empty() and found.spoiled.is_empty())
  message = messages.step_taken(step, found, remark)
  @origin = Origin { text_before, warning: if has_sent_back { message } else { none } }

  // A whole plan can take a while, so its message stays for someone who has looked away.
  announce(message, stays: has_sent_back or step is :adopt(_))
  true
}

pub action undo() {
  skip if running

  workspace.catch_up()

  // Redo would then have the only copy, which a reload or the next step erases.
  if @can_undo and @origin is some(step) and own_calendars.are_lost_by_saving(step.text_before) {
    if not await own_calendars.ask_to_replace() { return }
    workspace.catch_up()
  }

  var now = current()
  if @versions.undo(edit now) { restore(now) }
  announce.stop()
}

pub fn redo() {
  workspace.catch_up()
  var now = current()
  announce.stop()
  if not @versions.redo(edit now) { return }
  restore(now)
  if now.origin?.warning is some(message) { announce(message, stays: true) }
}

fn restore(version: Version) {
  workspace.restore(version.workspace)
  @origin = version.origin
}

// Undoing past another tab's change would erase it.
pub fn forget() {
  @versions.clear()
  announce.stop()
}

// Each toast replaces the last, so its button always undoes the change that it names.
action announce(message: Text, stays: Bool = false) {
  restart if running

  duration = if stays { 0s } else { 6s }
  if await toasts.show_with_button(message, "Undo that", duration: duration) { undo() }
}
