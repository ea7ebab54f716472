// The calendars and the plan, which are kept in the browser.
import router
import storage
import extra/undo { History }
import widgets/toasts
import ../rules/setbacks { Setbacks, setbacks }
import ../rules/steps { Step, Workspace, calendar_from }
import ../rules/times { Times }
import ../sample { sample_text }
import ../words

live saved = storage.slot("workspace", Workspace {}, on.outside_change: forget_history())

pub live text: Text = @saved.value.text else sample_text
pub live plan = @saved.value.plan

// The calendars as they were written, and their meetings as the plan leaves them.
pub live original = calendar_from(@text)
pub live meetings = @plan.apply(@original.meetings)

var history = History<Workspace>.new()

pub live can_undo = @history.can_undo()
pub live can_redo = @history.can_redo()

// After a save has failed, this tab has the only copy of the change.
task protect_unsaved {
  run while @saved.has_failed

  await router.ask_before_leaving("Your latest changes couldn't be saved. Leave anyway?")
}

pub fn move(name: Str, times: Times) {
  update(:move(name, times), "{name} moved to {words.when(times)}.")
}

pub fn remove(name: Str) { update(:remove(name), "{name} removed.") }
pub fn put_back(name: Str) { update(:put_back(name), "{name} put back.") }

pub fn clear_plan() {
  update(:put_all_back, "All the meetings are back where they began.")
}

// The text has to be one that can be read. Returns false if the calendars are no longer `seen`.
pub fn replace_calendars(seen: Str, written: Str) -> Bool {
  update(:rewrite(seen, written), "The calendars have changed.")
}

pub fn undo() {
  catch_up()
  var now = copy @saved.value
  if @history.undo(edit now) { restore(now) }
  announce.stop()
}

pub fn redo() {
  catch_up()
  var now = copy @saved.value
  if @history.redo(edit now) { restore(now) }
  announce.stop()
}

// `set` would write over another tab's work, which this one stops hearing of once a save has
// failed.
fn restore(version: Workspace) { @saved.change(it => it = copy version) }

// Saves a step so that it can be undone. The page only offers steps that can be taken, so one
// that's refused was overtaken by another tab's.
fn update(step: Step, message: Str) -> ignorable Bool {
  catch_up()
  before = copy @saved.value
  if not @saved.change(it => it.take_step(step)) {
    toasts.show("Something changed in another tab, so that wasn't done.")
    return false
  }

  @history.record(before)
  announce(with_warnings(message, setbacks(before, @saved.value)))
  true
}

fn with_warnings(message: Str, found: Setbacks) -> Text {
  var said: Text = message
  if not found.dropped.is_empty() {
    said.add(" Dropped from your plan: {words.listed(found.dropped)}.")
  }

  if not found.spoiled.is_empty() {
    said.add(" Not everyone is free any more for {words.listed(found.spoiled)}.")
  }

  said
}

// A tab that was frozen, or in the back/forward cache, hasn't heard what the others have saved.
pub fn catch_up() { @saved.read_again() }

// Undoing past another tab's change would erase it.
fn forget_history() {
  @history.clear()
  announce.stop()
}

// Each toast replaces the last, so its button always undoes the change that it names.
action announce(message: Text) {
  restart if running

  if await toasts.show_with_button(message, "Undo that", duration: 6s) { undo() }
}
