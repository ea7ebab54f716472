// The calendars and the plan, which are kept in the browser.
import json { Json }
import storage
import extra/undo { History }
import widgets/toasts
import ../rules/calendar { Calendar }
import ../rules/plan { Change, Plan }
import ../rules/reader { read_calendar }
import ../rules/times { Times }
import ../sample { sample_text }
import ../words

// There's no text unless someone has edited the calendars.
data Workspace is Json { text: Text? = none, plan: Plan = Plan {} }

live saved = storage.slot("workspace", Workspace {}, on.outside_change: forget_history())

pub live text: Text = @saved.value.text else sample_text
pub live plan = @saved.value.plan

// The calendars as they were written, and their meetings as the plan leaves them.
pub live original = read_or_sample(@text)
pub live meetings = @plan.apply(@original.meetings)

// Only text that reads is ever saved, but someone may have changed the browser's storage by hand.
fn read_or_sample(written: Str) -> Calendar {
  read_calendar(written) catch _ {
    read_calendar(sample_text) catch _ { panic("the sample is tested") }
  }
}

var history = History<Workspace>.new()

pub live can_undo = @history.can_undo()
pub live can_redo = @history.can_redo()

pub fn move(name: Str, times: Times) {
  change_meeting(name, :moved(times))
  announce("{name} moved to {words.when(times)}.")
}

pub fn remove(name: Str) {
  change_meeting(name, :removed)
  announce("{name} removed.")
}

pub fn put_back(name: Str) {
  update(it => it.plan.put_back(name))
  announce("{name} put back.")
}

pub fn clear_plan() {
  update(it => it.plan = Plan {})
  announce("All the meetings are back where they began.")
}

// Does nothing unless the text can be read.
pub fn replace_calendars(written: Str) {
  edited = read_calendar(written) catch _ { return }
  before = copy @original.meetings
  update(it => {
    it.text = if written == sample_text { none } else { written }
    it.plan.carry_over(before, edited.meetings)
  })

  announce("The calendars have changed.")
}

pub fn undo() {
  catch_up()
  var now = copy @saved.value
  if @history.undo(edit now) { @saved.set(now) }
  announce.stop()
}

pub fn redo() {
  catch_up()
  var now = copy @saved.value
  if @history.redo(edit now) { @saved.set(now) }
  announce.stop()
}

fn change_meeting(name: Str, change: Change) {
  meeting = copy @original.meetings.first_where(other => other.name == name) else return
  update(it => it.plan.set(meeting, change))
}

// Saves a change as one step that can be undone.
fn update(make_change: pure fn(edit Workspace)) {
  catch_up()
  @history.record(@saved.value)
  @saved.change(make_change)
}

// A tab that was frozen, or in the back/forward cache, hasn't heard what the others have saved.
fn catch_up() { @saved.read_again() }

// Undoing past another tab's change would erase it.
fn forget_history() {
  @history.clear()
  announce.stop()
}

// Each toast replaces the last, so its button always undoes the change that it names.
action announce(message: Text) {
  restart if running

  if await toasts.show_with_button(message, "Undo that", duration: 6s) { undo() }
}
