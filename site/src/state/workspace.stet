// The calendars and the plan, which are kept in the browser.
import json { Json }
import storage
import ../rules/calendar { Calendar }
import ../rules/plan { Plan }
import ../rules/reader { read_calendar }
import ../sample { sample_text }

// There's no text unless someone has edited the calendars.
data Workspace is Json { text: Text? = none, plan: Plan = Plan {} }

live saved = storage.slot("workspace", Workspace {})

pub live text: Text = @saved.value.text else sample_text
pub live plan = @saved.value.plan

// The calendars as they were written, and their meetings as the plan leaves them.
pub live original = read_or_sample(@text)
pub live meetings = @plan.apply(@original.meetings)

// Only text that reads is ever saved, but someone may have changed the browser's storage by hand.
fn read_or_sample(written: Str) -> Calendar {
  read_calendar(written) catch _ {
    read_calendar(sample_text) catch _ { panic("the sample is tested") }
  }
}
