// What the page keeps in the browser.
import json { Json }
import ../sample { sample_text }
import ./plan { Plan }

// There's no text unless someone has edited the calendars. Until then, they're the sample.
pub data Workspace is Json { text: Text? = none, plan: Plan = Plan {} }

pub fn Workspace.calendar_text(self) -> Text {
  claim if @text is some(own) { result == own } else { result == sample_text }

  @text else sample_text
}

pub fn Workspace.set_calendar_text(edit self, text: Str) {
  claim @calendar_text() == text and identical(@plan, old @plan)

  @text = if text == sample_text { none } else { text }
}
