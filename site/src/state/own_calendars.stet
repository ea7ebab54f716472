// The sample never replaces someone's own calendars without a question, even if they can't be read.
// Whatever could bring the sample back has to check here, and ask.
import widgets/dialog
import ../sample { sample_text }
import ./workspace

// Whether saving this text would put the sample in their place.
pub fn are_lost_by_saving(text: Str) -> Bool {
  text == sample_text and workspace.text != sample_text
}

pub fn ask_to_replace() -> Bool {
  await dialog.confirm(
    "Replace your calendars with the sample?",
    accept: "Replace",
    decline: "Keep mine",
    is_destructive: true,
  )
}

// The same question, asked earlier: when the editor is about to load the sample's text.
pub fn ask_to_start_from_sample(has_edits: Bool) -> Bool {
  edits = if has_edits { " Your edits would be discarded." } else { "" }
  await dialog.confirm(
    "Start from the sample?",
    detail: "Your saved calendars would be replaced when you use the new ones.{edits}",
    accept: "Load the sample",
    decline: "Keep editing",
    is_destructive: true,
  )
}
