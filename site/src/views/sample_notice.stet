// Says so for as long as the sample is standing in for what was saved.
import ../messages
import ../state/workspace

pub view SampleNotice() {
  if workspace.mistake is some(found) {
    <div class="alert warning sample-notice" role="alert">
      <p>
        "This is the sample, in place of your saved calendars, which can't be read. They've been "
        "kept, and you can mend them in “Edit the calendars”."
      </p>
      <p>"Line {found.line}: {found.message}"</p>
      if not workspace.misfits.is_empty() {
        <p>"Not all of your plan fits the sample. {messages.sent_back(workspace.misfits)}"</p>
      }
    </div>
  } else if workspace.is_damaged {
    <div class="alert warning sample-notice" role="alert">
      <p>"This is the sample, since what was saved in this browser is too damaged to open."</p>
    </div>
  }
}
