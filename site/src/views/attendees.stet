// The people who are invited to a meeting, and what each would gain by being excused.
import ../rules/calendar { Meeting, Person }
import ../rules/excuses { can_excuse, gain_if_excused }
import ../state/history
import ../state/scope
import ../state/selection
import ../state/workspace
import ./gain { Gain }
import ./once_button { OnceButton }

const most_unfolded = 6

pub view Attendees(name: Str) {
  live original = workspace.original.meetings.first_where(it => it.name == name)
  live invited =
    workspace.original.people.filter(person => @original is some(it) and person.attends(it))

  attended = workspace.plan.as_attended(@original else return, workspace.original.people)
  excused = @invited.size - attended.attendees.size

  <details class="attendees" open={@invited.size <= most_unfolded}>
    <summary>
      "Who attends"
      if excused > 0 { " " <small>"({excused} excused)"</small> }
    </summary>
    <small>"Focus time a week that each would gain if excused."</small>
    <ul>
      for person in @invited { <Attendee person={person} attended={attended}/> }
    </ul>
  </details>
}

// One button both excuses and invites back, so that the keyboard keeps its place.
view Attendee(person: Person, attended: Meeting) {
  live attends = person.attends(attended)
  live is_needed = @attends and not can_excuse(person, attended, workspace.original.people)
  live gain = gain_if_excused(person, attended.name, workspace.planned, scope.focus_length)

  // The meeting may fall in the ranking, and the panel mustn't move on to the new worst.
  fn press() {
    selection.choose(attended.name)
    if @attends {
      history.take_step(:excuse(attended.name, person.name))
    } else {
      history.take_step(:invite_back(attended.name, person.name))
    }
  }

  label = if @attends { "Excuse" } else { "Invite back" }

  <li>
    <span class="who" class.muted={not @attends}>{person.name}</span>
    if @attends { <Gain minutes={@gain}/> } else { <em class="muted">"Excused"</em> }
    <OnceButton
      class="small"
      aria-label="{label} {person.name}"
      disabled={@is_needed}
      on.press={press()}
    >
      {label}
    </OnceButton>
    if @is_needed {
      <small>
        if attended.attendees.size == 1 {
          "The last attendee can't be excused."
        } else {
          "{person.name} can't be excused. No other attendee is at work at this meeting's time in the calendars."
        }
      </small>
    }
  </li>
}
