// The people who are invited to a meeting, and what each would gain by being excused.
import ../rules/calendar { Meeting, Person }
import ../rules/excuses { can_excuse, gain_if_excused }
import ../state/history
import ../state/scope
import ../state/selection
import ../state/workspace
import ./gain { Gain }
import ./once_button { OnceButton }

const most_unfolded = 6

// `meeting` is as the plan leaves it.
pub view Attendees(meeting: Meeting) {
  live original = workspace.original.meetings.first_where(it => it.name == meeting.name)
  live invited =
    workspace.original.people.filter(person => @original is some(it) and person.attends(it))

  unmoved = Meeting { ..meeting, times: @original?.times else return }
  excused = @invited.size - meeting.attendees.size

  <details class="attendees" open={@invited.size <= most_unfolded}>
    <summary>
      "Who attends"
      if excused > 0 { " " <small>"({excused} excused)"</small> }
    </summary>
    <small>"Focus time a week that each would gain if excused."</small>
    <ul>
      for person in @invited { <Attendee person={person} meeting={unmoved}/> }
    </ul>
  </details>
}

// `meeting` is at its time in the calendars. One button does both, so that the keyboard keeps its
// place.
view Attendee(person: Person, meeting: Meeting) {
  live attends = person.attends(meeting)
  live is_needed = @attends and not can_excuse(person, meeting, workspace.original.people)
  live gain = gain_if_excused(person, meeting.name, workspace.planned, scope.focus_length)

  // The meeting may fall in the ranking, and the panel mustn't move on to the new worst.
  fn press() {
    selection.choose(meeting.name)
    if @attends {
      history.take_step(:excuse(meeting.name, person.name))
    } else {
      history.take_step(:invite_back(meeting.name, person.name))
    }
  }

  label = if @attends { "Excuse" } else { "Invite back" }

  <li>
    <span class="who" class.muted={not @attends}>{person.name}</span>
    if @attends { <Gain minutes={@gain}/> } else { <em class="muted">"Excused"</em> }
    <OnceButton
      class="small"
      aria-label="{label} {person.name}"
      disabled={@is_needed}
      on.press={press()}
    >
      {label}
    </OnceButton>
    if @is_needed {
      <small>
        if meeting.attendees.size == 1 {
          "The last attendee can't be excused."
        } else {
          "{person.name} can't be excused. No other attendee is at work at this meeting's time in the calendars."
        }
      </small>
    }
  </li>
}
