// The ground rules that bind one meeting.
import ../rules/calendar { Meeting, Person }
import ../rules/times { Times }
import ../state/workspace
import ../words

// Each time that's protected for any of these people, with the names of those whose it is.
fn protected_times(people: [Person]) -> Map<Times, Set<Text>> {
  var found = Map<Times, Set<Text>>()
  for person in people {
    for times in person.protected { found.get_or_insert(times, Set()).add(person.name) }
  }

  found
}

pub view GroundRules(meeting: Meeting) {
  live attendees = workspace.original.people.filter(person => person.attends(meeting))
  live protected = protected_times(@attendees)

  if meeting.leeway == :free and @protected.is_empty() { return }

  <ul class="ground-rules" aria-label="Ground rules">
    match meeting.leeway {
      :free => {}
      :fixed => <li><strong>"Fixed: "</strong> "it can't be moved or removed."</li>
      :within(window) => <li>
        <strong>"Window: "</strong> "it can only move within {words.schedules(window)}."
      </li>
    }
    for times, names in @protected key times {
      is_shared = names.size > 1 and names.size == @attendees.size
      <li>
        <strong>"Protected: "</strong>
        "{words.schedule(times)}, for {if is_shared { "all who attend" } else { words.listed(names.keys()) }}."
      </li>
    }
  </ul>
}
