// The selected meeting: what it does to a day, who attends it, and when else it could be.
import ../rules/calendar { Meeting }
import ../rules/cost { compare_days }
import ../rules/plan { Plan }
import ../rules/times { week_of, weekday_names, weekday_of }
import ../state/history
import ../state/scope
import ../state/selection
import ../state/workspace
import ../words
import ./attendees { Attendees }
import ./day_strip { DayStrip }
import ./gain { Gain }
import ./ground_rules { GroundRules }
import ./once_button { OnceButton }
import ./suggestions { Suggestions }

pub view MeetingPanel() {
  <section id="meeting" class="panel" aria-label="The selected meeting" tabindex="-1">
    if selection.meeting is some(meeting) {
      <hgroup>
        <h2>{meeting.name}</h2>
        <p>"{words.schedule(meeting.times)} · {words.head_count(meeting.attendees.size)}"</p>
      </hgroup>
      <WorstDay meeting={meeting}/>
      <Attendees key={meeting.name} name={meeting.name}/>
      <GroundRules meeting={meeting}/>
      if meeting.leeway != :fixed {
        <Suggestions key={meeting.name} meeting={meeting}/>
        <Removal name={meeting.name}/>
      }
    } else {
      <p class="empty">"There's no meeting to look at. Try other people, or other hours."</p>
    }
  </section>
}

view Removal(name: Str) {
  live restored = Plan.of(name, :removed)
    .restores(workspace.original.people, workspace.planned, scope.focus_length)

  <div class="removal">
    <span>"Or stop holding it"</span>
    <Gain minutes={@restored}/>
    <OnceButton class="small" on.press={history.take_step(:remove(name))}>"Remove"</OnceButton>
  </div>
}

// The day that the meeting harms most, among the people and hours in view.
view WorstDay(meeting: Meeting) {
  live worst = compare_days(meeting, scope.people, workspace.planned, scope.focus_length)
    .filter(comparison => scope.region.falls_on(comparison.day))
    .max_by(comparison => {
      cost = comparison.cost(meeting, scope.region.span)
      (cost.broken, cost.minutes(), -comparison.day, -comparison.person)
    })

  shown = @worst else return
  name = workspace.original.people[shown.person].name

  <figure class="worst-day">
    <figcaption>
      "Hardest hit: {name}, on {weekday_names[weekday_of(shown.day)]} of week {week_of(shown.day) + 1}"
    </figcaption>
    <span>"With it"</span>
    <DayStrip uses={shown.with_it} shows_lengths={true}/>
    <span>"Without"</span>
    <DayStrip uses={shown.without_it} shows_lengths={true}/>
  </figure>
}
