// The average week of the people in view, and how the plan has changed it.
import ../rules/calendar { Meeting }
import ../rules/split { Split, clear_afternoons, split_people }
import ../rules/times { whole_week }
import ../state/scope
import ../state/workspace
import ../words
import ./split_bar { SplitBar }

fn average_week(meetings: [Meeting]) -> Split {
  split_people(scope.people, meetings, whole_week, scope.focus_length)
    .weekly(max(scope.people.size, 1))
}

pub view Summary() {
  live before = average_week(workspace.original.meetings)
  live now = average_week(workspace.planned)
  live afternoons = scope.people.map(person => clear_afternoons(person, workspace.planned))

  <section class="summary" aria-label="The average week">
    <p class="caption">
      "The average week of {words.head_count(scope.people.size)}: "
      <strong>"{words.duration(@now.total())} of work"</strong>
    </p>
    <SplitBar split={@now}/>
    <dl>
      <Figure class="use-meeting" label="Meetings" now={@now.meetings} before={@before.meetings}/>
      <Figure class="use-scrap" label="Scraps" now={@now.scraps} before={@before.scraps}/>
      <Figure class="use-focus" label="Focus time" now={@now.focus} before={@before.focus}/>
      <div class="afternoons">
        <dt
          tabindex="0"
          data-tip="People who have an afternoon in the four weeks with two hours of work or more from 13:00, and no meeting in it"
        >
          "Get a clear afternoon"
        </dt>
        <dd class="figure">"{@afternoons.count(count => count > 0)} of {scope.people.size}"</dd>
      </div>
    </dl>
  </section>
}

view Figure(label: Str, now: Int, before: Int, ...div) {
  <div ...>
    <dt class="key">{label}</dt>
    <dd class="figure">{words.duration(now)}</dd>
    if now != before {
      <dd class="change">"{words.signed_duration(now - before)} with your plan"</dd>
    }
  </div>
}
