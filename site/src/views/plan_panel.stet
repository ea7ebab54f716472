// The changes that have been made, and what they restore together.
import icons { Icon }
import ../rules/calendar { Meeting }
import ../rules/excuses { excused_from }
import ../rules/plan { Change, Plan }
import ../state/history
import ../state/scope
import ../state/workspace
import ../words
import ./gain { Gain }
import ./once_button { OnceButton }

// All that the plan does to one meeting. `alone` is what that would restore if it did nothing else.
data Entry { original: Meeting, change: Change?, excused: List<Text>, alone: Int }

fn restored_by(plan: Plan) -> Int {
  plan.restores(workspace.original.people, workspace.original.meetings, scope.focus_length)
}

fn entry_for(name: Str) -> Entry? {
  original = try workspace.original.meetings.first_where(other => other.name == name)
  change = copy workspace.plan.changes.get(name)
  excused = excused_from(workspace.plan, original, workspace.original.people)
  if change is none and excused.is_empty() { return none }
  Entry { original, change, excused, alone: restored_by(workspace.plan.only(name)) }
}

pub view PlanPanel() {
  live names = Set.of(workspace.plan.changes.keys() + workspace.plan.saved_excuses.keys()).keys()
  live entries = @names.filter_map(name => entry_for(name))

  <section class="panel plan" aria-labelledby="plan-title" tabindex="-1">
    <div class="row">
      <h2 id="plan-title">"Your plan"</h2>
      <div class="row end buttons">
        <button class="ghost small" disabled={not history.can_undo} on.click={history.undo()}>
          <Icon name={icons.undo_2}/>"Undo"
        </button>
        <button class="ghost small" disabled={not history.can_redo} on.click={history.redo()}>
          <Icon name={icons.redo_2}/>"Redo"
        </button>
        <button
          class="ghost small"
          disabled={@entries.is_empty()}
          on.click={history.take_step(:put_all_back)}
        >
          "Put all back"
        </button>
      </div>
    </div>
    if @entries.is_empty() {
      <p class="muted">
        "Move or remove some meetings, or excuse people, and see here what the changes restore together."
      </p>
    } else {
      <div class="body">
        <Total entries={@entries}/>
        <ul>
          for entry in @entries key entry.original.name {
            <Line entry={entry}/>
          }
        </ul>
      </div>
    }
  </section>
}

view Total(entries: [Entry]) {
  live together = restored_by(workspace.plan)
  live separately = entries.sum(entry => entry.alone)

  <div class="total">
    <Gain minutes={@together}/>
    <p>"of focus time a week, across all {words.head_count(workspace.original.people.size)}."</p>
    if words.weekly_gain(@together) != words.weekly_gain(@separately) {
      <p class="muted sum">
        "Taken one at a time, these would seem to make "
        <span>"{words.weekly_gain(@separately)}."</span>
        " They affect the same days, so the plan is recalculated as a whole."
      </p>
    }
  </div>
}

view Line(entry: Entry) {
  original = entry.original

  <li>
    <div class="what">
      <strong>{original.name}</strong>
      <span class="alone">"{words.weekly_gain(entry.alone)} alone"</span>
      match entry.change {
        none => {}
        some(:removed) => <small>"Removed from {words.schedule(original.times)}"</small>
        some(:moved(times)) => <small>
          "{words.when(original.times)} → {words.schedule(times)}"
        </small>
      }
      if not entry.excused.is_empty() { <small>"Excused: {words.listed(entry.excused)}"</small> }
    </div>
    <OnceButton
      class="small"
      aria-label="Put back {original.name}"
      on.press={history.take_step(:put_back(original.name))}
    >
      "Put back"
    </OnceButton>
  </li>
}
