// Buttons that choose whose time to look at, and how long a stretch has to be.
import ../rules/calendar { Person }
import ../rules/day { FocusLength }
import ../rules/split { split_people }
import ../rules/times { slot_minutes, whole_week }
import ../state/scope
import ../state/workspace
import ../words
import ./split_bar { SplitBar }

const focus_lengths: List<FocusLength> = [6, 8, 12]

pub view Filters() {
  <div class="filters">
    <div class="chips" role="group" aria-label="Team">
      <Chip
        label="All teams"
        people={scope.people_in(none, scope.role)}
        is_chosen={scope.team is none}
        on.click={scope.choose_team(none)}
      />
      for team in scope.teams {
        <Chip
          label={team}
          people={scope.people_in(team, scope.role)}
          is_chosen={scope.team == team}
          on.click={scope.choose_team(team)}
        />
      }
    </div>
    <div class="chips" role="group" aria-label="Role">
      <Chip
        label="All roles"
        people={scope.people_in(scope.team, none)}
        is_chosen={scope.role is none}
        on.click={scope.choose_role(none)}
      />
      for role in scope.roles {
        <Chip
          label={role}
          people={scope.people_in(scope.team, role)}
          is_chosen={scope.role == role}
          on.click={scope.choose_role(role)}
        />
      }
    </div>
  </div>
}

// A chip shows how its people's time divides, and can't be chosen if it has none.
view Chip(label: Str, people: [Person], is_chosen: Bool, ...button) {
  <button
    class="filter"
    aria-pressed={is_chosen}
    disabled={people.is_empty() and not is_chosen}
    ...
  >
    {label}
    <SplitBar split={split_people(people, workspace.planned, whole_week, scope.focus_length)}/>
  </button>
}

pub view FocusLengths() {
  <div class="row lengths">
    <span id="focus-length">"Focus needs at least"</span>
    <div class="segmented" role="group" aria-labelledby="focus-length">
      for length in focus_lengths {
        <button
          aria-pressed={scope.focus_length == length}
          on.click={scope.set_focus_length(length)}
        >
          {words.duration(length * slot_minutes)}
        </button>
      }
    </div>
  </div>
}
