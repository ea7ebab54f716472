// The ranked meetings, and the one that's being looked at. They're all as planned.
import ../rules/calendar { Meeting }
import ../rules/cost { rank }
import ../rules/suggest { Suggestion }
import ./scope
import ./workspace

pub live ranking = rank(scope.people, workspace.planned, scope.region, scope.focus_length)

var chosen: Text? = none

// Until someone chooses a meeting that's in the ranking, the worst one is shown.
pub live meeting: Meeting? =
  (@ranking.first_where(charge => charge.meeting.name == @chosen) else @ranking.first())?.meeting

// A move affects everyone who attends, so these ignore the chosen people and hours.
pub live suggestions: List<Suggestion> = match @meeting {
  none => []
  some(shown) =>
    suggest.suggest(shown, workspace.original.people, workspace.planned, scope.focus_length)
}

pub live shortlist = suggest.shortlist(@suggestions, 5)

pub fn choose(name: Str) { @chosen = name }
