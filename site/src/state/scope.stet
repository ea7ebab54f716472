// Whose time the page is looking at, in which hours, and what counts as focus time.
import ../rules/brush { Brush }
import ../rules/calendar { Person }
import ../rules/day { FocusLength }
import ../rules/times { Times, whole_week }
import ./workspace

pub var focus_length: FocusLength = 8
pub var brush: Brush? = none

pub live region: Times = @brush?.region() else whole_week

var chosen_team: Text? = none
var chosen_role: Text? = none

pub live teams = Set.of(workspace.original.people.map(person => person.team)).keys()
pub live roles = Set.of(workspace.original.people.map(person => person.role)).keys()

// A choice lapses if the calendars no longer have it.
pub live team: Text? = @teams.first_where(name => name == @chosen_team)
pub live role: Text? = @roles.first_where(name => name == @chosen_role)

pub live people = people_in(@team, @role)

pub fn people_in(in_team: Text?, in_role: Text?) -> List<Person> {
  workspace.original.people.filter(person => {
    (in_team is none or person.team == in_team) and (in_role is none or person.role == in_role)
  })
}

// Choosing a team or a role for a second time lets go of it.
pub fn choose_team(name: Text?) {
  @chosen_team = if name == @team { none } else { name }
}

pub fn choose_role(name: Text?) {
  @chosen_role = if name == @role { none } else { name }
}

pub fn set_focus_length(length: FocusLength) { @focus_length = length }
pub fn set_brush(chosen: Brush?) { @brush = chosen }
