// A whole plan, which is drafted one best move at a time, apart from the plan that's saved.
import ./best_move { best_move_among, is_harmless, total_gain }
import ./calendar { Calendar, Meeting, Person }
import ./cost { rank }
import ./day { FocusLength }
import ./effect { with_move }
import ./plan { Change, Plan, changes_only }
import ./reader { max_meetings }
import ./setbacks { a_free_change_spoils_nothing, is_possible, settle }
import ./split { afternoons_of, focus_of, loses_out, same_bookings_same_focus }
import ./times { Times }

part proofs/draft

pub type MoveLimit = Int where 1 <= it <= max_meetings, "Choose from 1 to 120 meetings."

// `plan` is `start` with `moved` more meetings moved, which restores `restores` minutes of focus
// time over the four weeks. The claims hold after every move, so it can be stopped at any time.
pub type Draft {
  pub readonly calendar: Calendar,
  pub readonly length: FocusLength,
  pub readonly limit: MoveLimit,
  pub readonly start: Plan,
  pub readonly plan: Plan,
  pub readonly moved: Int,
  pub readonly restores: Int,
}
  claim is_possible(@plan, @calendar)
  claim only_adds_moves(@start, @plan) and harms_nobody(@start, @plan, @calendar, @length)
  claim @moved == @plan.changes.size - @start.changes.size and 0 <= @moved <= @limit
  claim @restores == focus_with(@plan, @calendar, @length) - focus_with(@start, @calendar, @length)

// The earlier changes are as they were, nothing more is removed, and the same people are excused.
pub spec fn only_adds_moves(before: Plan, after: Plan) -> Bool {
  after.saved_excuses == before.saved_excuses and every name: Text {
    after.changes.get(name) == before.changes.get(name)
      or (not before.changes.has(name) and after.changes.get(name) is some(:moved(_)))
  }
}

pub spec fn harms_nobody(before: Plan, after: Plan, calendar: Calendar, length: Int) -> Bool {
  every person in calendar.people {
    not loses_out(
      person,
      before.apply(calendar.people, calendar.meetings),
      after.apply(calendar.people, calendar.meetings),
      length,
    )
  }
}

spec fn focus_with(plan: Plan, calendar: Calendar, length: Int) -> Int {
  calendar.people.sum(
    person => focus_of(person, plan.apply(calendar.people, calendar.meetings), length)
  )
}

pub fn Draft.new(
  calendar: Calendar,
  take start: Plan,
  length: FocusLength,
  limit: MoveLimit,
) -> Draft {
  claim result.calendar == calendar and result.length == length and result.limit == limit
  claim result.moved == 0 and if is_possible(old start, calendar) { result.start == old start }

  _ = settle(edit start, calendar)
  Draft { calendar, length, limit, start, plan: start, moved: 0, restores: 0 }
}

pub fn Draft.is_full(self) -> Bool { @moved == @limit }

// The draft with one more best move, or none if it's full or there's no such move. The meetings are
// ranked afresh for the `chosen` people and the region, and those that have a change are passed
// over.
pub fn Draft.extended(self, chosen: [Person], region: Times) -> Draft? {
  spec now = @plan.apply(@calendar.people, @calendar.meetings)
  spec ranked = rank(chosen, now, region, @length)
  claim if result is some(next) {
    identical(next, Draft { ..self, plan: next.plan, moved: @moved + 1, restores: next.restores })
      and next.restores > @restores
      and only_adds_moves(@plan, next.plan)
      and any charge in ranked {
        changes_only(charge.meeting.name, @plan, next.plan)
          and next.plan.changes.get(charge.meeting.name) is some(:moved(times))
          and is_harmless(charge.meeting, times, @calendar.people, now, @length)
      }
  }

  // No move that it could have made restores more, and it only ends early if none restores
  // anything.
  claim every charge in ranked {
    every times: Times {
      if @moved < @limit
          and not @plan.changes.has(charge.meeting.name)
          and is_harmless(charge.meeting, times, @calendar.people, now, @length) {
        @restores + total_gain(charge.meeting, times, @calendar.people, now, @length)
          <= (result?.restores else @restores)
      }
    }
  }

  if @is_full() { return none }
  planned = @plan.apply(@calendar.people, @calendar.meetings)
  candidates = rank(chosen, planned, region, @length)
    .map(charge => charge.meeting)
    .filter(meeting => not @plan.changes.has(meeting.name))
  move = try best_move_among(candidates, @calendar.people, planned, @length)

  var plan = copy @plan
  plan.changes[move.name] = :moved(copy move.suggestion.times)
  proof if candidates.first_where(it => it.name == move.name) is some(meeting) {
    a_harmless_move(meeting, move.suggestion.times, @plan, plan, @calendar, @length)
  }

  Draft { ..self, plan, moved: @moved + 1, restores: @restores + move.suggestion.restores }
}
