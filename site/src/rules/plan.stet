// A plan removes or moves some meetings, and excuses people from some. It only records those
// choices, and never what each was worth, since that depends on all the others.
//
// A plan gives a Meeting three forms, and code that could mix them up names each by its form:
// - `original` is as the calendars have it.
// - `attended` is at those times, without the people who are excused (`Plan.as_attended`).
// - `planned` has those people, at the times that the plan gives it (`Plan.apply`).
import json { Json }
import ./calendar { Meeting, Person, are_attended, have_own_names }
import ./day { FocusLength, is_focus }
import ./excuses { has_someone_there, without_excused }
import ./split { focus_of, split_people }
import ./times { Day, Times, whole_week }

part proofs/plan

pub type Change is Json = removed | moved(Times)

// The changes, and the names of the people who have a saved excuse, by the name of their meeting.
// Not every saved excuse has an effect. excuses.stet says who is excused.
pub data Plan { changes: Map<Text, Change> = Map(), saved_excuses: Map<Text, List<Text>> = Map() }
pub Plan is Json { saved_excuses as "excused" }

pub fn Plan.of(name: Str, change: Change) -> Plan {
  claim every other: Text {
    result.changes.get(other) == if other == name { some(change) } else { none }
  }

  var plan = Plan {}
  plan.changes[name] = change
  plan
}

// Just what the plan does to one meeting.
pub fn Plan.only(self, name: Str) -> Plan {
  Plan {
    changes: @changes.filter((other, _) => other == name),
    saved_excuses: @saved_excuses.filter((other, _) => other == name),
  }
}

// Replaces any earlier change to a meeting. Moving it to where it began is no change at all. People
// stay excused from it unless it's removed.
pub fn Plan.set(edit self, original: Meeting, change: Change) {
  claim @changes.get(original.name)
    == if change == :moved(original.times) { none } else { some(change) }
  claim @times_for(original) == if change is :moved(times) { some(times) } else { none }
  claim changes_only(original.name, old self, self)
  claim if change == :removed {
    not @saved_excuses.has(original.name)
  } else {
    identical(@saved_excuses, old @saved_excuses)
  }

  if change == :moved(original.times) {
    @changes.retain((name, _) => name != original.name)
  } else {
    @changes[original.name] = change
  }

  if change == :removed { @save_excuses(original.name, []) }
}

pub fn Plan.save_excuses(edit self, name: Str, names: [Text]) {
  claim if names.is_empty() {
    not @saved_excuses.has(name)
  } else {
    @saved_excuses.get(name) == names
  }

  claim changes_only(name, old self, self) and identical(@changes, old @changes)

  if names.is_empty() {
    @saved_excuses.retain((other, _) => other != name)
  } else {
    @saved_excuses[name] = names
  }
}

// Every other meeting has the same change in both plans, or none in either, and the same people
// excused.
pub spec fn changes_only(name: Str, before: Plan, after: Plan) -> Bool {
  every other: Text {
    other == name
      or (after.changes.get(other) == before.changes.get(other)
        and after.saved_excuses.get(other) == before.saved_excuses.get(other))
  }
}

// Where the plan has a meeting, or none if it's removed.
pub fn Plan.times_for(self, original: Meeting) -> Times? {
  claim (result is none) == (@changes.get(original.name) == some(Change.removed))
  claim if @changes.get(original.name) is some(:moved(times)) { result == times }
  claim if not @changes.has(original.name) { result == original.times }

  match @changes.get(original.name) {
    none => original.times
    some(:moved(times)) => times
    some(:removed) => none
  }
}

pub fn Plan.as_attended(self, original: Meeting, people: [Person]) -> Meeting {
  without_excused(original, @saved_excuses.get(original.name) else [], people)
}

// The meetings that are left once all the changes are made.
pub fn Plan.apply(self, people: [Person], originals: [Meeting]) -> List<Meeting> {
  claim every original in originals {
    if @times_for(original) is some(times) {
      result.has(Meeting { ..@as_attended(original, people), times })
    }
  }

  claim every kept in result {
    any original in originals {
      @times_for(original) == kept.times
        and kept == Meeting { ..@as_attended(original, people), times: kept.times }
    }
  }

  claim if have_own_names(originals) { have_own_names(result) }

  // Whatever the plan, even one that was saved by hand, it leaves no meeting with nobody in it.
  claim if are_attended(originals, people.size) { are_attended(result, people.size) }

  // Nor with nobody there at its time in the calendars, if anyone who's invited is at work then.
  claim every original in originals {
    every kept in result {
      if have_own_names(originals)
          and kept.name == original.name
          and has_someone_there(original, original.times, people) {
        has_someone_there(kept, original.times, people)
      }
    }
  }

  var planned = List<Meeting>()
  for original in originals {
    times = @times_for(original) else continue
    planned.push(Meeting { ..@as_attended(original, people), times })
  }

  planned
}

// The minutes of focus time that the whole plan restores over the four weeks. It may be negative.
pub fn Plan.restores(self, people: [Person], meetings: [Meeting], length: FocusLength) -> Int {
  claim result
    == split_people(people, @apply(people, meetings), whole_week, length).focus
      - split_people(people, meetings, whole_week, length).focus
  claim result
    == people.sum(person => focus_of(person, @apply(people, meetings), length))
      - people.sum(person => focus_of(person, meetings, length))

  focus_time(people, @apply(people, meetings), length) - focus_time(people, meetings, length)
}

fn focus_time(people: [Person], meetings: [Meeting], length: FocusLength) -> Int {
  claim result == people.sum(person => focus_of(person, meetings, length))

  split_people(people, meetings, whole_week, length).focus
}
