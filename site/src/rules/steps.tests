import ../helpers { office_with, small_office, with_retro }
import ../sample { sample_text }
import ./calendar { Meeting }
import ./excuses { gain_if_excused }
import ./fixtures { excusing, on, writable_calendar, written }
import ./model
import ./reader { read_calendar }
import ./suggest { suggest }
import ./times { whole_week }

// The numbers pick a meeting, and one of its suggestions or of the people whom it invites.
type Press = move(u8, u8) | remove(u8) | put_back(u8) | excuse_or_invite(u8, u8)
type Presses = List<Press> where it.size <= 8

test "a run of steps agrees with a plain list, and each move or excuse restores what it promised" (
  presses: Presses,
) {
  calendar = read_calendar(small_office)
  (people, original) = (calendar.people, calendar.meetings)
  var workspace = Workspace { text: small_office }
  var expected = original.map(meeting => some(meeting))

  // Each meeting at its own time, with those who now attend it.
  var own = copy original
  for press in presses {
    meetings = expected.filter_map(meeting => meeting)
    match press {
      :move(which, pick) => {
        at = Int(which) % original.size
        meeting = copy expected[at] else continue
        found = suggest(meeting, people, meetings, 8)
        suggestion = found[Int(pick) % found.size]
        restored = workspace.plan.restores(people, original, 8)
        expect take_step(edit workspace, :move(meeting.name, suggestion.times)) is not none
        expect workspace.plan.restores(people, original, 8) == restored + suggestion.restores
        expected[at] = Meeting { ..meeting, times: suggestion.times }
      }
      :remove(which) => {
        at = Int(which) % original.size
        expect take_step(edit workspace, :remove(original[at].name)) is not none
        (expected[at], own[at]) = (none, original[at])
      }
      :put_back(which) => {
        at = Int(which) % original.size
        expect take_step(edit workspace, :put_back(original[at].name)) is not none
        (expected[at], own[at]) = (original[at], original[at])
        expected = model.settled(people, own, expected)
      }
      :excuse_or_invite(which, pick) => {
        at = Int(which) % original.size
        meeting = copy expected[at] else continue
        person = people[original[at].attendees[Int(pick) % original[at].attendees.size]]
        if meeting.attendees == [person.id] {
          expect take_step(edit workspace, :excuse(meeting.name, person.name)) is none
          continue
        }

        is_excusing = meeting.attendees.has(person.id)
        step: Step = if is_excusing {
          :excuse(meeting.name, person.name)
        } else {
          :invite_back(meeting.name, person.name)
        }

        expect take_step(edit workspace, step) is not none
        own[at].attendees =
          original[at].attendees.filter(id => meeting.attendees.has(id) != (id == person.id))
        expected[at] = Meeting { ..own[at], times: meeting.times }
        expected = model.settled(people, own, expected)
        if is_excusing {
          expect gain_if_excused(person, meeting.name, meetings, 8)
            == model.gain([person], meetings, expected.filter_map(it => it), 120)
        }
      }
    }

    expect workspace.plan.apply(people, original) == expected.filter_map(meeting => meeting)
  }
}

test "a step that makes no sense is refused, and changes nothing" {
  before = Workspace { text: small_office, plan: Plan.of("Crit", :removed) }
  var workspace = copy before
  step = each(
    Step.move("Check-in", on([0], 1030, 1100)),  // Planning is on.
    Step.move("Check-in", on([0], 1145, 1215)),  // It runs into lunch.
    Step.move("Check-in", on([0], 1100, 1200)),  // It's longer.
    Step.move("Check-in", on([0], 1100, 1130, weeks: [0])),
    Step.move("Crit", on([0], 1100, 1130)),
    Step.move("Unknown", on([0], 1100, 1130)),
    Step.remove("Unknown"),
    Step.excuse("Unknown", "Ann"),
    Step.excuse("Demo", "Unknown"),
    Step.excuse("Demo", "Cy"),
    Step.excuse("Supplier call", "Cy"),
    Step.invite_back("Demo", "Ann"),
    Step.invite_back("Demo", "Cy"),
    Step.rewrite(small_office, "nonsense"),
    Step.rewrite(sample_text, small_office.replace("Crit", "Critique")),
  )

  expect take_step(edit workspace, step) is none and workspace == before
}

test "a step that would break a ground rule is refused, and changes nothing" {
  to_monday = Step.move("Check-in", on([0], 1100, 1130))
  (text, step) = each(
    (office_with("Check-in", "fixed"), to_monday),
    (office_with("Check-in", "fixed"), Step.remove("Check-in")),
    (office_with("Check-in", "within Mon 11:15-12:00"), to_monday),
    ("{small_office}\nprotect Mon 11:15-11:30 week 4 | Bo", to_monday),
  )

  var workspace = Workspace { text }, unruled = Workspace { text: small_office }
  expect take_step(edit workspace, step) is none and workspace == Workspace { text }
  expect take_step(edit unruled, step) is not none
}

test "a change isn't carried over if it could be to the sample's meeting of that name" {
  mended = small_office.replace("Crit", "Design crit")
  damaged = mended.replace("Ops", "Ops, IT")
  var workspace = Workspace { text: damaged, plan: Plan.of("Demo", :removed) }
  expect take_step(edit workspace, :remove("Design crit")) is not none
  expect take_step(edit workspace, :rewrite(damaged, mended))?.dropped == ["Design crit"]
  expect workspace.plan == Plan.of("Demo", :removed)
}

test "whichever line had a mistake, mending it keeps the plan" (seed: u32, pick: u8) {
  calendar = writable_calendar(seed)
  meetings = calendar.meetings
  mended = written(calendar.people, meetings)
  var sound = Workspace { text: mended }
  for meeting in meetings {
    best = suggest(meeting, calendar.people, sound.plan.apply(calendar.people, meetings), 8).first()
    _ = take_step(
      edit sound,
      if best is some(found) { :move(meeting.name, found.times) } else { :remove(meeting.name) },
    )
  }

  // This gives a person a time that can't be read, or a meeting an attendee who doesn't exist.
  var lines = mended.lines().map(line => "{line}")
  lines[Int(pick) % lines.size].add(", Nobody")
  damaged = lines.join("\n")
  expect read_calendar(damaged) fails

  var workspace = Workspace { ..sound, text: damaged }
  expect take_step(edit workspace, :rewrite(damaged, mended)) is not none and workspace == sound
}

test "mending the calendars keeps the change to a meeting that has a ground rule" {
  mended = office_with("Crit", "within Mon 09:00-12:00")
  damaged = mended.replace("Ops", "Ops, IT")
  plan = Plan.of("Crit", :moved(on([0], 1100, 1130)))
  var workspace = Workspace { text: damaged, plan }
  expect take_step(edit workspace, :rewrite(damaged, mended)) is not none and workspace.plan == plan
}

test "a whole plan is only adopted if it moves something, from the same plan and calendars" {
  (calendar, start) = (read_calendar(small_office), Plan.of("Crit", :removed))
  empty = Draft(calendar, start, 8, 8)
  draft = empty.extended(calendar.people, whole_week) else panic("Check-in has a better time")
  var workspace = Workspace { text: small_office, plan: start }
  expect take_step(edit workspace, :adopt(empty)) is none

  for other in [
    Workspace { text: small_office },
    Workspace { text: small_office, plan: Plan.of("Demo", :removed) },
    Workspace { text: office_with("Planning", "fixed"), plan: start },
  ] {
    var changed = copy other
    expect take_step(edit changed, :adopt(draft)) is none and changed == other
  }

  expect take_step(edit workspace, :adopt(draft)) is not none
  expect workspace.plan.changes.keys() == ["Crit", "Check-in"]
}

test "nobody is excused twice, or from a meeting that has been removed" {
  var workspace = Workspace { text: small_office }
  expect take_step(edit workspace, each(Step.excuse("Planning", "Cy"), Step.remove("Planning")))
    is not none
  expect take_step(edit workspace, :excuse("Planning", "Cy")) is none
}

test "the last attendee at work in the calendars isn't excused, even if the meeting has moved" {
  var workspace = Workspace { text: with_retro, plan: excusing("Retro", ["Ann"]) }
  if each(false, true) {
    expect take_step(edit workspace, :move("Retro", on([0], 1100, 1200))) is not none
  }

  expect take_step(edit workspace, :excuse("Retro", "Bo")) is none
  expect take_step(edit workspace, :excuse("Retro", "Cy")) is not none
}

test "inviting someone back sends back the move that this spoils, and the others stay excused" {
  (name, times) =
    each(("Planning", on([4], 900, 1100)), ("Supplier call", on([0], 900, 930, weeks: [0, 2])))
  var workspace = Workspace { text: small_office }
  for step in [Step.excuse("Planning", "Bo"), :excuse("Planning", "Cy"), :move(name, times)] {
    expect take_step(edit workspace, step)?.spoiled == []
  }

  expect take_step(edit workspace, :invite_back("Planning", "Cy"))?.spoiled
      .map(it => it.attended.name)
    == [name]
  expect workspace.plan == excusing("Planning", ["Bo"])
}

test "if a saved plan excuses everyone, excusing one of them excuses just that one" {
  var workspace = Workspace { text: small_office, plan: excusing("Demo", ["Ann", "Bo"]) }
  expect take_step(edit workspace, :excuse("Demo", "Bo")) is not none
  expect workspace.plan == excusing("Demo", ["Bo"])
}

test "while the sample stands in, putting all back only invites back those who are shown" {
  plan = excusing(each("Planning", "Design crit"), ["Cy"])
  var workspace = Workspace { text: "nonsense", plan }
  expect take_step(edit workspace, :excuse("Mentoring", "Ruth Adler")) is not none
  expect take_step(edit workspace, :put_all_back) is not none and workspace.plan == plan
}

// Each is an edit to the small office, and which of Bo and Cy then stay excused from Planning.
const planning_edits: List<(Text, Text, List<Text>)> = [
  ("| everyone", "| everyone | fixed", ["Bo", "Cy"]),
  ("person Ann", "person Al | HR | Lead | Mon 09:00-12:00\nperson Ann", ["Bo", "Cy"]),
  ("| everyone", "| Web", ["Bo"]),
  ("Cy", "Cyrus", ["Bo"]),
  ("| everyone", "| Bo, Cy", []),
  ("| everyone", "| Ops", []),
  ("Web | Developer | Mon-Fri", "Web | Developer | Tue-Fri", []),
  ("Web | Developer | Mon-Fri 09:00", "Web | Developer | Mon-Fri 10:45", ["Bo", "Cy"]),
  ("09:00-12:00", "11:00-12:00", ["Bo", "Cy"]),
  ("| everyone", "| Ann", []),
  ("Planning", "Plans", []),
  ("09:00-11:00", "09:00-11:00 week 1", []),
  ("meeting Planning", "# meeting Planning", []),
]

test "an edit keeps those excused who still can be, and lists the others" {
  (from, to, kept) = planning_edits[each(0..planning_edits.size)]
  var workspace = Workspace { text: small_office, plan: excusing("Planning", ["Bo", "Cy"]) }
  found = take_step(edit workspace, :rewrite(small_office, small_office.replace(from, to)))
  lost: List<Text> = ["Bo", "Cy"].filter(name => not kept.has(name)).map(name => "{name}")
  expect workspace.plan == if kept.is_empty() { Plan {} } else { excusing("Planning", kept) }
  expect found?.dropped_excuses
    == if lost.is_empty() { [] } else { [Excuse { meeting: "Planning", people: lost }] }
}

test "mending the calendars keeps people excused, and the move that this made room for" {
  damaged = small_office.replace("Ops", "Ops, IT")
  plan = Plan {
    ..excusing("Planning", ["Cy"]),
    changes: Plan.of("Planning", :moved(on([4], 900, 1100))).changes,
  }

  var workspace = Workspace { text: damaged, plan }
  expect take_step(edit workspace, :remove("Mentoring")) is not none
  expect take_step(edit workspace, :rewrite(damaged, small_office))?.dropped_excuses == []
  expect workspace.plan == plan
}
