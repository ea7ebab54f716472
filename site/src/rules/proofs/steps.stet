part of steps

// All that `take_step` needs to know of the steps' promises.
proof fn what_any_step_leaves(step: Step, before: Workspace, after: Workspace) {
  spec calendar = calendar_of(before)

  require is_as_promised(step, before, after, true)
  require step is :rewrite(_, _) or is_possible(before.plan, calendar)

  claim if step is :move(_, _) | :remove(_) | :excuse(_, _) | :adopt(_) {
    is_possible(after.plan, calendar)
  }

  claim every name, change in before.plan.changes {
    is_about(step, name)
      or after.plan.changes.get(name) == change
      or (step is :rewrite(_, _) and not after.plan.changes.has(name))
  }

  claim every name: Text {
    step is :rewrite(_, _)
      or sets_people(step, name)
      or after.plan.saved_excuses.get(name) == before.plan.saved_excuses.get(name)
  }

  if step is :move(name, _) | :remove(name) {
    a_free_change_spoils_nothing(name, before.plan, after.plan, calendar)
  }

  if step is :excuse(name, person) {
    an_excuse_spoils_nothing(name, person, before.plan, after.plan, calendar)
  }
}

proof fn no_change_is_lost(
  step: Step,
  saved: Plan,
  settled: Plan,
  changed: Plan,
  stale: [Misfit],
  dropped: [Text],
) {
  require only_sends_back(stale, saved, settled)
  require every name, change in settled.changes {
    is_about(step, name) or changed.changes.get(name) == change or dropped.has(name)
  }

  claim every name, change in saved.changes {
    is_about(step, name)
      or goes_back(name, stale)
      or dropped.has(name)
      or changed.changes.get(name) == change
  }
}
