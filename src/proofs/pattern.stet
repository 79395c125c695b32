// Why `Pattern.matches` never has to go back to an earlier `:any_names`.
part of pattern

// Whether the steps match once some of the first names, or none, are dropped.
spec fn spells_an_ending(steps: [Step], names: [Text]) -> Bool {
  decreases names.size

  spells(steps, names) or names.size > 0 and spells_an_ending(steps, names[1..])
}

proof fn gap_takes_any_start(steps: [Step], names: [Text]) {
  require steps.size > 0, steps[0] is :any_names
  claim spells_an_ending(steps, names) == spells(steps, names)
  claim spells(steps, names) == spells_an_ending(steps[1..], names)
  claim if steps.size == 1 { spells(steps, names) }
  decreases names.size

  if names.size > 0 { gap_takes_any_start(steps, names[1..]) }
}

proof fn ending_survives_a_step(steps: [Step], names: [Text]) {
  require steps.size > 0, steps[0] is not :any_names, names.size > 0
  claim if spells_an_ending(steps, names) { spells_an_ending(steps[1..], names[1..]) }
  decreases names.size

  if names.size > 1 { ending_survives_a_step(steps, names[1..]) }
}

pub proof fn key_is_in_path(steps: [Step], names: [Text], step: Step, key: [u8]) {
  require step.key() == key
  claim if spells(steps, names) and steps.has(step) {
    any name in names { has_key(name, key) }
  }

  decreases steps.size + names.size

  if steps.size > 0 { key_is_in_path(steps[1..], names, step, key) }
  if names.size > 0 { key_is_in_path(steps, names[1..], step, key) }
  if steps.size > 0 and names.size > 0 { key_is_in_path(steps[1..], names[1..], step, key) }
}

pub proof fn path_has_fixed_start(steps: [Step], names: [Text], start: [Text]) {
  require is_fixed_start(start, steps)
  claim if spells(steps, names) { start.is_prefix_of(names) }
  decreases start.size

  if start.size > 0 and names.size > 0 { path_has_fixed_start(steps[1..], names[1..], start[1..]) }
}
