// Why `Pattern.matches` never has to go back to an earlier `:any_names`.
part of pattern

// Whether the steps match once some of the first names, or none, are dropped.
spec fn spells_an_ending(steps: [Step], names: [Text]) -> Bool {
  decreases names.size

  spells(steps, names) or names.size > 0 and spells_an_ending(steps, names[1..])
}

proof fn gap_takes_any_start(steps: [Step], names: [Text]) {
  require steps.size > 0, steps[0] is :any_names
  claim spells_an_ending(steps, names) == spells(steps, names)
  claim spells(steps, names) == spells_an_ending(steps[1..], names)
  claim if steps.size == 1 { spells(steps, names) }
  decreases names.size

  if names.size > 0 { gap_takes_any_start(steps, names[1..]) }
}

proof fn ending_survives_a_step(steps: [Step], names: [Text]) {
  require steps.size > 0, steps[0] is not :any_names, names.size > 0
  claim if spells_an_ending(steps, names) { spells_an_ending(steps[1..], names[1..]) }
  decreases names.size

  if names.size > 1 { ending_survives_a_step(steps, names[1..]) }
}

pub proof fn exact_name_is_in_path(steps: [Step], names: [Text], name: Text) {
  claim if spells(steps, names) and steps.has(:exact(name)) { names.has(name) }
  decreases steps.size + names.size

  if steps.size > 0 { exact_name_is_in_path(steps[1..], names, name) }
  if names.size > 0 { exact_name_is_in_path(steps, names[1..], name) }
  if steps.size > 0 and names.size > 0 { exact_name_is_in_path(steps[1..], names[1..], name) }
}
