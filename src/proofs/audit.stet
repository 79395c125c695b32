// Why the counts of accepted and other unowned files are the true ones.
part of audit

proof fn counts_are_true(found: Audit, inputs: Inputs, end: Int) {
  require 0 <= end <= inputs.files.size == found.standings.size, are_credits(found.credits, inputs)
  require every file, standing in found.standings {
    (standing is :unowned) == inputs.is_unowned(inputs.files[file])
  }

  spec unowned = areas.unowned_before(end, inputs.files, found.standings, inputs.checked_folder)
  claim found.count_before(inputs, end, true) + found.count_before(inputs, end, false) == unowned
  claim unowned
    == inputs.files[..end].count(file => inputs.is_checked(file) and inputs.is_unowned(file))
  claim if not inputs.question_mark_meets_non_ascii() {
    found.count_before(inputs, end, false)
        == inputs.files[..end].count(file => inputs.fails_check(file))
      and found.count_before(inputs, end, true)
        == inputs.files[..end].count(file => inputs.is_checked(file) and inputs.is_accepted(file))
  }

  decreases end

  if end > 0 {
    counts_are_true(found, inputs, end - 1)
    prove if not inputs.question_mark_meets_non_ascii() {
      (found.credits[end - 1] is not none) == inputs.is_accepted(inputs.files[end - 1])
    }
  }
}
