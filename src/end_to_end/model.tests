// Compares all that the command prints, and its exit code, with the model, on generated inputs.
import server/scenarios { CommandResult, run_command, write_file }
import ../main { inputs, refusal, with_repo }
import ../report_model { File, Folder, Layout, ModelRule, World, without_padding }

// `accept` and `only` are none for a run without that option.
data Sample {
  world: World,
  files: List<File>,
  layout: Layout = Layout {},
  accept: List<ModelRule>? = none,
  only: Folder? = none,
}

// Runs `scene` on a machine that has the sample's rules and roster, and its files in "repo".
fn with_sample(sample: Sample, scene: fn()) {
  paths = sample.files.map(file => file.path[1..])
  with_repo(paths, sample.world.rules_text(sample.layout), () => {
    write_file("roster", sample.world.roster_text(sample.layout))
    scene()
  })
}

// Tries the report, --each-file and the draft, and then adds the draft to the accept file. `source`
// is the arguments that give the tree.
fn compare_with_model(sample: Sample, source: Str) {
  Sample { world, files, layout, accept, only } = sample
  accept_text = if accept is some(lines) { layout.rules_text(lines) } else { "" }
  write_file("accepted", accept_text)
  check = "{source} {inputs} {if only is some(folder) { "--only {folder.path}" } else { "" }}"
  command = if accept is none { check } else { "{check} --accept accepted" }

  checked_folder = only else Folder.whole
  checked = checked_folder.files_of(files)
  report_run = run_command(command)
  if checked.is_empty() {
    expect report_run == refusal("there are no files to check in the folder {checked_folder.path}")
    return
  }

  exit_code = world.expected_exit_code(checked, accept)
  expect without_padding(report_run.stdout) == world.expected_report(files, accept, checked_folder)
  expect report_run.exit_code == exit_code

  listing_run = run_command("{command} --each-file")
  expect without_padding(listing_run.stdout) == world.expected_each_file(checked, accept)
  expect listing_run.exit_code == exit_code

  drafted = world.expected_draft(files, accept, layout, checked_folder)
  expect run_command("{command} --draft-accept") == CommandResult { exit_code, stdout: drafted }

  write_file("accepted", accept_text + drafted)
  expect run_command("{check} --accept accepted").exit_code == 0
}

test "the command's output and exit code match a model" (
  world: World,
  layout: Layout,
  first: File,
  others: List<File>,
) with scenarios {
  files = File.all.filter(file => file == first or others.has(file))
  sample = Sample { world, files, layout }
  with_sample(sample, () => {
    write_file("list", report_model.list_text(others + [first]))
    for source in ["repo", "--files-from list"] { compare_with_model(sample, source) }
  })
}

test "with --accept, the command's output and exit code match a model" (
  world: World,
  accept: List<ModelRule>,
  layout: Layout,
  left_out: List<File>,
) with scenarios {
  files = File.all.filter(file => file == :deep_c or not left_out.has(file))
  sample = Sample { world, files, layout, accept }
  with_sample(sample, () => {
    write_file("list", report_model.list_text(files))
    compare_with_model(sample, "--files-from list")
  })
}

test "with --only, the command's output and exit code match a model" (
  world: World,
  accept: List<ModelRule>,
  only: Folder,
  left_out: List<File>,
) with scenarios {
  files = File.all.filter(file => file == :top or not left_out.has(file))
  sample = Sample { world, files, accept, only }
  with_sample(sample, () => compare_with_model(sample, "repo"))
}
