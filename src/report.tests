import ./report_model { File, Layout, ModelRule, World, without_padding }
import ./rules
import ./tree

fn inputs_of(world: World, files: [File], layout: Layout) -> Inputs {
  Inputs {
    files: tree.parse_list(report_model.list_text(files)),
    rules: rules.parse(world.rules_text(layout)),
    roster: roster.parse(world.roster_text(layout)),
  }
}

test "the report and --each-file match a model" (
  world: World,
  layout: Layout,
  left_out: List<File>,
  repeated: List<File>,
) {
  files = File.all.filter(file => not left_out.has(file) or repeated.has(file))
  inputs = inputs_of(world, repeated + files, layout)
  found = Audit(inputs)
  expect without_padding(findings(inputs, found)) == world.expected_report(files)
  expect without_padding(each_file(inputs, found)) == world.expected_each_file(files)
}

test "a name that's used in many places has the first ten listed" {
  rule = ModelRule { pattern: :common(:gone), owners: [:zed, :zed] }
  world = World {
    rules: List.filled(each(9, 10, 11), rule),
    members: [(:blue, :zed)],
    departed: [],
  }

  inputs = inputs_of(world, [:top], Layout {})
  expect without_padding(findings(inputs, Audit(inputs))) == world.expected_report([:top])
}
