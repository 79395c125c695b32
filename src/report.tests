import tasks
import ./report_model { File, Layout, ModelRule, World, without_padding }
import ./rules
import ./tree

fn inputs_of(world: World, files: [File], layout: Layout) -> Inputs {
  Inputs {
    files: tree.parse_list(report_model.list_text(files)),
    rules: rules.parse(world.rules_text(layout)),
    roster: roster.parse(world.roster_text(layout)),
  }
}

test "the report and --each-file match a model" (
  world: World,
  layout: Layout,
  left_out: List<File>,
  repeated: List<File>,
) {
  files = File.all.filter(file => not left_out.has(file) or repeated.has(file))
  inputs = inputs_of(world, repeated + files, layout)
  found = Audit(inputs)
  expect without_padding(findings(inputs, found)) == world.expected_report(files)
  expect without_padding(each_file(inputs, found)) == world.expected_each_file(files)
}

test "a name that's used in many places has the first ten listed" {
  rule = ModelRule { pattern: :common(:gone), owners: [:zed, :zed] }
  world = World {
    rules: List.filled(each(9, 10, 11), rule),
    members: [(:blue, :zed)],
    departed: [],
  }

  inputs = inputs_of(world, [:top], Layout {})
  expect without_padding(findings(inputs, Audit(inputs))) == world.expected_report([:top])
}

// Each input is under 100 KB, and memory that grew as its square would be far over the limit.
test "stretching the tree, the rules or the roster takes little memory" {
  count = 2000
  chain = List.filled_by(count, at => "team @t{at} @t{at + 1}\n").join("")
  staff = List.filled_by(count / 2, at => "somebody.{at}@acme.example").join(" ")
  (list, rules_text, roster_text): (Text, Text, Text) = match each(0..4) {
    0 => ("{"a/".repeat(count)}x\n{"a/".repeat(count)}y", "x @ana", "active @ana")
    1 => ("a/x", "{"**/a/".repeat(count)} @ana", "active @ana")
    2 => ("x", "* @t0", chain)
    else => ("x", "* @all\n".repeat(count), "active {staff}\nteam @all {staff}")
  }

  listed = tasks.isolated(limits: tasks.Limits { memory: 8 << 20 }, () => {
    inputs = Inputs {
      files: tree.parse_list(list),
      rules: rules.parse(rules_text),
      roster: roster.parse(roster_text),
    }

    found = Audit(inputs)
    _ = findings(inputs, found)
    each_file(inputs, found).lines().size
  })

  expect listed == list.lines().size
}
