import tasks
import ./report_model { File, Folder, Layout, ModelRule, World, without_padding }
import ./rules
import ./tree

fn inputs_of(world: World, files: [File], layout: Layout) -> Inputs {
  Inputs {
    files: tree.parse_list(report_model.list_text(files)),
    rules: rules.parse(world.rules_text(layout)),
    roster: roster.parse(world.roster_text(layout)),
  }
}

test "the report and --each-file match a model" (
  world: World,
  layout: Layout,
  left_out: List<File>,
  repeated: List<File>,
) {
  files = File.all.filter(file => not left_out.has(file) or repeated.has(file))
  inputs = inputs_of(world, repeated + files, layout)
  found = Audit(inputs)
  expect without_padding(findings(inputs, found)) == world.expected_report(files)
  expect without_padding(each_file(inputs, found)) == world.expected_each_file(files)
}

test "the same with an accept file, whose lines that aren't needed can all be deleted" (
  world: World,
  accept: List<ModelRule>,
  layout: Layout,
) {
  var accept_file = acceptance.parse(layout.rules_text(accept))
  var inputs = Inputs { ..inputs_of(world, File.all, layout), accept_file }
  found = Audit(inputs)
  expect without_padding(findings(inputs, found)) == world.expected_report(File.all, accept)
  listing = each_file(inputs, found)
  expect without_padding(listing) == world.expected_each_file(File.all, accept)

  unneeded = acceptance.unneeded(accept.size, found.credits).map(at => accept_file.lines[at].line)
  accept_file.lines.retain(line => not unneeded.has(line.line))
  inputs.accept_file = accept_file
  expect each_file(inputs, Audit(inputs)) == listing
}

test "the same for one folder" (world: World, accept: List<ModelRule>, only: Folder) {
  inputs = Inputs {
    ..inputs_of(world, File.all, Layout {}),
    accept_file: acceptance.parse(Layout {}.rules_text(accept)),
    checked_folder: tree.parse_folder(only.path),
  }

  found = Audit(inputs)
  expect without_padding(findings(inputs, found)) == world.expected_report(File.all, accept, only)
  expect without_padding(each_file(inputs, found))
    == world.expected_each_file(only.files_of(File.all), accept)
}

test "a name that's used in many places has the first ten listed" {
  rule = ModelRule { pattern: :common(:gone), owners: [:zed, :zed] }
  world = World {
    rules: List.filled(each(9, 10, 11), rule),
    members: [(:blue, :zed)],
    departed: [],
  }

  inputs = inputs_of(world, [:top], Layout {})
  expect without_padding(findings(inputs, Audit(inputs))) == world.expected_report([:top])
}

type LetterCount = Int where 0 <= it <= 130

// Each table gets a short entry and one with `tail` after it, in a column that isn't its last.
test "in every table, a long entry is whole and pads no other row past 60" (count: LetterCount) {
  (letter, letter_width) = each(("x", 1), ("é", 1), ("界", 2))
  tail = letter.repeat(count)
  inputs = Inputs {
    files: tree.parse_list("a\nb{tail}\nc\nd{tail}"),
    rules: rules.parse("/c\n/d{tail}\n/c @ana @y\n/d{tail} @ana @z{tail}\n/e{tail}"),
    roster: roster.parse("active @ana"),
  }

  gap = " ".repeat(min(2 + count * letter_width, 60) - 2)
  found = Audit(inputs)
  expect findings(inputs, found).trim_end() == """
    Unowned: 2 of 4 files
      /a{gap}  1 file  no rule matches
      /b{tail}  1 file  no rule matches

    Depends on one person: 2 of 4 files
      /c{gap}  1 file  @ana
      /d{tail}  1 file  @ana

    Rules that match nothing: 1
      line 5  /e{tail}

    Rules that never win: 2
      line 1  /c{gap}  overridden by line 3
      line 2  /d{tail}  overridden by line 4

    Names not in the roster: 2
      @y{gap}  line 3
      @z{tail}  line 4
    """
  expect each_file(inputs, found).trim_end() == """
    /a{gap}  no rule  nobody
    /b{tail}  no rule  nobody
    /c{gap}  line 3   @ana
    /d{tail}  line 4   @ana
    """
}

// Each input is under 100 KB, and memory that grew as its square would be far over the limit.
test "stretching the tree, the rules or the roster takes little memory" {
  count = 2000
  chain = List.filled_by(count, at => "team @t{at} @t{at + 1}\n").join("")
  staff = List.filled_by(count / 2, at => "somebody.{at}@acme.example").join(" ")
  (list, rules_text, roster_text): (Text, Text, Text) = match each(0..4) {
    0 => ("{"a/".repeat(count)}x\n{"a/".repeat(count)}y", "x @ana", "active @ana")
    1 => ("a/x", "{"**/a/".repeat(count)} @ana", "active @ana")
    2 => ("x", "* @t0", chain)
    else => ("x", "* @all\n".repeat(count), "active {staff}\nteam @all {staff}")
  }

  listed = tasks.isolated(limits: tasks.Limits { memory: 8 << 20 }, () => {
    inputs = Inputs {
      files: tree.parse_list(list),
      rules: rules.parse(rules_text),
      roster: roster.parse(roster_text),
    }

    found = Audit(inputs)
    _ = findings(inputs, found)
    each_file(inputs, found).lines().size
  })

  expect listed == list.lines().size
}
