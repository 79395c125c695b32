import tasks

// Each area that has the wanted standing, with its number of files.
fn areas_of(wanted: Standing, files: [(Str, Standing)], checked_folder: Names = []) -> Text {
  roll_up(files.map(file => tree.split_path(file.0)), files.map(file => file.1), checked_folder)
    .filter_map((area, listed) => if area.standing == wanted {
      "{area.text()}={listed.size}"
    } else {
      none
    })
    .join(" ")
}

test "a gap goes under the highest folder that is wholly unowned, or else by itself" {
  expect areas_of(:unowned, [
    ("a/b/c/1", :unowned),
    ("a/b/d/2", :unowned),
    ("a/e/3", :unowned),
    ("a/e/f/4", :several_people),
    ("g/h/5", :unowned),
    ("6", :unowned),
  ]) == "/a/b/=2 /a/e/3=1 /g/=1 /6=1"
}

test "a tree that is wholly unowned is one gap" {
  expect areas_of(:unowned, [("a/1", :unowned), ("2", :unowned)]) == "/=2"
}

test "a folder isn't confused with one whose name begins the same, and order doesn't matter" {
  expect areas_of(:unowned, [("a/1", :unowned), ("ab/2", :several_people), ("a/3", :unowned)])
    == "/a/=2"
}

test "a folder depends on one person only if it's the same person throughout" {
  ana = Standing.one_person("@ana")
  expect areas_of(ana, [("a/1", ana), ("a/2", ana), ("b/3", ana), ("b/4", :one_person("@bo"))])
    == "/a/=2 /b/3=1"
}

expect areas_of(:unowned, []) == ""

test "no area is higher than the folder that's rolled up" {
  standing = each(Standing.unowned, Standing.one_person("@ana"))
  expect areas_of(
    standing,
    [("a/b/1", standing), ("a/b/c/2", standing), ("a/3", standing)],
    ["a", "b"],
  ) == "/a/b/=2"
}

test "only the files in that folder are listed" {
  expect areas_of(
    :unowned,
    [
      ("a/1", :unowned),
      ("a/b/2", :several_people),
      ("a/c/3", :unowned),
      ("A/4", :unowned),
      ("ab/5", :unowned),
      ("b/a/6", :unowned),
    ],
    ["a"],
  ) == "/a/1=1 /a/c/=1"
}

test "a file isn't a folder that holds itself" {
  expect areas_of(:unowned, [("a", :unowned)], ["a"]) == ""
}

// Anybody who can add a file can add one of these, since its path is under 4,096 bytes.
test "a few deep paths don't use up the memory" {
  paths = List.filled_by(4, top => "{top}/{"a/".repeat(2000)}x")
  found = tasks.isolated(limits: tasks.Limits { memory: 16 << 20 }, () => {
    areas_of(:unowned, paths.map(path => (path[..], Standing.unowned)))
  })

  expect found == "/=4"
}
