import ./syntax { Mistake }

const sample = """
  team @acme/all @acme/web @acme/old
  team @acme/web @Ana @bo
  team @acme/web @cy @stranger
  team @acme/old @acme/older
  team @acme/older @bo @acme/old
  team @acme/empty
  active @ana @cy
  departed @bo
  """

fn reviewers_of(owners: [Name]) -> Text {
  parse(sample).reviewers(owners).keys().sorted().join(" ")
}

test "a team comes down to its active people, each once" {
  expect reviewers_of(["@acme/all"]) == "@ana @cy"
  expect reviewers_of(["@ana", "@acme/web", "@acme/all"]) == "@ana @cy"
}

test "these all count as nobody" {
  expect reviewers_of([each("@bo", "@acme/old", "@acme/empty", "@stranger")]) == ""
  expect reviewers_of([]) == ""
}

test "one person is found below 5,000 teams, unless they have left" {
  var teams = "team @t5000 @ana\n"
  for level in 0..5000 { teams.add("team @t{level} @t{level + 1}\n") }
  expect parse("{teams}active @ana").reviewers(["@t0"]).keys() == ["@ana"]
  expect parse("{teams}departed @ana").reviewers(["@t0"]).is_empty()
}

test "a roster that contradicts itself or can't be understood is refused" {
  expect parse("active @bo\ndeparted @BO") fails Mistake {
    line: 2,
    message: "@bo can't be both active and departed",
  }

  expect parse("team @web\nactive @web") fails Mistake {
    line: 2,
    message: "@web can't be both a team and active",
  }

  expect parse(each("left @bo", "team", "departed @bo, @cy")) fails Mistake { line: 1, .. }
}

test "an invisible character can't undo a departure, or make one person two" {
  text = "active @bo\n{each("departed", "active")} @bo\u{200b}"
  expect parse(text) fails Mistake { line: 2, .. }
}

test "a byte-order mark can't hide a departure" {
  expect parse("\u{feff}\u{feff}departed @bo").entries.has("@bo")
  expect parse("active @ana\n\u{feff}departed @bo") fails Mistake { line: 2, .. }
}
