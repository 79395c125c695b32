// What the lines of a roster say, as README.md has it. Only claims use these.
part of roster

type Role = active | departed | team

spec fn Entry.role(self) -> Role {
  match self {
    :active => :active
    :departed => :departed
    :team(_) => :team
  }
}

spec fn Roster.has_role(self, name: Str, role: Role) -> Bool {
  @entries.get(name) is some(entry) and entry.role() == role
}

spec fn Roster.has_member(self, team: Str, member: Name) -> Bool {
  @entries.get(team) is some(:team(members)) and members.has(member)
}

spec fn lists(line: Line, first: Size, name: Name) -> Bool {
  any at in first..line.words.size { unicode.name_key(line.words[at]) == name }
}

spec fn gives_role(line: Line, name: Name, role: Role) -> Bool {
  match role {
    :active => line.words[0] == "active" and lists(line, 1, name)
    :departed => line.words[0] == "departed" and lists(line, 1, name)
    :team =>
      line.words[0] == "team" and line.words.size > 1 and unicode.name_key(line.words[1]) == name
  }
}

spec fn is_given(lines: [Line], name: Name, role: Role) -> Bool {
  any line in lines { gives_role(line, name, role) }
}

spec fn gives_member(line: Line, team: Name, member: Name) -> Bool {
  gives_role(line, team, :team) and lists(line, 2, member)
}

// A name has a role, or is in a team, just if one of the lines says so, whatever their order.
pub spec fn Roster.is_read_from(self, lines: [Line]) -> Bool {
  (every name: Name {
    every role: Role { @has_role(name, role) == is_given(lines, name, role) }
  })
    and every team: Name {
      every member: Name {
        @has_member(team, member) == any line in lines { gives_member(line, team, member) }
      }
    }
}

spec fn is_well_formed(line: Line) -> Bool {
  line.has_only_names_from(1)
    and (line.words[0] is "active" | "departed" or line.words[0] == "team" and line.words.size > 1)
}

spec fn has_contradiction(lines: [Line]) -> Bool {
  any name: Name {
    any role: Role {
      any other: Role {
        role != other and is_given(lines, name, role) and is_given(lines, name, other)
      }
    }
  }
}
