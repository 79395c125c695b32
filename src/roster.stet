// Who is active, who has left, and who is in each team.
import graph
import unicode
import ./byte_order_mark
import ./syntax { Line, Name }

part roster_meaning, proofs/roster

pub type Entry = active | departed | team(members: List<Name>)
pub type Roster { pub readonly entries: Map<Name, Entry> }

table Entry.description(self) -> Str {
  :active   => "active"
  :departed => "departed"
  :team(_)  => "a team"
}

fn lines_of(text: Str) -> List<Line> { syntax.lines(byte_order_mark.allow_second(text)) }

pub fn parse(text: Str) -> Roster {
  claim if succeeds {
    lines_of(text) returns written and result.is_read_from(written)
  }

  claim succeeds
    == (lines_of(text) returns written
      and (every line in written { is_well_formed(line) })
      and not has_contradiction(written))

  // Somebody who is marked as departed never reviews, whatever teams they're still in.
  claim if succeeds {
    lines_of(text) returns written and every name: Name {
      every owners: List<Name> {
        if is_given(written, name, :departed) { not result.is_reviewer(owners, name) }
      }
    }
  }

  lines = lines_of(text)
  var roster = Roster { entries: Map() }
  for at, line in lines {
    invariant roster.is_read_from(lines[..at])

    roster.read_line(line)
  }

  roster
}

fn Roster.read_line(edit self, line: Line) {
  claim if succeeds { is_well_formed(line) and @adds_line_to(old self, line) }
  claim if fails {
    not is_well_formed(line) or (old self).is_contradicted_by(line)
  }

  match line.words[0] {
    "active" => @declare_people(:active, line)
    "departed" => @declare_people(:departed, line)
    "team" => {
      names = line.names_from(1)
      team = names.first() else fail line.mistake("the team needs a name")
      @declare(team, :team(names[1..]), line)
    }
    else => fail line.mistake("a line has to begin with active, departed or team")
  }
}

fn Roster.declare_people(edit self, entry: Entry, line: Line) {
  proved require entry is :active | :departed

  names = line.names_from(1)
  for at, name in names {
    invariant every other: Name {
      every role: Role {
        @has_role(other, role)
          == ((old self).has_role(other, role) or role == entry.role() and names[..at].has(other))
      }
    }

    invariant every team: Name {
      every member: Name {
        @has_member(team, member) == (old self).has_member(team, member)
      }
    }

    @declare(name, entry, line)
  }
}

// A name may be repeated, which is how a long team takes several lines, but not contradicted.
fn Roster.declare(edit self, name: Str, take entry: Entry, line: Line) {
  edit known = @entries.get(name) else return @entries.put(name, entry)
  if known.description() != entry.description() {
    fail line.mistake("{name} can't be both {known.description()} and {entry.description()}")
  }

  if edit known is :team(members) and entry is :team(more) { members.extend(more) }
}

pub fn Roster.is_active(self, name: Str) -> Bool { @entries.get(name) is some(:active) }

// The direct members of a team. Any other name has none.
fn Roster.members(self, name: Str) -> List<Name> {
  if @entries.get(name) is some(:team(members)) { members } else { [] }
}

// Whether `name` is one of the owners, or is in one of them through at most `depth` teams.
pub spec fn Roster.leads_to(self, owners: [Name], name: Name, depth: Int) -> Bool {
  decreases depth

  owners.has(name)
    or depth > 0 and any team, entry in @entries {
      entry is :team(members) and members.has(name) and @leads_to(owners, team, depth - 1)
    }
}

pub spec fn Roster.is_reviewer(self, owners: [Name], name: Name) -> Bool {
  @entries.get(name) is some(:active) and any depth: Int { @leads_to(owners, name, depth) }
}

// The active people that these owners come down to. Teams may contain each other.
pub fn Roster.reviewers(self, owners: [Name]) -> Set<Name> {
  claim every name: Name { result.has(name) == @is_reviewer(owners, name) }

  var found = graph.reachable(owners, name => @members(name))
  proof search_is_exact(self, owners, found)
  found.retain(name => @is_active(name))
  found
}
