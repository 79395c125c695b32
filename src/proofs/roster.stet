// What reading one line does to a roster, and why a search through the teams finds just the names
// that some chain of teams leads to.
part of roster

spec fn Roster.adds_line_to(self, before: Roster, line: Line) -> Bool {
  (every name: Name {
    every role: Role {
      @has_role(name, role) == (before.has_role(name, role) or gives_role(line, name, role))
    }
  })
    and every team: Name {
      every member: Name {
        @has_member(team, member)
          == (before.has_member(team, member) or gives_member(line, team, member))
      }
    }
}

spec fn Roster.is_contradicted_by(self, line: Line) -> Bool {
  any name: Name {
    any role: Role {
      gives_role(line, name, role) and @entries.has(name) and not @has_role(name, role)
    }
  }
}

spec fn is_closed(roster: Roster, owners: [Name], found: Set<Name>) -> Bool {
  (every owner in owners { found.has(owner) }) and every team, entry in roster.entries {
    if found.has(team) and entry is :team(members) {
      every member in members { found.has(member) }
    }
  }
}

spec fn is_in_order(roster: Roster, owners: [Name], order: [Name]) -> Bool {
  every at in 0..order.size {
    owners.has(order[at]) or any earlier in 0..at {
      roster.entries.get(order[earlier]) is some(:team(members)) and members.has(order[at])
    }
  }
}

proof fn search_is_exact(roster: Roster, owners: [Name], found: Set<Name>) {
  require is_closed(roster, owners, found), is_in_order(roster, owners, found.keys())
  claim every name: Name {
    found.has(name) == any depth: Int { roster.leads_to(owners, name, depth) }
  }

  prove every name: Name {
    every depth: Int {
      if roster.leads_to(owners, name, depth) { found.has(name) }
    }
  } by {
    none_is_missed(roster, owners, found, name, depth)
  }

  spec order = found.keys()
  prove every at in 0..order.size { roster.leads_to(owners, order[at], at) } by {
    each_is_led_to(roster, owners, order, at, at)
  }
}

proof fn none_is_missed(roster: Roster, owners: [Name], found: Set<Name>, name: Name, depth: Int) {
  require is_closed(roster, owners, found)
  claim if roster.leads_to(owners, name, depth) { found.has(name) }
  decreases depth

  if depth > 0 {
    prove every team, _ in roster.entries {
      if roster.leads_to(owners, team, depth - 1) { found.has(team) }
    } by {
      none_is_missed(roster, owners, found, team, depth - 1)
    }
  }
}

proof fn each_is_led_to(roster: Roster, owners: [Name], order: [Name], at: Int, depth: Int) {
  require is_in_order(roster, owners, order), 0 <= at < order.size, at <= depth
  claim roster.leads_to(owners, order[at], depth)
  decreases at

  prove every earlier in 0..at { roster.leads_to(owners, order[earlier], depth - 1) } by {
    each_is_led_to(roster, owners, order, earlier, depth - 1)
  }
}
