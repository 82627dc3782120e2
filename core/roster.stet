// The people and groups just as the user gave them. Claims are stated in these terms, so that they
// don't depend on how a Directory stores them.

import ./rules { Group, Person, Rule }

pub spec data Roster { people: List<Person>, groups: List<Group> }

pub spec fn Roster.person(self, name: Str) -> Person? {
  @people[try @people.find_where(person => person.name == name)]
}

pub spec fn Roster.group(self, name: Str) -> Group? {
  @groups[try @groups.find_where(group => group.name == name)]
}

pub spec fn Roster.has(self, name: Str) -> Bool {
  @person(name) is not none or @group(name) is not none
}

pub spec fn Roster.rules(self, name: Str) -> [Rule] {
  if @person(name) is some(person) { return person.rules }
  if @group(name) is some(group) { group.rules } else { [] }
}

pub spec fn Roster.members(self, name: Str) -> [Text] {
  if @group(name) is some(group) { group.members } else { [] }
}

// No name is used twice, and each one that a rule or a group refers to is someone's. Nobody's
// shortest ring is longer than their ring time.
pub spec fn Roster.is_consistent(self) -> Bool {
  are_distinct(@people.map(person => person.name) + @groups.map(group => group.name))
    and (every person in @people { @has_targets(person.rules) })
    and (every person in @people {
      if person.shortest_ring is some(shortest) { shortest <= person.rings_for }
    })
    and every group in @groups {
      @has_targets(group.rules) and every member in group.members { @has(member) }
    }
}

pub spec fn are_distinct(names: [Text]) -> Bool {
  every j in 0..names.size {
    every i in 0..j { names[i] != names[j] }
  }
}

spec fn Roster.has_targets(self, rules: [Rule]) -> Bool {
  every rule in rules {
    if rule.to is :party(name) { @has(name) }
  }
}
