// Everyone who can be tried, with their names checked and turned into ids.

import ./rules { Group, Order, Person, Rule, Span }

internal type Id = index of Directory.parties

// Where a rule leads, once its target's name has been looked up.
internal type Destination = party(Id) | fallback(Text)

// Each rule and each membership is a link, and has a number of its own across the directory.
internal data Route { rule: Rule, destination: Destination, link: Size }
internal data Member { party: Id, link: Size }

internal data Team { order: Order, limit: Span, member_limit: Span, members: List<Member> = [] }

internal type Kind = person(Span) | group(Team)

internal data Party { name: Text, kind: Kind, routes: List<Route> = [], member_of: List<Id> = [] }

pub type Directory {
  internal readonly parties: List<Party> = [],
  internal readonly link_count: Size = 0,
  ids: Map<Text, Id> = Map(),
}

pub type DirectoryError = duplicate_name(Text) | unknown_name(UnknownName)
pub data UnknownName { name: Text, used_by: Text }

pub DirectoryError is Shown {
  fn text(self) -> Text {
    match self {
      :duplicate_name(name) => "the name {name} is used twice"
      :unknown_name(use) => "{use.used_by} refers to {use.name}, who isn't in the directory"
    }
  }
}

// Rules and groups may refer to anyone in the directory, in any order, and may form loops.
pub fn Directory.new(people: [Person], groups: [Group] = []) -> Directory fails DirectoryError {
  var directory = Directory {}
  for person in people { directory.add(person.name, :person(person.rings_for)) }
  for group in groups {
    team = Team { order: group.order, limit: group.limit, member_limit: group.member_limit }
    directory.add(group.name, :group(team))
  }

  for person in people { directory.add_rules(person.name, person.rules) }
  for group in groups {
    directory.add_members(group)
    directory.add_rules(group.name, group.rules)
  }

  directory
}

internal fn Directory.find(self, name: Str) -> Id? { try @ids.get(name) }

internal fn Directory.asks_why_items_arrive(self) -> Bool {
  @parties.any(party => party.routes.any(route => route.rule.asks_why_it_arrived()))
}

fn Directory.add(edit self, name: Str, take kind: Kind) {
  if @ids.has(name) { fail DirectoryError.duplicate_name(name) }
  @parties.push(Party { name, kind })
  @ids[name] = Id.at(@parties, @parties.size - 1)
}

fn Directory.add_members(edit self, group: Group) {
  id = @find(group.name) else panic("a group is added before its members")
  var members = List<Member>()
  for name in group.members {
    party = @resolve(name, group.name)
    @parties[party].member_of.push(id)
    members.push(Member { party, link: @add_link() })
  }

  :group(team) = edit @parties[id].kind else panic("a name belongs to one party")
  team.members = members
}

fn Directory.add_rules(edit self, owner: Str, rules: [Rule]) {
  id = @find(owner) else panic("a party is added before its rules")
  for rule in rules {
    destination: Destination = match rule.to {
      :party(name) => :party(@resolve(name, owner))
      :fallback(name) => :fallback(name)
    }

    link = @add_link()
    @parties[id].routes.push(Route { rule, destination, link })
  }
}

fn Directory.add_link(edit self) -> Size {
  @link_count += 1
  @link_count - 1
}

fn Directory.resolve(self, name: Str, used_by: Str) -> Id {
  @find(name) else fail DirectoryError.unknown_name(UnknownName { name, used_by })
}
