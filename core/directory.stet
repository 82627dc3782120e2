// Everyone who can be tried, with their names checked and turned into ids.

import ./roster { Roster, are_distinct }
import ./rules { Group, Order, Person, Rule, Span }

internal type Id = index of Directory.parties

// Where a rule leads, once its target's name has been looked up.
internal type Destination = party(Id) | fallback(Text)

// A rule with its target looked up. It has a link for each kind of visit that can follow it
// (visits.stet), and each link has a number of its own across the directory.
internal data Route {
  rule: Rule,
  destination: Destination,
  link: Size,
  link_beneath_member: Size,
  final_link: Size,  // This is for a visit that may fall back.
}

internal data Member { party: Id, link: Size }

internal spec fn Route.has_links_below(self, count: Int) -> Bool {
  @link < count and @link_beneath_member < count and @final_link < count
}

internal data Team {
  order: Order,
  limit: Span,
  member_limit: Span,
  hold_time: Span?,
  members: List<Member>,
}

internal data Ringing { rings_for: Span, shortest: Span? }

internal type Kind = person(Ringing) | group(Team)

internal data Party { name: Text, kind: Kind, routes: List<Route> }

internal spec fn Party.members(self) -> [Member] {
  if @kind is :group(team) { team.members } else { [] }
}

pub type Directory {
  pub readonly roster: ProofOnly<Roster>,
  internal readonly parties: List<Party>,
  internal readonly member_of: SideTable<Id, List<Id>>,
  internal readonly link_count: Size,
  internal readonly destinations: ProofOnly<List<Destination>>,  // Where each link leads.
  ids: Map<Text, Id>,
}
  claim @parties.size == @ids.size and @destinations.size == @link_count
  claim every name, id in @ids { Int(id) < @parties.size and @parties[id].name == name }
  claim every index, party in @parties { @ids.get(party.name) is some(id) and Int(id) == index }
  claim every name: Text { @ids.has(name) == @roster.has(name) }
  claim every party in @parties {
    is_as_given(party, @roster, @ids) and has_links_in(party, @destinations)
  }
  claim lists_groups(@member_of, @parties)

// The party has the ring times, limits, members and rules that the user gave it.
spec fn is_as_given(party: Party, roster: Roster, ids: Map<Text, Id>) -> Bool {
  are_routes_for(party.routes, roster.rules(party.name), ids) and match party.kind {
    :person(ringing) => roster.group(party.name) is none
      and roster.person(party.name) is some(person)
      and person.rings_for == ringing.rings_for
      and person.shortest_ring == ringing.shortest
    :group(team) => roster.person(party.name) is none
      and roster.group(party.name) is some(group)
      and is_team_for(team, group, ids)
  }
}

spec fn are_routes_for(routes: [Route], rules: [Rule], ids: Map<Text, Id>) -> Bool {
  routes.size == rules.size and every index, route in routes {
    route.rule == rules[index] and match route.destination {
      :party(id) => route.rule.to is :party(name) and ids.get(name) == id
      :fallback(name) => route.rule.to == :fallback(name)
    }
  }
}

spec fn is_team_for(team: Team, group: Group, ids: Map<Text, Id>) -> Bool {
  team.order == group.order
    and team.limit == group.limit
    and team.member_limit == group.member_limit
    and team.hold_time == group.hold_time
    and team.members.size == group.members.size
    and every index, member in team.members { ids.get(group.members[index]) == member.party }
}

spec fn has_links_in(party: Party, destinations: [Destination]) -> Bool {
  (every route in party.routes { is_linked(route, destinations) })
    and every member in party.members() {
      destinations.get(member.link) == Destination.party(member.party)
    }
}

spec fn is_linked(route: Route, destinations: [Destination]) -> Bool {
  destinations.get(route.link) == route.destination
    and destinations.get(route.link_beneath_member) == route.destination
    and destinations.get(route.final_link) == route.destination
}

// Each party's list has the groups that it's a member of, and no others.
spec fn lists_groups(member_of: SideTable<Id, List<Id>>, parties: [Party]) -> Bool {
  member_of.size == parties.size
    and (every index, groups in member_of.items {
      every group in groups {
        Int(group) < parties.size
          and any member in parties[Int(group)].members() { Int(member.party) == index }
      }
    })
    and every index, party in parties {
      every member in party.members() {
        Int(member.party) < parties.size
          and any group in member_of[member.party] { Int(group) == index }
      }
    }
}

pub type DirectoryError =
  | duplicate_name(Text)
  | unknown_name(UnknownName)
  | shortest_ring_too_long(Text)

pub data UnknownName { name: Text, used_by: Text }

pub DirectoryError is Shown {
  fn text(self) -> Text {
    match self {
      :duplicate_name(name) => "the name {name} is used twice"
      :unknown_name(use) => "{use.used_by} refers to {use.name}, who isn't in the directory"
      :shortest_ring_too_long(name) => "{name}'s shortest ring is longer than their ring time"
    }
  }
}

// Rules and groups may refer to anyone in the directory, in any order, and may form loops.
pub fn Directory.new(people: [Person], groups: [Group] = []) -> Directory fails DirectoryError {
  claim succeeds == Roster { people, groups }.is_consistent()
  claim if succeeds {
    result.roster.people == people and result.roster.groups == groups
  }

  var linker = Linker {
    ids: ids_for(people.map(person => person.name) + groups.map(group => group.name)),
  }

  spec roster = Roster { people, groups }
  spec ids = linker.ids
  prove every name: Text { ids.has(name) == roster.has(name) }

  var parties = List<Party>()
  for at, person in people {
    invariant identical(linker.ids, ids) and parties.size == at
    invariant every index, party in parties { party.name == people[index].name }
    invariant every party in parties {
      is_as_given(party, roster, ids) and has_links_in(party, linker.destinations)
    }

    ringing = ringing_of(person)
    routes = linker.routes(person.name, person.rules)
    prove roster.person(person.name) == person and roster.group(person.name) is none
    parties.push(Party { name: person.name, kind: :person(ringing), routes })
  }

  for at, group in groups {
    invariant identical(linker.ids, ids) and parties.size == people.size + at
    invariant every index, party in parties {
      party.name
        == if index < people.size { people[index].name } else { groups[index - people.size].name }
    }

    invariant every party in parties {
      is_as_given(party, roster, ids) and has_links_in(party, linker.destinations)
    }

    team = linker.team(group)
    routes = linker.routes(group.name, group.rules)
    prove roster.group(group.name) == group and roster.person(group.name) is none
    parties.push(Party { name: group.name, kind: :group(team), routes })
  }

  member_of = groups_of(parties)
  Directory {
    roster: proof_only(roster),
    parties,
    member_of,
    link_count: linker.count,
    destinations: linker.destinations,
    ids: linker.ids,
  }
}

internal fn Directory.find(self, name: Str) -> Id? { try @ids.get(name) }

internal fn Directory.asks_why_items_arrive(self) -> Bool {
  @parties.any(party => party.routes.any(route => route.rule.asks_why_it_arrived()))
}

fn ringing_of(person: Person) -> Ringing fails DirectoryError {
  if person.shortest_ring is some(shortest) and shortest > person.rings_for {
    fail :shortest_ring_too_long(person.name)
  }

  Ringing { rings_for: person.rings_for, shortest: person.shortest_ring }
}

// Gives each name its position as its id.
fn ids_for(names: [Text]) -> Map<Text, Id> fails DirectoryError {
  claim succeeds == are_distinct(names)
  claim if succeeds {
    result.size == names.size
      and (every name, id in result { Int(id) < names.size and names[Int(id)] == name })
      and every index, name in names { result.get(name) is some(id) and Int(id) == index }
  }

  var ids = Map<Text, Id>()
  for index, name in names {
    invariant every known, id in ids { Int(id) < index and names[Int(id)] == known }

    if ids.has(name) { fail :duplicate_name(name) }
    ids[name] = Id(index)
  }

  ids
}

fn groups_of(parties: [Party]) -> SideTable<Id, List<Id>> {
  proved require parties.size < 1 << 32
  proved require every party in parties {
    every member in party.members() { Int(member.party) < parties.size }
  }

  claim lists_groups(result, parties)

  var member_of = SideTable<Id, List<Id>>.filled(parties, [])
  for index, party in parties {
    :group(team) = party.kind else continue
    for member in team.members { member_of[member.party].push(Id(index)) }
  }

  member_of
}

// Looks up the names in rules and memberships, and numbers their links.
type Linker {
  ids: Map<Text, Id>,
  count: Size = 0,
  destinations: ProofOnly<List<Destination>> = proof_only([]),
}
  claim @destinations.size == @count

fn Linker.routes(edit self, owner: Str, rules: [Rule]) -> List<Route> fails DirectoryError {
  claim succeeds == every rule in rules {
    if rule.to is :party(name) { @ids.has(name) }
  }

  claim identical(@ids, old @ids) and (old @destinations).is_prefix_of(@destinations)
  claim if succeeds {
    are_routes_for(result, rules, @ids)
      and every route in result { is_linked(route, @destinations) }
  }

  var routes = List<Route>()
  for rule in rules {
    destination: Destination = match rule.to {
      :party(name) => :party(@resolve(name, owner))
      :fallback(name) => :fallback(name)
    }

    link = @add_link(proof_only(destination))
    link_beneath_member = @add_link(proof_only(destination))
    final_link = @add_link(proof_only(destination))
    routes.push(Route { rule, destination, link, link_beneath_member, final_link })
  }

  routes
}

fn Linker.team(edit self, group: Group) -> Team fails DirectoryError {
  claim succeeds == every name in group.members { @ids.has(name) }
  claim identical(@ids, old @ids) and (old @destinations).is_prefix_of(@destinations)
  claim if succeeds {
    is_team_for(result, group, @ids) and every member in result.members {
      @destinations.get(member.link) == Destination.party(member.party)
    }
  }

  var members = List<Member>()
  for name in group.members {
    party = @resolve(name, group.name)
    members.push(Member { party, link: @add_link(proof_only(:party(party))) })
  }

  Team {
    order: group.order,
    limit: group.limit,
    member_limit: group.member_limit,
    hold_time: group.hold_time,
    members,
  }
}

fn Linker.add_link(edit self, destination: ProofOnly<Destination>) -> Size {
  @destinations = proof_only(@destinations + [destination])
  @count += 1
  @count - 1
}

fn Linker.resolve(self, name: Str, used_by: Str) -> Id {
  @ids.get(name) else fail DirectoryError.unknown_name(UnknownName { name, used_by })
}
