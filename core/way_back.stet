// The last thing that's tried before a plan fails.
//
// A rule that has been followed to its end isn't followed again. So a fallback can be passed over
// only under a limit that then runs out, though a way with no limits leads to it as well.

part of unfold

// Returns a fallback that was passed over beneath no member, by the shortest way there that has no
// limits or members. All of its steps are taken now.
fn Run.way_back(self) -> Fallback? {
  proved require not @ignores_limits

  claim never panics
  claim if result is some(fallback) { @can_take_it(fallback) }

  Request { item, recipient, .. } = @request
  if item.limit < forever or @agenda.now >= forever { return none }
  passed = @passed_fallbacks()
  if passed.is_empty() { return none }

  var ways = Deque<(Id, Chain)>()
  var is_reached = SideTable<Id, Bool>.filled(@request.directory.parties, false)
  var is_taken = List.filled(@request.directory.link_count, false)
  ways.push_back((recipient, Chain.start(item)))
  is_reached[recipient] = true
  while ways.pop_front() is some((party, chain)) {
    invariant is_reached.size == @request.directory.parties.size
      and is_taken.size == @request.directory.link_count
    invariant every (id, way) in ways.items() {
      @is_unlimited_way(id, way) and is_all_marked(@request, is_reached, way)
    }

    decreases ways.size + is_taken.count(is_so => not is_so)

    spec work = ways.size + is_taken.count(is_so => not is_so)
    cause = @request.cause(party, @agenda.now)
    routes = @request.party(party).routes
    for index, route in routes {
      invariant is_reached.size == @request.directory.parties.size
        and is_taken.size == @request.directory.link_count
      invariant ways.size + is_taken.count(is_so => not is_so) == work
      invariant is_all_marked(@request, is_reached, chain) and every (id, way) in ways.items() {
        @is_unlimited_way(id, way) and is_all_marked(@request, is_reached, way)
      }

      invariant every earlier in routes[..index] {
        earlier.destination is :party(_)
          or not @request.situation.applies(earlier.rule, cause, chain.last.reason)
      }

      if not @request.applies(route, cause, chain.last.reason) { continue }
      prove @request.situation.is_in_force(chain.last.name, index, cause, chain.last.reason)
      match route.destination {
        :fallback(name) => {
          if not passed.has(name) { break }
          way = to_fallback(@request, party, chain, index, cause, name, @agenda.now)
          return Fallback { name, chain: way }
        }
        :party(target) => {
          if route.rule.limit < forever or is_taken[route.link] { continue }
          if is_reached[target] and chain.passes_through(@request.party(target).name) { continue }

          longer = by_rule(@request, party, chain, index, cause, target, @agenda.now)
          proof one_more_step(@request.situation, chain, longer)
          (is_taken[route.link], is_reached[target]) = (true, true)
          ways.push_back((target, longer))
        }
      }
    }
  }

  none
}

// Returns the names of the fallbacks that were passed over beneath no member.
fn Run.passed_fallbacks(self) -> Set<Text> {
  var names = Set<Text>()
  for skip in @history.skips {
    if is_spare_fallback(skip) { names.add(skip.name) }
  }

  names
}
