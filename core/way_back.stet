// The last thing that's tried before a plan fails.
//
// A rule that has been followed to its end isn't followed again. So a fallback can be passed over
// only under a limit that then runs out, though a way with no limits leads to it as well.

part of unfold

// Returns a fallback that was passed over beneath no member, by the shortest way there that has no
// limits or members. All of its steps are taken now.
fn Run.way_back(self, item: Item, recipient: Id) -> Fallback? {
  if item.limit < forever or @agenda.now >= forever { return none }
  passed = @passed_fallbacks()
  if passed.is_empty() { return none }

  var ways = Deque<(Id, Chain)>()
  var is_reached = SideTable<Id, Bool>.filled(@directory.parties, false)
  var is_taken = List.filled(@directory.link_count, false)
  ways.push_back((recipient, Chain.start(item)))
  is_reached[recipient] = true
  while ways.pop_front() is some((party, chain)) {
    cause = @cause_at(party, @agenda.now)
    for route in @directory.parties[party].routes {
      if is_taken[route.link] or not route.rule.applies(cause, @sender, chain.last.reason) {
        continue
      }

      match route.destination {
        :fallback(name) => {
          if not passed.has(name) { break }
          return Fallback { name, chain: @step_now(chain, name, cause) }
        }
        :party(target) => {
          name = @directory.parties[target].name
          if route.rule.limit < forever or (is_reached[target] and chain.passes_through(name)) {
            continue
          }

          (is_taken[route.link], is_reached[target]) = (true, true)
          ways.push_back((target, @step_now(chain, name, cause)))
        }
      }
    }
  }

  none
}

// Returns the names of the fallbacks that were passed over beneath no member.
fn Run.passed_fallbacks(self) -> Set<Text> {
  var names = Set<Text>()
  for skip in @skips {
    if skip.why == :passed_over and not skip.chain.has_member { names.add(skip.name) }
  }

  names
}

fn Run.step_now(self, chain: Chain, name: Str, cause: Cause) -> Chain {
  chain.extended(name, reason_for(cause), @agenda.now, chain.last.cutoff)
}
