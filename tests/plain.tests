// A plain reading of a world's statuses and rules, for the recursive model, the replay and the
// tests of random directories. It calls none of the package's code.
import forwarding { Cause, Plan, Reason, Rule, forever }
import ./worlds { World }

pub fn plain_cause(world: World, name: Str) -> Cause {
  var within_reach: List<Text> = [name], index = 0
  while index < within_reach.size {
    if world.group(within_reach[index]) is some(group) {
      for member in group.members { within_reach.push_unique(member) }
    }

    index += 1
  }

  statuses = within_reach
    .filter(each => world.person(each) is not none)
    .map(person => world.statuses.get(person) else :no_answer)

  if statuses.all(status => status == :absent) { return :absent }
  if statuses.all(status => status is :absent | :busy) { :busy } else { :unanswered }
}

pub fn plain_reason(world: World, name: Str) -> Reason {
  Reason.from_name(plain_cause(world, name).name) else panic("each cause is a reason")
}

// Returns the party's rules that apply, as far as the first fallback.
pub fn plain_rules(world: World, name: Str, reason: Reason) -> List<Rule> {
  var rules = List<Rule>()
  for rule in world.rules(name) {
    is_sender = match rule.from {
      :anyone => true
      :only(names) => names.any(each => world.item.from == some(each))
      :except(names) => names.all(each => world.item.from != some(each))
    }

    if is_sender and rule.arrived.has(reason) and rule.when.has(plain_cause(world, name)) {
      rules.push(rule)
      if rule.to is :fallback(_) { break }
    }
  }

  rules
}

// Returns the last fallback that the plan lists as passed over, beneath no member and still in
// time. Which ones it lists is for the replay to check, since that depends on what was followed
// before.
pub fn plain_going_back(plan: Plan) -> Text? {
  plan.skips.last_where(skip => {
    hops = skip.chain.hops()
    skip.why == :passed_over
      and hops[1..].all(hop => hop.reason != :member)
      and hops.all(hop => plan.ends < hop.cutoff.at)
  })?.name
}

// Where a way with no limits leads.
pub data Arrival { name: Text, reason: Reason, has_member: Bool = false }

pub fn unlimited_arrivals(world: World) -> List<Arrival> {
  if world.item.limit < forever { return [] }
  var found: List<Arrival> = [Arrival { name: world.item.to, reason: world.item.reason }]
  var index = 0
  while index < found.size {
    from = copy found[index]
    if world.group(from.name) is some(group) and min(group.limit, group.member_limit) == forever {
      for name in group.members {
        found.push_unique(Arrival { name, reason: :member, has_member: true })
      }
    }

    for rule in plain_rules(world, from.name, from.reason) {
      if rule.to is :party(name) and rule.limit == forever {
        found.push_unique(Arrival { ..from, name, reason: plain_reason(world, from.name) })
      }
    }

    index += 1
  }

  found
}

// Returns the fallbacks that such ways lead to, beneath no member.
pub fn unlimited_fallbacks(world: World) -> List<Text> {
  unlimited_arrivals(world)
    .filter(arrival => not arrival.has_member)
    .flat_map(arrival => plain_rules(world, arrival.name, arrival.reason))
    .filter_map(rule => if rule.to is :fallback(box) { some(box) } else { none })
}
