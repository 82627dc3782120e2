// The three steps that make a chain longer: to a member, by a rule, and to a fallback. Each is
// proved to be true to what the user gave.

import ./chain { Chain }
import ./deadlines { member_deadline, rule_deadline }
import ./directory { Id, Member, Team }
import ./plan { Fallback }
import ./request { Request }
import ./rules { Cause, reason_for }
import ./situation { Situation, has_no_member }

// The longer chain goes on from the other by one true step, which is taken at this time.
internal spec fn goes_on(
  request: Request,
  chain: Chain,
  longer: Chain,
  to: Id,
  at: Duration,
) -> Bool {
  request.directory.parties.get(Int(to))?.name == longer.last.name
    and longer.all_hops() == chain.all_hops() + [longer.last]
    and request.situation.is_step(chain.last, longer.last)
    and longer.last.at == min(at, longer.last.cutoff.at)
}

// The chain has come to the party by this time, and this rule of theirs is in force for a cause
// that they've had since.
internal spec fn is_due(
  request: Request,
  party: Id,
  chain: Chain,
  index: Size,
  cause: Cause,
  at: Duration,
) -> Bool {
  request.leads_to(party, chain)
    and chain.last.at <= at
    and index < request.party(party).routes.size
    and request.situation.has_had(chain.last, cause, at)
    and request.situation.is_in_force(chain.last.name, index, cause, chain.last.reason)
}

internal fn to_member(
  request: Request,
  group: Id,
  team: Team,
  chain: Chain,
  member: Member,
  at: Duration,
) -> Chain {
  proved require request.leads_to(group, chain) and chain.last.at <= at
  proved require request.party(group).kind == :group(team) and team.members.has(member)

  claim never panics
  claim goes_on(request, chain, result, member.party, at) and result.last.reason == :member
  claim result.last.cutoff.at == member_deadline(chain.last, team, at).at
  claim result.last.cutoff.at <= request.situation.group_cutoff(chain.last).at

  cutoff = member_deadline(chain.last, team, at).cutoff(chain.last)
  chain.extended(request.party(member.party).name, :member, at, cutoff)
}

internal fn by_rule(
  request: Request,
  owner: Id,
  chain: Chain,
  index: Size,
  cause: Cause,
  target: Id,
  at: Duration,
) -> Chain {
  proved require is_due(request, owner, chain, index, cause, at)
  proved require request.party(owner).routes[index].destination == :party(target)

  spec route = request.party(owner).routes[index]
  claim never panics
  claim goes_on(request, chain, result, target, at) and result.last.reason != :member
  claim result.last.cutoff.at == rule_deadline(chain.last, route, index, at).at

  deadline = rule_deadline(chain.last, request.party(owner).routes[index], index, at)
  chain.extended(request.party(target).name, reason_for(cause), at, deadline.cutoff(chain.last))
}

// A fallback takes no time, so the rule's own limit has nothing to cut off.
internal fn to_fallback(
  request: Request,
  owner: Id,
  chain: Chain,
  index: Size,
  cause: Cause,
  name: Str,
  at: Duration,
) -> Chain {
  proved require is_due(request, owner, chain, index, cause, at)
  proved require request.party(owner).routes[index].destination == :fallback(name)

  claim never panics
  claim result.last.name == name and result.last.cutoff == chain.last.cutoff
  claim result.last.at <= at and result.has_member == chain.has_member
  claim if at < chain.last.cutoff.at and has_no_member(chain.all_hops()) {
    request.situation.is_true_fallback(Fallback { name, chain: result })
  }

  chain.extended(name, reason_for(cause), at, chain.last.cutoff)
}

internal proof fn one_more_step(situation: Situation, chain: Chain, longer: Chain) {
  require situation.is_true_way(chain.all_hops()) and situation.is_step(chain.last, longer.last)
  require longer.all_hops() == chain.all_hops() + [longer.last]
  require every hop in chain.all_hops() { hop.name != longer.last.name }

  claim situation.is_true_way(longer.all_hops())
  claim chain.last.at <= longer.last.at <= longer.last.cutoff.at <= chain.last.cutoff.at
}
