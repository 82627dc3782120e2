// When the time for a step runs out, and which limit decides that.

import ./chain { Cutoff, Hop, RuleId }
import ./directory { Route, Team }

// A limit of the party that takes the step, or else the first of those above it.
type SetBy = above | group | member | rule(Size)

// This is a Cutoff that has no names in it, and so is cheap to work out for each link in a list.
internal type Deadline { internal readonly at: Duration, set_by: SetBy }

// A tie goes to the outer limit, as in a chain.
fn Deadline.narrowed(self, at: Duration, set_by: SetBy) -> Deadline {
  if at < @at { Deadline { at, set_by } } else { self }
}

fn from_above(hop: Hop) -> Deadline { Deadline { at: hop.cutoff.at, set_by: :above } }

// Returns when a group that got the item at this hop has to be done with its members and its hold.
internal fn group_deadline(hop: Hop, team: Team) -> Deadline {
  from_above(hop).narrowed(hop.at + team.limit, :group)
}

// Returns when a member whom that group tries at this time has to stop.
internal fn member_deadline(hop: Hop, team: Team, at: Duration) -> Deadline {
  group_deadline(hop, team).narrowed(at + team.member_limit, :member)
}

// Returns when the target of a rule that's followed at this time has to stop.
internal fn rule_deadline(hop: Hop, route: Route, index: Size, at: Duration) -> Deadline {
  from_above(hop).narrowed(at + route.rule.limit, :rule(index))
}

// Names the limit. The hop is the one that the deadline was worked out for.
internal fn Deadline.cutoff(self, hop: Hop) -> Cutoff {
  match @set_by {
    :above => hop.cutoff
    :group => Cutoff { at: @at, limit: :group(hop.name) }
    :member => Cutoff { at: @at, limit: :member(hop.name) }
    :rule(index) => Cutoff { at: @at, limit: :rule(RuleId { owner: hop.name, index }) }
  }
}
