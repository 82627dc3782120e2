// What users supply: people, groups, their forwarding rules, and the item that arrives.

pub type Span = Duration where it > 0s

// The longest Duration, which is about 36,000 years. A sum of times stops there.
pub const forever: Span = Duration.from_seconds(Int.max_value())

// Why a party didn't take the item.
pub type Cause = absent | busy | unanswered

// Why the item arrived at a party: it was addressed to them, they're a member of a group that had
// it, or a rule forwarded it for one of the three causes.
pub type Reason = direct | member | absent | busy | unanswered

internal table reason_for(cause: Cause) -> Reason {
  :absent     => :absent
  :busy       => :busy
  :unanswered => :unanswered
}

// Senders are compared exactly as they're spelled. An anonymous sender is on no list.
pub type Senders = anyone | only(List<Text>) | except(List<Text>)

// A party is a person or a group. A fallback is somewhere that always takes the item, such as a
// voicemail box, and its name is just handed back in the plan.
pub type Target = party(Text) | fallback(Text)

// A rule applies if all three of its conditions hold. One that's left out always does.
pub data Rule {
  when: List<Cause> = Cause.all,
  from: Senders = :anyone,
  arrived: List<Reason> = Reason.all,
  to: Target,
  limit: Span = forever,  // This covers the target, and all that it forwards to.
}

pub data Person {
  name: Text,
  rings_for: Span,
  shortest_ring: Span? = none,  // They're skipped where the limits leave less time than this.
  rules: List<Rule> = [],
}

pub type Order = together | in_turn

// A member can be a person or another group. The group's rules apply once its members are done,
// and any hold is over.
pub data Group {
  name: Text,
  order: Order,
  members: List<Text>,
  limit: Span = forever,         // This covers all of the members, and not the group's own rules.
  member_limit: Span = forever,  // This covers one member, and all that they forward to.
  hold_time: Span? = none,       // How long it then waits for its own people who have had no offer.
  rules: List<Rule> = [],
}

pub data Item {
  to: Text,
  from: Text?,               // This is none for an anonymous sender.
  reason: Reason = :direct,  // Set this if another system has forwarded the item already.
  limit: Span = forever,     // This covers the whole plan.
  fallback: Text? = none,    // This takes the item if nothing else does.
}

pub fn Rule.applies(self, cause: Cause, sender: Text?, reason: Reason) -> Bool {
  @when.has(cause) and @arrived.has(reason) and @from.includes(sender)
}

internal fn Rule.asks_why_it_arrived(self) -> Bool {
  Reason.all.any(reason => not @arrived.has(reason))
}

fn Senders.includes(self, sender: Text?) -> Bool {
  match self {
    :anyone => true
    :only(names) => sender is some(name) and names.has(name)
    :except(names) => not (sender is some(name) and names.has(name))
  }
}
