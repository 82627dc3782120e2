import forwarding { Cause, Change, Delay, Directory, Group, Item, Person, Plan, Rule, Status }

pub fn person(name: Str, rules: [Rule] = []) -> Person { Person { name, rings_for: 20s, rules } }

pub fn people(names: [Str]) -> List<Person> { names.map(name => person(name)) }

pub fn together(name: Str, members: [Text], rules: [Rule] = []) -> Group {
  Group { name, order: :together, members, rules }
}

pub fn in_turn(name: Str, members: [Text], rules: [Rule] = []) -> Group {
  Group { name, order: :in_turn, members, rules }
}

pub fn to(name: Str) -> Rule { Rule { to: :party(name) } }

pub fn fallback(name: Str) -> Rule { Rule { to: :fallback(name) } }

pub fn call(
  directory: Directory,
  name: Str,
  statuses: [(Text, Status)] = [],
  changes: [Change] = [],
) -> Plan {
  forwarding.plan(directory, Item { to: name, from: "caller" }, Map.of_pairs(statuses), changes)
}

pub fn change(name: Str, at: Delay, status: Status) -> Change {
  Change { person: name, at, status }
}

// Flags are found differently once there's any change. So a test that calls this runs once with no
// changes, and once with one for this person that comes too late to matter.
pub fn no_real_change(name: Str) -> List<Change> {
  if each(true, false) { [] } else { [change(name, 1h, :busy)] }
}

pub fn on(cause: Cause, take rule: Rule) -> Rule { Rule { ..rule, when: [cause] } }

// This rule applies only if the item came to its owner because someone didn't answer.
pub fn unanswered_to(name: Str) -> Rule { Rule { arrived: [:unanswered], to: :party(name) } }

// The fallback says what the group's cause was.
pub fn voicemails() -> List<Rule> {
  [
    on(:busy, fallback("busy_vm")),
    on(:absent, fallback("closed_vm")),
    on(:unanswered, fallback("vm")),
  ]
}

pub fn offers(plan: Plan) -> Text {
  plan.offers.map(offer => "{offer.person} {offer.starts}-{offer.ends}").join(", ")
}

pub fn skips(plan: Plan) -> Text {
  plan.skips.map(skip => "{skip.name} {skip.at} {skip.why.name}").join(", ")
}

pub fn outcomes(plan: Plan) -> Text { plan.offers.map(offer => offer.outcome.name).join(", ") }

pub fn ending(plan: Plan) -> Text {
  name: Text = match plan.ending {
    :accepted(person) => person
    :fallback(found) => found.name
    :failed(why) => why.name
  }

  "{name} at {plan.ends}"
}

pub fn flags(plan: Plan) -> Text {
  plan.unreachable.map(flag => "{flag.person}: {flag.cutoff}").join(", ")
}

pub fn holds(plan: Plan) -> Text {
  plan.holds.map(hold => "{hold.group} {hold.starts}-{hold.ends}").join(", ")
}
