import forwarding { Person, Rule }

pub fn person(name: Str, rules: [Rule] = []) -> Person { Person { name, rings_for: 20s, rules } }

pub fn to(name: Str) -> Rule { Rule { to: :party(name) } }
