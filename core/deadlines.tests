import ./rules { Rule, Span }

fn desk_at_10s() -> Hop {
  Hop { name: "desk", reason: :direct, at: 10s, cutoff: Cutoff { at: 60s, limit: :item } }
}

fn member_cutoff(limit: Span, member_limit: Span) -> Text {
  team = Team { order: :in_turn, limit, member_limit, hold_time: none, members: [] }
  "{member_deadline(desk_at_10s(), team, 20s).cutoff(desk_at_10s())}"
}

test "a member's deadline is the first limit to run out, and the outer one in a tie" {
  expect member_cutoff(30s, 19s) == "the member limit of desk at 39s"
  expect member_cutoff(30s, 20s) == "the limit of desk at 40s"
  expect member_cutoff(50s, 40s) == "the item's limit at 60s"
}

test "a rule's limit counts from when it's followed" {
  limit: Span = each(39s, 40s)
  rule = Rule { to: :fallback("box"), limit }
  route = Route {
    rule,
    destination: :fallback("box"),
    link: 0,
    link_beneath_member: 1,
    final_link: 2,
  }

  expect "{rule_deadline(desk_at_10s(), route, 2, 20s).cutoff(desk_at_10s())}"
    == if limit == 39s { "the limit of desk's rule 3 at 59s" } else { "the item's limit at 60s" }
}
