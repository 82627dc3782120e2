test "a rule with no conditions always applies" (cause: Cause, sender: Text?, reason: Reason) {
  expect Rule { to: :party("bob") }.applies(cause, sender, reason)
}

test "a rule applies only if all of its conditions hold" {
  rule = Rule { when: [:busy], from: :only(["boss"]), arrived: [:direct], to: :party("bob") }
  expect rule.applies(:busy, "boss", :direct)
  expect not rule.applies(:absent, "boss", :direct)
  expect not rule.applies(:busy, "Boss", :direct)
  expect not rule.applies(:busy, "boss", :busy)
}

test "except leaves out just the senders that it lists" {
  expect not Senders.except(["spam"]).includes("spam")
  expect Senders.except(["spam"]).includes("boss")
}

test "an anonymous sender is on no list" {
  expect not Senders.only(["", "boss"]).includes(none)
  expect Senders.except(["", "boss"]).includes(none)
}
