test "a rule with no conditions always applies" (cause: Cause, sender: Text?, reason: Reason) {
  expect Rule { to: :party("bob") }.applies(cause, sender, reason)
}

test "a rule applies only if all of its conditions hold" {
  rule = Rule { when: [:busy], from: :only(["boss"]), arrived: [:direct], to: :party("bob") }
  expect rule.applies(:busy, "boss", :direct)
  expect not rule.applies(:absent, "boss", :direct)
  expect not rule.applies(:busy, "Boss", :direct)
  expect not rule.applies(:busy, "boss", :busy)
}

test "except leaves out just the senders that it lists" {
  expect not Senders.except(["spam"]).includes("spam")
  expect Senders.except(["spam"]).includes("boss")
}

test "an anonymous sender is on no list" {
  expect not Senders.only(["", "boss"]).includes(none)
  expect Senders.except(["", "boss"]).includes(none)
}

test "a rule asks why the item arrived if it leaves out any reason, however long its list is" {
  left_out = each(Reason.all)
  others = Reason.all.filter(reason => reason != left_out)
  expect Rule { arrived: others + others, to: :party("bob") }.asks_why_it_arrived()
  expect not Rule { arrived: others + [left_out], to: :party("bob") }.asks_why_it_arrived()
}
