fn ann_to_cat() -> Chain {
  Chain.start(Item { to: "ann", from: none, limit: 60s })
    .extended("bob", :busy, 0s, Cutoff { at: 30s, limit: :group("outer") })
    .extended("cat", :unanswered, 20s, Cutoff { at: 50s, limit: :group("inner") })
}

test "a chain lists its hops from the first to the last" {
  expect ann_to_cat().hops().map(hop => (hop.name, hop.at))
    == [("ann", 0s), ("bob", 0s), ("cat", 20s)]
  expect "{ann_to_cat()}" == "ann -busy-> bob -unanswered-> cat"
}

test "a chain passes through each of its parties, and no other" {
  expect ann_to_cat().passes_through(each("ann", "bob", "cat"))
  expect not ann_to_cat().passes_through("dan")
}

test "a hop is under the limit that runs out first" {
  expect ann_to_cat().hops().map(hop => hop.cutoff.at) == [60s, 30s, 30s]
  expect ann_to_cat().last.cutoff.limit == :group("outer")
}
