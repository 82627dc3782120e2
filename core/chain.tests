fn ann_to_cat() -> Chain {
  Chain.start("ann", :direct).extended("bob", :busy, 0s).extended("cat", :unanswered, 20s)
}

test "a chain lists its hops from the first to the last" {
  expect ann_to_cat().hops().map(hop => (hop.name, hop.at))
    == [("ann", 0s), ("bob", 0s), ("cat", 20s)]
  expect "{ann_to_cat()}" == "ann -busy-> bob -unanswered-> cat"
}

test "a chain passes through each of its parties, and no other" {
  expect ann_to_cat().passes_through(each("ann", "bob", "cat"))
  expect not ann_to_cat().passes_through("dan")
}
