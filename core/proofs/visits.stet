// The terms in which visits form a tree.

part of visits

spec fn is_beneath_origin(nodes: Map<Id, Node>, visit: Visit) -> Bool {
  if visit.origin is some(origin) {
    nodes.get(origin.party) is some(above) and above.visit.chain.length() < visit.chain.length()
  }
}

spec fn started_by(nodes: Map<Id, Node>, party: Id) -> Int {
  nodes.entry_list()
    .count(entry => entry.value.visit.origin is some(origin) and origin.party == party)
}

spec fn waiting_for(nodes: Map<Id, Node>, party: Id) -> Int {
  if nodes.get(party) is some(node) { node.waiting_for } else { 0 }
}

spec fn find_greatest(numbers: [Int]) -> Int {
  claim if numbers.size > 0 {
    0 <= result < numbers.size and every number in numbers { number <= numbers[result] }
  }

  if numbers.size <= 1 { return 0 }
  last = numbers.size - 1
  best = find_greatest(numbers[..last])
  if numbers[best] < numbers[last] { last } else { best }
}
