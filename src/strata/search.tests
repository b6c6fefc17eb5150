import ./samples { beneath, same }

test "a search follows an observation one way, and a match both ways" {
  graph = Graph([beneath(1, 2), same(3, 2), beneath(3, 4), beneath(5, 4)])
  chain = [beneath(1, 2), same(2, 3), beneath(3, 4)]

  above = graph.search(:up, 1)
  expect above.has(4) and above.chain_to(4) == chain
  expect not above.has(5)

  below = graph.search(:down, 4)
  expect below.has(1) and below.chain_to(1) == chain
  expect below.has(5) and not graph.search(:down, 3).has(4)
}

test "a bed with no links reaches only itself" {
  graph = Graph([beneath(1, 2)])
  reach = graph.search(:up, 7)
  expect reach.has(7) and reach.chain_to(7).is_empty() and not reach.has(2)
}

test "a search takes the shortest chain, and ends even if the links go in a circle" {
  graph = Graph([beneath(1, 2), beneath(2, 3), beneath(3, 4), beneath(1, 3), beneath(4, 1)])
  reach = graph.search(:up, 1)
  expect reach.chain_to(4) == [beneath(1, 3), beneath(3, 4)] and reach.distance(4) == 2
}
