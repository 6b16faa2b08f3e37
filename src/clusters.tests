import ./samples { Network, all_paired }

test "two tight groups with a bridge between them stay apart" {
  pairings = all_paired([[0, 1, 2, 3], [4, 5, 6], [3, 4]])
  expect propose(pairings, 8, each(30, 60, 100)) == [0, 0, 0, 0, 1, 1, 1, 2]
}

test "with a density of 0, whatever is connected is one cluster" {
  expect propose(all_paired([[0, 1], [1, 2], [2, 3], [4, 5]]), 6, 0) == [0, 0, 0, 0, 1, 1]
}

test "loose ends don't pull a triangle apart" {
  pairings = all_paired([[0, 3], [1, 4], [2, 5], [3, 4, 5]])
  expect propose(pairings, 6, each(60, 100)) == [0, 1, 2, 3, 3, 3]
}

test "an ingredient that goes with everything doesn't fuse two groups" {
  cluster_of = propose(all_paired([[0, 1, 2, 3, 4], [0, 5, 6, 7]]), 8, 60)
  expect cluster_of == [0, 0, 0, 0, 0, 1, 1, 1]
}

test "each ingredient is paired with enough of its cluster" (network: Network, density: Percent) {
  pairings = network.pairings()
  cluster_of = propose(pairings, network.size, density)
  inside = pairings.filter(pairing => cluster_of[pairing.first] == cluster_of[pairing.second])
  for ingredient, cluster in cluster_of {
    links = inside.count(pairing => pairing.first == ingredient or pairing.second == ingredient)
    expect 100 * links >= density * (cluster_of.count(other => other == cluster) - 1)
  }
}

test "with nothing chosen, the clusters are the search's own" (network: Network, density: Percent) {
  pairings = network.pairings()
  expect propose_around([], pairings, network.size, density)
    == propose(pairings, network.size, density)
}

test "a chosen group takes in nothing else, however well that fits" {
  cluster_of =
    propose_around([Set.of([1, 3, 5])], all_paired([[0, 1, 2, 3, 4, 5]]), 6, each(0, 100))
  expect cluster_of == [1, 0, 1, 0, 1, 0]
}

test "ingredients that only meet through a chosen one aren't clustered" {
  pairings = all_paired([[0, 1, 2], [2, 3], [2, 4], [2, 5]])
  cluster_of = propose_around([Set.of([0, 1, 2])], pairings, 6, 0)
  expect cluster_of[..3] == [0, 0, 0] and Set.of(cluster_of).size == 4
}
