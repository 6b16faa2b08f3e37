// Searches for tightly linked clusters. It only proposes them, and the diagram decides which ones
// become grids.
//
// Each step raises the number of pairings inside clusters beyond what the density asks for, or
// leaves that surplus alone and takes more pairings in. So the search ends, and by then each
// ingredient is paired with the density's share of the rest of its cluster.
import ./choices { share_no_ingredient }
import ./cookbook { Ingredient }
import ./diagram { is_cluster }
import ./pairings { Pairing, Percent }

type Search {
  density: Percent,
  partners: List<List<Int>>,  // of each ingredient
  cluster_of: List<Int>,      // for each ingredient
  members: List<List<Int>>,   // of each cluster
}

// Returns a cluster number for each ingredient. They count up from 0 with no gaps.
fn propose(pairings: [Pairing], ingredient_count: Size, density: Percent) -> List<Int> {
  claim every cluster in result { cluster >= 0 }

  var partners = List.filled(ingredient_count, List<Int>())
  for pairing in pairings {
    partners[pairing.first].push(pairing.second)
    partners[pairing.second].push(pairing.first)
  }

  for edit list in partners { list.sort() }

  var ranked = pairings.map(each => (likeness(partners[each.first], partners[each.second]), each))
  ranked.sort_by(((alike, pairing)) => (-alike, -pairing.recipes))
  closest_first = ranked.map(((_, pairing)) => pairing)

  var search = Search {
    density,
    partners,
    cluster_of: List.filled_by(ingredient_count, each => Int(each)),
    members: List.filled_by(ingredient_count, each => List.filled(1, Int(each))),
  }

  loop {
    has_merged = search.merge_clusters(closest_first)
    has_moved = search.move_ingredients()
    if not has_merged and not has_moved { return renumber(search.cluster_of) }
  }
}

// The chosen groups are the first clusters, in order. The search only sees the other ingredients'
// pairings with each other. The numbers may have gaps.
pub fn propose_around(
  chosen: [Set<Ingredient>],
  pairings: [Pairing],
  ingredient_count: Size,
  density: Percent,
) -> List<Int> {
  proved require share_no_ingredient(chosen)
  proved require every group in chosen {
    every ingredient in group { ingredient < ingredient_count }
  }

  claim every number, group in chosen { is_cluster(group, result, number) }

  var group_of = Map<Ingredient, Int>()
  for number, group in chosen {
    for ingredient in group {
      invariant every each, at in group_of { 0 <= at <= number and chosen[at].has(each) }
      invariant every at in 0..number {
        every each in chosen[at] { group_of.get(each) == at }
      }

      invariant every each in group { _rest.has(each) or group_of.get(each) == number }

      group_of[ingredient] = number
    }
  }

  rest = pairings.filter(each => not group_of.has(each.first) and not group_of.has(each.second))
  proposed = propose(rest, ingredient_count, density)
  List.filled_by(ingredient_count, each => group_of.get(each) else (chosen.size + proposed[each]))
}

// How much two paired ingredients keep the same company, up to 1. The lists are sorted.
fn likeness(first: [Int], second: [Int]) -> F64 {
  var common = 0, at = 0
  for partner in first {
    while at < second.size and second[at] < partner { at += 1 }
    if second.get(at) == partner { common += 1 }
  }

  F64(common) / F64(first.size + second.size - common)
}

// Positive if `links` out of `possible` is more than the density asks for.
fn Search.surplus(self, links: Int, possible: Int) -> Int { 100 * links - @density * possible }

// Joins clusters that are densely paired with each other. Returns whether any were.
fn Search.merge_clusters(edit self, pairings: [Pairing]) -> Bool {
  var has_merged = false, refused = Set<(Int, Int)>()
  for pairing in pairings {
    one = @cluster_of[pairing.first]
    other = @cluster_of[pairing.second]
    (small, large) = if @members[one].size < @members[other].size {
      (one, other)
    } else {
      (other, one)
    }

    if small == large or refused.has((small, large)) { continue }

    links =
      @members[small].sum(member => @partners[member].count(each => @cluster_of[each] == large))
    if @surplus(links, @members[small].size * @members[large].size) < 0 {
      _ = refused.add((small, large))
      continue
    }

    for member in copy @members[small] { @move(member, large) }
    has_merged = true
  }

  has_merged
}

// Moves each ingredient to the cluster that suits it best, or out on its own. Returns whether any
// moved.
fn Search.move_ingredients(edit self) -> Bool {
  var has_moved = false
  for ingredient in 0..@cluster_of.size {
    home = @cluster_of[ingredient]
    var links_to = Map.of_pairs([(home, 0)])
    for partner in @partners[ingredient] { links_to.increment(@cluster_of[partner]) }

    var best = home, best_fit = (@surplus(links_to[home], @members[home].size - 1), links_to[home])
    for cluster, links in links_to {
      fit = (@surplus(links, @members[cluster].size), links)
      if cluster != home and fit > best_fit {
        best = cluster
        best_fit = fit
      }
    }

    if best_fit.0 < 0 {
      best = @members.size
      @members.push([])
    }

    if best != home {
      @move(ingredient, best)
      has_moved = true
    }
  }

  has_moved
}

fn Search.move(edit self, ingredient: Int, cluster: Int) {
  @members[@cluster_of[ingredient]].retain(member => member != ingredient)
  @members[cluster].push(ingredient)
  @cluster_of[ingredient] = cluster
}

fn renumber(cluster_of: [Int]) -> List<Int> {
  claim every cluster in result { cluster >= 0 }

  var numbers = Map<Int, Int>()
  for cluster in cluster_of {
    invariant every _, number in numbers { number >= 0 }

    if not numbers.has(cluster) { numbers[cluster] = numbers.size }
  }

  cluster_of.map(cluster => numbers[cluster])
}
