// Decides which clusters become grids, and so which pairings are cells and which are curves.
import ./cookbook { Ingredient }
import ./pairings { Pairing, Percent }
import ./rows { arrange }

// The columns are the same as the rows, in the same order.
pub data Grid { rows: List<Ingredient>, cells: List<Pairing> }

pub data Diagram { grids: List<Grid>, curves: List<Pairing> }

// A grid of two would only be a bulky way to draw one curve.
pub const min_grid_size = 3

// How many pairings a group of ingredients has, and how many it could have.
pub data Fill { filled: Int, possible: Int }

pub fn Fill.new(filled: Int, group_size: Int) -> Fill {
  Fill { filled, possible: group_size * (group_size - 1) / 2 }
}

pub fn Fill.meets(self, density: Percent) -> Bool { 100 * @filled >= density * @possible }

// This is rounded down, so it's the highest density that the group meets.
pub fn Fill.percent(self) -> Int { 100 * @filled / @possible }

pub spec fn Diagram.times_shown(self, pairing: Pairing) -> Int {
  @grids.sum(grid => grid.cells.count(cell => cell == pairing))
    + @curves.count(curve => curve == pairing)
}

spec fn Grid.has_place_for(self, pairing: Pairing) -> Bool {
  @rows.has(pairing.first) and @rows.has(pairing.second)
}

// Each grid has a place for each of its cells, and for none of the curves.
pub spec fn Diagram.has_cells_in_place(self) -> Bool {
  cells_fit = every grid in @grids {
    every cell in grid.cells { grid.has_place_for(cell) }
  }

  curves_stay_out = every grid in @grids {
    every curve in @curves { not grid.has_place_for(curve) }
  }

  cells_fit and curves_stay_out
}

// Each pairing fills two of the cells that are off the diagonal.
pub spec fn Grid.is_filled_to(self, density: Percent) -> Bool {
  100 * 2 * @cells.size >= density * (@rows.size * @rows.size - @rows.size)
}

pub spec fn is_dense_enough(group: Set<Ingredient>, pairings: [Pairing], density: Percent) -> Bool {
  inside = pairings.count(pairing => group.has(pairing.first) and group.has(pairing.second))
  100 * 2 * inside >= density * (group.size * group.size - group.size)
}

pub spec fn is_cluster(group: Set<Ingredient>, cluster_of: [Int], cluster: Int) -> Bool {
  every each: Ingredient { group.has(each) == (cluster_of.get(each) == cluster) }
}

// One of the grids has these ingredients, and no others.
pub spec fn Diagram.has_grid_of(self, group: Set<Ingredient>) -> Bool {
  any grid in @grids {
    every each: Ingredient { grid.rows.has(each) == group.has(each) }
  }
}

// Each of the first `count` clusters is a grid, if it's large and dense enough.
pub spec fn Diagram.misses_no_cluster(
  self,
  count: Int,
  pairings: [Pairing],
  cluster_of: [Int],
  density: Percent,
) -> Bool {
  every cluster: Int, group: Set<Ingredient> {
    if 0 <= cluster < count
        and is_cluster(group, cluster_of, cluster)
        and group.size >= 3
        and is_dense_enough(group, pairings, density) {
      @has_grid_of(group)
    }
  }
}

// No ingredient has two rows, in one grid or in two.
pub spec fn Diagram.repeats_no_row(self) -> Bool {
  every at, grid in @grids {
    grid.rows.all_distinct(ingredient => ingredient) and every earlier in 0..at {
      every ingredient in grid.rows { not @grids[earlier].rows.has(ingredient) }
    }
  }
}

// `cluster_of` gives each ingredient's cluster, numbered from 0. The claims hold whatever it says.
pub fn Diagram.new(pairings: [Pairing], cluster_of: [Int], density: Percent) -> Diagram {
  // No pairing is lost, repeated or made up.
  claim every pairing: Pairing {
    result.times_shown(pairing) == pairings.count(each => each == pairing)
  }

  claim result.has_cells_in_place()
  claim every grid in result.grids { grid.is_filled_to(density) }
  claim every grid in result.grids { grid.rows.size >= 3 }
  claim result.repeats_no_row()
  claim every count: Int {
    result.misses_no_cluster(count, pairings, cluster_of, density)
  }

  var diagram = Diagram { grids: [], curves: pairings }
  last_cluster = cluster_of.max() else return diagram
  members_of = members(cluster_of, last_cluster + 1)
  for cluster in 0..last_cluster + 1 {
    invariant diagram.has_cells_in_place()
    invariant diagram.repeats_no_row()
    invariant every grid in diagram.grids {
      every ingredient in grid.rows { cluster_of.get(ingredient) is some(home) and home < cluster }
    }

    invariant diagram.misses_no_cluster(cluster, pairings, cluster_of, density)
    invariant every later: Int {
      if later >= cluster {
        diagram.curves.count(pairing => is_inside(pairing, cluster_of, later))
          == pairings.count(pairing => is_inside(pairing, cluster_of, later))
      }
    }

    var rows = members_of[cluster]
    prove every group: Set<Ingredient> {
      if is_cluster(group, cluster_of, cluster) {
        has_same_counts(group, rows, pairings, cluster_of, cluster)
      }
    } by {
      same_counts(group, rows, pairings, cluster_of, cluster)
    }

    if rows.size < min_grid_size { continue }

    cells = diagram.curves.filter(pairing => is_inside(pairing, cluster_of, cluster))
    if not Fill(cells.size, rows.size).meets(density) { continue }

    arrange(edit rows, cells)

    // Ordering the rows doesn't change which ingredients they are.
    prove every each: Ingredient { rows.has(each) == (cluster_of.get(each) == cluster) }

    diagram.curves.retain(pairing => not is_inside(pairing, cluster_of, cluster))
    diagram.grids.push(Grid { rows, cells })
  }

  diagram
}

// For each cluster, its ingredients.
fn members(cluster_of: [Int], cluster_count: Int) -> List<List<Ingredient>> {
  claim result.size == cluster_count
  claim every cluster, listed in result { are_members(listed, cluster_of, cluster) }

  var members_of = List.filled(cluster_count, List<Ingredient>())
  for ingredient, its_cluster in cluster_of {
    invariant every cluster, listed in members_of {
      are_members(listed, cluster_of[..ingredient], cluster)
    }

    members_of[its_cluster].push(ingredient)
  }

  members_of
}

spec fn are_members(listed: [Ingredient], cluster_of: [Int], cluster: Int) -> Bool {
  listed.all_distinct(ingredient => ingredient)
    and every each: Ingredient { listed.has(each) == (cluster_of.get(each) == cluster) }
}

fn is_inside(pairing: Pairing, cluster_of: [Int], cluster: Int) -> Bool {
  cluster_of.get(pairing.first) == cluster and cluster_of.get(pairing.second) == cluster
}

spec fn has_same_counts(
  group: Set<Ingredient>,
  rows: [Ingredient],
  pairings: [Pairing],
  cluster_of: [Int],
  cluster: Int,
) -> Bool {
  group.size == rows.size
    and pairings.count(pairing => group.has(pairing.first) and group.has(pairing.second))
      == pairings.count(pairing => is_inside(pairing, cluster_of, cluster))
}

proof fn same_counts(
  group: Set<Ingredient>,
  rows: [Ingredient],
  pairings: [Pairing],
  cluster_of: [Int],
  cluster: Int,
) {
  require is_cluster(group, cluster_of, cluster), are_members(rows, cluster_of, cluster)

  claim has_same_counts(group, rows, pairings, cluster_of, cluster)

  pigeonhole(rows, each => each, group.keys())
  pigeonhole(group.keys(), each => each, rows)
}
