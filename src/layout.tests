import ./geometry { Bezier, point }
import ./samples { Network }

fn across(left_y: Int, right_y: Int) -> Route {
  (from, to) = (point(0, left_y), point(100, right_y))
  Route { from, to, pieces: [Bezier.line(from, from), Bezier.line(from, to), Bezier.line(to, to)] }
}

test "curves that only share an end don't cross" {
  expect count_crossings([across(0, 0), across(0, 40), across(40, 40)]) == 0
  expect count_crossings([across(0, 0), across(0, 40), across(40, 0)]) == 1
}

test "several tries beat the first" {
  parts = Network { size: 14, chance: 40, seed: 1 }.parts(100)
  expect best(parts).clutter() < Layout(parts, 100 * parts.blocks.size, 0).clutter()
}
