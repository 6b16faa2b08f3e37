// Finds a short way around the blocks, by an A* search from corner to corner.
import ./geometry { Point, Rect }

// `points` runs from the start at position `start` to the end at position `end`.
pub data Detour { start: Int, end: Int, points: List<Point> }

// `previous` is a position in the list of steps that were taken.
type Step { node: Int, at: Point, length: F64, estimate: F64, start: Int, previous: Int? }

const bend_cost = 15.0

// Overestimating what's left gives up a little length for a much smaller search.
const haste = 1.3

// There's always a way if the obstacles don't overlap, and no start or end is inside one.
pub fn find(obstacles: [Rect], starts: [Point], ends: [Point]) -> Detour {
  search(obstacles, starts, ends, 350.0)
    else search(obstacles, starts, ends, F64.infinity())
    else panic("blocks that are apart can't wall each other in")
}

// Each step goes to an end, or to a corner of an obstacle that's within `reach`. The nodes are
// numbered with the ends first, then the starts, then the corners.
fn search(obstacles: [Rect], starts: [Point], ends: [Point], reach: F64) -> Detour? {
  var waiting = Heap<Step>(), taken = List<Step>()
  first_corner = ends.size + starts.size
  var is_reached = List.filled(first_corner + 4 * obstacles.size, false)
  for start, at in starts {
    waiting.push(
      Step {
        node: ends.size + start,
        at,
        length: 0.0,
        estimate: remaining(at, ends),
        start,
        previous: none,
      },
      is_sooner,
    )
  }

  loop {
    step = try waiting.pop(is_sooner)
    if is_reached[step.node] { continue }

    // Most steps never come up, so it's only now that this one is tested.
    if step.previous is some(previous) {
      from = taken[previous].at
      if obstacles.any(obstacle => obstacle.blocks_line(from, step.at)) { continue }
    }

    if step.node < ends.size {
      return Detour { start: step.start, end: step.node, points: path_to(step, taken) }
    }

    is_reached[step.node] = true
    for node, at in ends {
      waiting.push(step.then(taken.size, node, at, ends), is_sooner)
    }

    for number, obstacle in obstacles {
      if not obstacle.is_near(step.at, reach) { continue }
      for corner, at in obstacle.corners() {
        node = first_corner + 4 * number + corner
        if not is_reached[node] {
          waiting.push(step.then(taken.size, node, at, ends), is_sooner)
        }
      }
    }

    taken.push(step)
  }
}

fn Step.then(self, position: Int, node: Int, at: Point, ends: [Point]) -> Step {
  length = @length + (at - @at).length() + bend_cost
  Step {
    node,
    at,
    length,
    estimate: length + remaining(at, ends),
    start: @start,
    previous: position,
  }
}

fn is_sooner(one: Step, other: Step) -> Bool { one.estimate < other.estimate }

fn remaining(from: Point, ends: [Point]) -> F64 {
  nearest = ends.min_by(end => (end - from).length_squared()) else panic("a detour needs an end")
  haste * (nearest - from).length()
}

fn path_to(last: Step, taken: [Step]) -> List<Point> {
  var points: List<Point> = [last.at], previous = last.previous
  while previous is some(position) {
    points.push(taken[position].at)
    previous = taken[position].previous
  }

  points.reversed()
}
