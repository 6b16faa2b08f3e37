// Lays the poster out several times, and keeps the tidiest result.
import ./blocks { Parts, are_boxes_of }
import ./geometry { Point, Rect }
import ./placement { Placement, place }
import ./routes { Route, join_every_link, plan }

// There's a route for each link.
pub data Layout { placement: Placement, routes: List<Route> }

// Roughly how many blocks and links may be scored in all.
const effort = 8_000_000

// Counting crossings compares every two curves, and with more than this they're a tangle anyway.
const max_links_to_compare = 500

pub spec fn Layout.is_of(self, parts: Parts) -> Bool {
  are_boxes_of(parts.blocks, @placement.boxes) and join_every_link(@routes, parts, @placement.boxes)
}

pub fn best(parts: Parts) -> Layout {
  require parts.blocks.size > 0

  claim result.is_of(parts)

  // A small poster can afford many long tries, and a huge one gets a single short one.
  affordable_sweeps = effort / (parts.blocks.size + parts.links.size)
  sweeps = min(affordable_sweeps, 100 * parts.blocks.size).clamp(200, 10_000)
  tries = min(affordable_sweeps / sweeps, parts.blocks.size)
  if tries <= 1 or parts.links.size > max_links_to_compare { return Layout(parts, sweeps, 0) }

  layouts = List.filled_by(tries, seed => Layout(parts, sweeps, seed))
  layouts.min_by(each => each.clutter()) else panic("there are several tries")
}

fn Layout.new(parts: Parts, sweeps: Int, seed: Int) -> Layout {
  claim result.is_of(parts)

  placed = place(parts, sweeps, seed)
  Layout { placement: placed, routes: plan(parts, placed) }
}

// A box around all the blocks and curves, to the nearest unit.
pub fn Layout.bounds(self) -> Rect {
  var bounds = @placement.boxes[0]
  for box in @placement.boxes { bounds = bounds.union(box) }
  for route in @routes {
    for piece in route.pieces {
      (low, high) = piece.bounds()
      around = Rect {
        left: whole(low.x),
        top: whole(low.y),
        right: whole(high.x),
        bottom: whole(high.y),
      }

      bounds = bounds.union(around)
    }
  }

  bounds
}

fn whole(coordinate: F64) -> Int { coordinate.round().to_int() else panic("a curve is finite") }

// These are in units of a curve's length.
const crossing_cost = 80.0
const page_edge_cost = 2.0

fn Layout.clutter(self) -> F64 {
  bounds = @bounds()
  @routes.sum(route => route.cost())
    + crossing_cost * F64(count_crossings(@routes))
    + page_edge_cost * F64(bounds.width() + bounds.height())
}

fn count_crossings(curves: [Route]) -> Int {
  traces = curves.map(route => rough_trace(route))
  var crossings = 0
  for at, one in traces {
    crossings += traces[..at].count(other => traces_cross(one, other))
  }

  crossings
}

// This leaves out the straight leads, which curves from the same anchor share.
fn rough_trace(route: Route) -> List<Point> {
  var points: List<Point> = [route.pieces[1].start]
  for piece in route.pieces[1..route.pieces.size - 1] {
    points.extend([piece.point_at(0.3), piece.point_at(0.7), piece.end])
  }

  points
}

fn traces_cross(one: [Point], other: [Point]) -> Bool {
  for i in 1..one.size {
    for j in 1..other.size {
      if separates(one[i - 1], one[i], other[j - 1], other[j])
          and separates(other[j - 1], other[j], one[i - 1], one[i]) {
        return true
      }
    }
  }

  false
}

// Whether the line through `from` and `to` passes between the other two points.
fn separates(from: Point, to: Point, one: Point, other: Point) -> Bool {
  (to - from).cross(one - from) * (to - from).cross(other - from) < 0.0
}
