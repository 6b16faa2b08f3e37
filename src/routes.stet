// Chooses the side that each curve leaves from and arrives at, and its course between the blocks.
import ./blocks { Anchor, Link, Parts, Seat }
import ./detours
import ./geometry { Bezier, Point, Rect }
import ./placement { Placement, gap }

// Each piece starts where the one before it ends.
pub data Route { from: Point, to: Point, pieces: List<Bezier> }

// A curve leaves its block in a straight line of this length, and then stays clear of every block.
const lead = 7
const clearance = 6

// Detours take turns at these distances from the blocks, so that they don't merge at a corner.
const lanes = [gap / 2, gap / 2 - 10, gap / 2 - 5]

// Turning through one radian is as bad as this much more length.
const turn_cost = 30.0

spec fn Route.is_unbroken(self) -> Bool {
  @pieces.size > 0
    and identical(@pieces[0].start, @from)
    and identical(@pieces[@pieces.size - 1].end, @to)
    and every at in 1..@pieces.size { identical(@pieces[at].start, @pieces[at - 1].end) }
}

spec fn Route.runs_between(self, start: Anchor, end: Anchor) -> Bool {
  @is_unbroken() and identical(@from, start.at) and identical(@to, end.at)
}

spec fn Route.runs_between_any(self, starts: [Anchor], ends: [Anchor]) -> Bool {
  any start in starts {
    any end in ends { @runs_between(start, end) }
  }
}

spec fn meets(at: Point, seat: Seat, parts: Parts, boxes: [Rect]) -> Bool {
  0 <= seat.block < min(parts.blocks.size, boxes.size)
    and parts.blocks[seat.block].is_met_at(boxes[seat.block], seat.row, at)
}

// The route runs without a break from the row or column of one seat to that of the other.
spec fn Route.joins(self, link: Link, parts: Parts, boxes: [Rect]) -> Bool {
  @is_unbroken() and meets(@from, link.from, parts, boxes) and meets(@to, link.to, parts, boxes)
}

pub spec fn join_every_link(routes: [Route], parts: Parts, boxes: [Rect]) -> Bool {
  routes.size == parts.links.size
    and every at, route in routes { route.joins(parts.links[at], parts, boxes) }
}

pub fn plan(parts: Parts, placement: Placement) -> List<Route> {
  claim join_every_link(result, parts, placement.boxes)

  boxes = placement.boxes
  keep_out = boxes.map(box => box.grown(clearance))
  lane_edges = lanes.map(lane => boxes.map(box => box.grown(lane)))

  var routes = List<Route>(), detour_count = 0
  for number, link in parts.links {
    invariant routes.size == number
    invariant every at, route in routes { route.joins(parts.links[at], parts, boxes) }

    starts = anchors(parts, boxes, link.from)
    ends = anchors(parts, boxes, link.to)
    if clear_sweep(starts, ends, keep_out) is some(route) {
      routes.push(route)
    } else {
      lane = detour_count % lanes.size
      detour = detours.find(
        lane_edges[lane],
        starts.map(start => start.ahead(lanes[lane])),
        ends.map(end => end.ahead(lanes[lane])),
      )
      routes.push(rounded(starts[detour.start], detour.points, ends[detour.end], keep_out))
      detour_count += 1
    }
  }

  routes
}

fn anchors(parts: Parts, boxes: [Rect], seat: Seat) -> [Anchor; 4] {
  parts.blocks[seat.block].anchors(boxes[seat.block], seat.row)
}

fn Route.new(start: Anchor, middle: [Bezier], end: Anchor) -> Route {
  var pieces: List<Bezier> = [Bezier.line(start.at, start.ahead(lead))]
  pieces.extend(middle)
  pieces.push(Bezier.line(end.ahead(lead), end.at))
  Route { from: start.at, to: end.at, pieces }
}

// The best single curve between any two of these anchors that has nothing in its way.
fn clear_sweep(starts: [Anchor], ends: [Anchor], keep_out: [Rect]) -> Route? {
  claim if result is some(route) { route.runs_between_any(starts, ends) }

  var sweeps = List<(F64, Route)>()
  for start in starts {
    invariant every each in sweeps { each.1.runs_between_any(starts, ends) }

    for end in ends {
      route = sweep(start, end)
      sweeps.push((route.cost(), route))
    }
  }

  sweeps.sort_by(((cost, _)) => cost)

  // One that's much worse than the best is only clear because it swings far out.
  acceptable = 1.4 * sweeps[0].0
  (_, best) = try sweeps.first_where(
    ((cost, route)) => cost <= acceptable and is_clear(route.pieces[1], keep_out)
  )
  best
}

// A single curve from one anchor to the other, whatever is in its way.
fn sweep(start: Anchor, end: Anchor) -> Route {
  claim result.runs_between(start, end)

  from = Knot { at: start.ahead(lead), heading: start.outward }
  to = Knot { at: end.ahead(lead), heading: end.outward.scale(-1.0) }
  Route(start, [join(from, to, 0.42, 0.42)], end)
}

// Its length, plus an amount for its turns.
pub fn Route.cost(self) -> F64 {
  var cost = 0.0, at = @pieces[0].end, heading = at - @from
  for piece in @pieces[1..] {
    for sample in 1..=8 {
      next = piece.point_at(F64(sample) / 8.0)
      step = next - at
      cost += step.length() + turn_cost * heading.cross(step).atan2(heading.dot(step)).abs()
      at = next
      heading = step
    }
  }

  cost
}

fn is_clear(curve: Bezier, keep_out: [Rect]) -> Bool {
  not keep_out.any(box => box.blocks_curve(curve))
}

// A point that a curve passes through, and its direction there.
type Knot { at: Point, heading: Point }

// Each slack is the length of a handle, as a part of the distance. With none, this is straight.
fn join(from: Knot, to: Knot, from_slack: F64, to_slack: F64) -> Bezier {
  distance = (to.at - from.at).length()
  Bezier {
    start: from.at,
    start_handle: from.at + from.heading.scale(from_slack * distance),
    end_handle: to.at - to.heading.scale(to_slack * distance),
    end: to.at,
  }
}

// Draws a smooth curve along a detour, whose straight steps are known to be clear.
fn rounded(start: Anchor, detour: [Point], end: Anchor, keep_out: [Rect]) -> Route {
  claim result.runs_between(start, end)

  var points: List<Point> = [start.ahead(lead)]
  points.extend(detour)
  points.push(end.ahead(lead))
  points.dedup()

  // The short step between a lead and its lane makes a kink, so it's left out where it can be.
  skip_if_clear(edit points, 1, keep_out)
  if points.size > 2 { skip_if_clear(edit points, points.size - 2, keep_out) }

  var knots: List<Knot> = [Knot { at: start.ahead(lead), heading: start.outward }]
  for at in 1..points.size - 1 {
    arriving = (points[at] - points[at - 1]).normalize_or_zero()
    leaving = (points[at + 1] - points[at]).normalize_or_zero()
    knots.push(Knot { at: points[at], heading: (arriving + leaving).normalize_or_zero() })
  }

  knots.push(Knot { at: end.ahead(lead), heading: end.outward.scale(-1.0) })
  Route(
    start,
    List.filled_by(knots.size - 1, at => roundest_join(knots[at], knots[at + 1], keep_out)),
    end,
  )
}

fn skip_if_clear(edit points: List<Point>, at: Int, keep_out: [Rect]) {
  if not keep_out.any(box => box.blocks_line(points[at - 1], points[at + 1])) {
    _ = points.remove(at)
  }
}

const slacks = [
  (0.36, 0.36),
  (0.36, 0.15),
  (0.15, 0.36),
  (0.15, 0.15),
  (0.3, 0.05),
  (0.05, 0.3),
  (0.05, 0.05),
]

fn roundest_join(from: Knot, to: Knot, keep_out: [Rect]) -> Bezier {
  claim identical(result.start, from.at) and identical(result.end, to.at)

  for (from_slack, to_slack) in slacks {
    curve = join(from, to, from_slack, to_slack)
    if is_clear(curve, keep_out) { return curve }
  }

  Bezier.line(from.at, to.at)
}
