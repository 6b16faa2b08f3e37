// Points, boxes and Bézier curves. As in SVG, y grows downward.
import vectors { Vec2, vec2 }

pub type Point = Vec2<F64>

pub fn point(x: Int, y: Int) -> Point { vec2(F64(x), F64(y)) }

pub data Rect { left: Int, top: Int, right: Int, bottom: Int }

pub fn Rect.width(self) -> Int { @right - @left }
pub fn Rect.height(self) -> Int { @bottom - @top }
pub fn Rect.center(self) -> Point { point(@left + @right, @top + @bottom).scale(0.5) }

pub fn Rect.corners(self) -> [Point; 4] {
  [point(@left, @top), point(@right, @top), point(@right, @bottom), point(@left, @bottom)]
}

pub fn Rect.moved_to(self, left: Int, top: Int) -> Rect {
  Rect { left, top, right: left + @width(), bottom: top + @height() }
}

pub fn Rect.grown(self, margin: Int) -> Rect {
  Rect {
    left: @left - margin,
    top: @top - margin,
    right: @right + margin,
    bottom: @bottom + margin,
  }
}

pub fn Rect.union(self, other: Rect) -> Rect {
  Rect {
    left: min(@left, other.left),
    top: min(@top, other.top),
    right: max(@right, other.right),
    bottom: max(@bottom, other.bottom),
  }
}

// Whether the straight line between two points enters the box. Touching its edge doesn't count.
pub fn Rect.blocks_line(self, from: Point, to: Point) -> Bool {
  if not @overlaps(from.min(to), from.max(to)) { return false }

  along = to - from
  corners = @corners()
  corners.any(corner => along.cross(corner - from) > 0.0)
    and corners.any(corner => along.cross(corner - from) < 0.0)
}

// A curve that misses the box by less than a unit may count as blocked.
pub fn Rect.blocks_curve(self, curve: Bezier) -> Bool {
  (low, high) = curve.bounds()
  if not @overlaps(low, high) { return false }
  if (high - low).length() < 1.0 { return true }

  (first, second) = curve.halves()
  @blocks_curve(first) or @blocks_curve(second)
}

// Whether the point is within this distance of the box, both across and down.
pub fn Rect.is_near(self, at: Point, distance: F64) -> Bool {
  @overlaps(at - vec2(distance, distance), at + vec2(distance, distance))
}

fn Rect.overlaps(self, low: Point, high: Point) -> Bool {
  low.x < F64(@right) and F64(@left) < high.x and low.y < F64(@bottom) and F64(@top) < high.y
}

pub data Bezier { start: Point, start_handle: Point, end_handle: Point, end: Point }

pub fn Bezier.line(start: Point, end: Point) -> Bezier {
  Bezier { start, start_handle: start, end_handle: end, end }
}

// `along` runs from 0 at the start to 1 at the end.
pub fn Bezier.point_at(self, along: F64) -> Point {
  between = @start_handle.mix(@end_handle, along)
  before = @start.mix(@start_handle, along).mix(between, along)
  after = between.mix(@end_handle.mix(@end, along), along)
  before.mix(after, along)
}

// The top left and bottom right of a box that the whole curve lies in.
pub fn Bezier.bounds(self) -> (Point, Point) {
  low = @start.min(@start_handle).min(@end_handle).min(@end)
  high = @start.max(@start_handle).max(@end_handle).max(@end)
  (low, high)
}

fn Bezier.halves(self) -> (Bezier, Bezier) {
  start_handle = @start.mix(@start_handle, 0.5)
  end_handle = @end_handle.mix(@end, 0.5)
  between = @start_handle.mix(@end_handle, 0.5)
  before = start_handle.mix(between, 0.5)
  after = between.mix(end_handle, 0.5)
  middle = before.mix(after, 0.5)
  (
    Bezier { start: @start, start_handle, end_handle: before, end: middle },
    Bezier { start: middle, start_handle: after, end_handle, end: @end },
  )
}
