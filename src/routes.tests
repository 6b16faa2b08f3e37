import ./geometry { point }
import ./samples { Network }

fn is_inside(at: Point, box: Rect) -> Bool {
  F64(box.left) + 0.01 < at.x < F64(box.right) - 0.01
    and F64(box.top) + 0.01 < at.y < F64(box.bottom) - 0.01
}

test "a curve joins its two ingredients without a break, and enters no block" (network: Network) {
  parts = network.parts(100)
  placed = placement.place(parts, each(0, 100), network.seed)
  routes = plan(parts, placed)
  expect routes.size == parts.links.size
  for number, route in routes {
    expect anchors(parts, placed.boxes, parts.links[number].from).any(each => each.at == route.from)
    expect anchors(parts, placed.boxes, parts.links[number].to).any(each => each.at == route.to)

    var pen = route.from
    for piece in route.pieces {
      expect piece.start == pen
      pen = piece.end
      for sample in 0..=50 {
        at = piece.point_at(F64(sample) / 50.0)
        expect not placed.boxes.any(box => is_inside(at, box))
      }
    }

    expect pen == route.to
  }
}

test "sides that face each other cost less than one that faces away" {
  start = Anchor { at: point(0, 0), outward: point(1, 0) }
  facing = Anchor { at: point(100, 30), outward: point(-1, 0) }
  turned = Anchor { ..facing, outward: each(point(1, 0), point(0, 1)) }
  expect sweep(start, facing).cost() < sweep(start, turned).cost()
}
