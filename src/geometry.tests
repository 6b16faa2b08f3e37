const square = Rect { left: 0, top: 0, right: 100, bottom: 100 }

test "a line is blocked only if it enters the box" {
  expect square.blocks_line(point(-10, 50), point(110, 60))
  expect square.blocks_line(point(-10, 11), point(11, -10))
  expect not square.blocks_line(point(-10, 10), point(10, -10))
  expect not square.blocks_line(point(0, 0), point(100, 0))
  expect not square.blocks_line(point(-20, 50), point(-1, 50))
}

// This hangs from y = -30, and dips three quarters of the way to its handles.
fn sagging(handle_y: Int) -> Bezier {
  Bezier {
    start: point(0, -30),
    start_handle: point(0, handle_y),
    end_handle: point(100, handle_y),
    end: point(100, -30),
  }
}

test "a curve is judged by where it runs, and not by its handles" {
  expect not square.blocks_curve(sagging(8))
  expect square.blocks_curve(sagging(12))
}
