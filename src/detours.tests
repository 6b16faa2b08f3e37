import ./geometry { point }

test "it goes around the near end of a wall" {
  wall = Rect { left: 40, top: -20, right: 60, bottom: 200 }
  expect find([wall], [point(0, 0)], [point(100, 0)]).points
    == [point(0, 0), point(40, -20), point(60, -20), point(100, 0)]
}

test "it picks the start and the end that are easiest to join" {
  wall = Rect { left: 40, top: -300, right: 60, bottom: 200 }
  detour = find([wall], [point(0, 0), point(-50, 250)], [point(150, 250), point(100, 0)])
  expect detour == Detour { start: 1, end: 0, points: [point(-50, 250), point(150, 250)] }
}

test "a wall that's far from both ends is passed too" {
  wall = Rect { left: 2000, top: -20, right: 2010, bottom: 200 }
  expect find([wall], [point(0, 0)], [point(4000, 0)]).points.size == 4
}
