const screen = View { corner: Point(0.0, 0.0), far_corner: Point(300.0, 300.0), pixel: 1.0 }

fn area(left: Int, top: Int) -> Area {
  Area { left: F64(left), top: F64(top), right: F64(left + 60), bottom: F64(top + 30) }
}

test "words stay where they're wanted if there's room, and otherwise take the nearest place" {
  taken = [area(100, 100)]
  expect shortest_move(area(160, 100), :up, taken, screen) == Point(0.0, 0.0)
  expect shortest_move(area(150, 100), :up, taken, screen) == Point(11.0, 0.0)
  expect shortest_move(area(110, 100), :up, taken, screen) == Point(0.0, -31.0)
  expect shortest_move(area(110, 100), :down, taken, screen) == Point(0.0, 31.0)
}

test "words go further aside sooner than off the screen" {
  expect shortest_move(area(110, 10), :up, [area(100, 10)], screen) == Point(51.0, 0.0)
}

type Crowd = List<(u8, u8, Direction)> where it.size <= 20

test "no two overlap, however they crowd in" (crowd: Crowd) {
  var taken = List<Area>()
  for (left, top, direction) in crowd {
    found = area(left, top).moved(shortest_move(area(left, top), direction, taken, screen))
    for other in taken {
      expect (found.left - other.left).abs() >= 60.0 or (found.top - other.top).abs() >= 30.0
    }

    taken.push(found)
  }
}
