test "ahead is up the page, and his right is the reader's right" {
  expect spot_at(Point { x: 0.0, y: -100.0 }) == Spot { bearing: 0, distance: 100 }
  expect spot_at(Point { x: 100.0, y: 0.0 }) == Spot { bearing: 90, distance: 100 }
  expect spot_at(Point { x: -60.0, y: 60.0 }) == Spot { bearing: 225, distance: 85 }
}

test "nobody can stand in a wall, or on the magician" {
  expect spot_at(Point { x: 900.0, y: 0.0 }) == Spot { bearing: 90, distance: 285 }
  expect spot_at(Point { x: 0.0, y: 900.0 }) == Spot { bearing: 180, distance: 98 }
  expect spot_at(Point { x: 0.0, y: 0.0 }).distance == 50
}

test "a guest is drawn indoors, at the very bearing that's judged" {
  for bearing in 0..360 {
    for distance in [0.0, 90.0, 1000.0] {
      spot = indoors(bearing, distance)
      point = point_of(spot)
      expect spot_at(point) == spot and spot.bearing == bearing
      expect point.x.abs() < walls.aside and -walls.ahead < point.y < walls.behind
    }
  }
}

test "a full room of newcomers stand in front of him, and not on each other" {
  facing = each(-60, -35, 0, 1, 60)
  var taken: List<Spot> = [free_spot([], facing)]
  expect taken[0].bearing == facing.floor_mod(360)
  for _ in 1..20 {
    spot = free_spot(taken, facing)
    bearing = (spot.bearing - facing).floor_mod(360)
    expect (bearing <= 60 or bearing >= 300) and elbow_room(spot, taken) >= 36
    taken.push(spot)
  }
}

// A smaller room would make evenings unreadable that people have already saved.
test "wherever the first release let a guest stand is still indoors" {
  first_room = Bounds { ahead: 212.0, aside: 285.0, behind: 98.0 }
  for bearing in 0..360 {
    distance = first_room.reach(bearing).round().to_int_clamped(50, 400)
    expect is_indoors(Spot { bearing, distance })
  }
}
