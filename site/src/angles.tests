fn covered(wedge: Wedge) -> List<Int> {
  var bearings = List<Int>()
  for bearing in 0..360 {
    if wedge.covers(bearing) { bearings.push(bearing) }
  }

  bearings
}

test "a wedge covers both of its edges, and nothing beyond them" {
  expect covered(Wedge { start: 90, width: 3 }) == [90, 91, 92, 93]
}

test "a wedge can sweep past straight ahead" {
  wedge = Wedge { start: 358, width: 4 }
  expect covered(wedge) == [0, 1, 2, 358, 359]
  expect wedge.end() == 2
}

test "no width covers nothing, and a full turn covers everything" (start: Bearing) {
  expect covered(Wedge { start, width: 0 }).is_empty()
  expect covered(Wedge { start, width: 360 }).size == 360
}

test "an edge swings past straight ahead, but stops at the other edge" {
  wedge = Wedge { start: 10, width: 30 }
  expect wedge.with_edge_turned(:start, -20) == Wedge { start: 350, width: 50 }
  expect wedge.with_edge_turned(:start, 50) == Wedge { start: 39, width: 1 }
  expect wedge.with_edge_turned(:end, -50) == Wedge { start: 10, width: 1 }
  expect Wedge { start: 10, width: 350 }.with_edge_turned(:end, 30)
    == Wedge { start: 10, width: 360 }
}

test "a wedge that's dragged fully open stays open, however far the pointer goes on" {
  var drag = EdgeDrag(Wedge { start: 75, width: 55 }, :start)
  widths = [0, 240, 120, 0, 240, 0, 120, 240].map(pointer => Int(drag.follow(pointer).width))
  expect widths == [130, 250, 360, 360, 360, 360, 360, 250]
}

test "the gap to a wedge goes the short way round, to the nearer edge" {
  wedge = Wedge { start: 5, width: 30 }
  expect [4, 350, 36, 200, 201].map(bearing => wedge.gap_to(bearing)) == [1, 15, 1, 165, 164]
}
