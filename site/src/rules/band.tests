const near = Band { low: -3, high: 3 }

expect [-301, -300, 299, 300].map(margin => near.has(margin)) == [false, true, true, false]
expect Band { low: -20, high: -10 }.has(-6000) and Band { low: 10, high: 20 }.has(2500)

test "a drag outside the band draws a new one, in either direction" {
  expect near.grip(510).dragged(1180) == Band { low: 5, high: 12 }
  expect near.grip(1180).dragged(510) == Band { low: 5, high: 12 }
  expect whole.grip(0).dragged(-420) == Band { low: -4, high: 0 }
}

test "a drag on an edge leaves the other edge where it was" {
  expect near.grip(330).dragged(800) == Band { low: -3, high: 8 }
  expect near.grip(-280).dragged(700) == Band { low: 3, high: 7 }
}

test "a drag inside the band slides it, as far as the end of the axis" {
  expect near.grip(100).dragged(-400) == Band { low: -8, high: -2 }
  expect near.grip(-100).dragged(2000) == Band { low: 14, high: 20 }
}

test "a pointer anywhere at all gives a band on the axis" (band: Band, from: F64, to: F64) {
  moved = band.grip(spot_at(from)).dragged(spot_at(to))
  expect -reach <= moved.low <= moved.high <= reach
}
