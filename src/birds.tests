import ./samples { point }

test "a bird calls along its route, except while it's silent" {
  bird = Bird {
    route: [
      Waypoint { time: 3, position: point(0, 0) },
      Waypoint { time: 13, position: point(100, 0) },
      Waypoint { time: 28, position: point(100, -300) },
    ],
    silences: [Period { from: 13, until: 18 }],
  }

  var calls = List<(Int, Int, Int)>()
  for now in 0..60 {
    if bird.call_at(now) is some(at) { calls.push((now, at.x, at.y)) }
  }

  expect calls == [(3, 0, 0), (8, 50, 0), (18, 100, -100), (23, 100, -200), (28, 100, -300)]
}

test "a route of one waypoint is one call" {
  bird = Bird { route: [Waypoint { time: 7, position: point(1, 2) }], calls_every: 1 }
  expect [6, 7, 8].map(now => bird.call_at(now) == point(1, 2)) == [false, true, false]
}

test "a reading is off by no more than the stated error" (seed: u8, error: ReadingError) {
  var rng = random.new(seed)
  blurred = blur(point(0, 0), error, edit rng)
  expect blurred.x * blurred.x + blurred.y * blurred.y <= error * error
}
