import ./samples { point, reading }
import ./tracks { Card, Filing, gather }

// A straight track with a reading every five seconds, and its speed east and north.
data Leg {
  from: Int,
  to: Int,
  x: Int = 0,
  y: Int = 0,
  east: Int = 15,
  north: Int = 0,
  is_a_turn: Bool = false,  // It carries on the track before it.
}

// The tracks are named 0, 1, 2 and so on, and the colony is at (3600, 0).
fn count_legs(legs: [Leg], other_calls: [Reading] = []) -> Count {
  var card = Card {}
  for leg in legs {
    if not leg.is_a_turn { card.begun.push(TrackId(card.begun.size)) }
    id = card.begun.size - 1
    for time in leg.from..=leg.to by 5 {
      flown = time - leg.from
      heard = reading(card.filed.size, time, leg.x + leg.east * flown, leg.y + leg.north * flown)
      card.filed.push(Filing { track: TrackId(id), reading: heard })
    }
  }

  heard = card.filed.map(filing => filing.reading) + other_calls
  final = gather([card], 25, Colony { position: point(3600, 0) })
  count(final, heard.sorted_by(reading => reading.time), Assumptions {})
}

fn Count.numbers(self) -> (Int, Int, Int) { (@fewest, @most, @reached_colony) }

fn duplicate(track: Int, earlier: Int) -> Duplicate {
  Duplicate { track: TrackId(track), earlier: TrackId(earlier) }
}

test "no tracks are no flights" { expect count_legs([]).numbers() == (0, 0, 0) }

test "flights that keep apart are counted without doubt" {
  result =
    count_legs([Leg { from: 0, to: 235 }, Leg { from: 60, to: 295 }, Leg { from: 600, to: 835 }])
  expect result.numbers() == (3, 3, 3) and result.ambiguous_crossings.is_empty()
}

test "a track that takes up where a lost one left off is a possible duplicate" {
  result = count_legs([Leg { from: 0, to: 100 }, Leg { from: 130, to: 235, x: 1950 }])
  expect result.numbers() == (1, 2, 1) and result.possible_duplicates == [duplicate(1, 0)]
  expect result.ambiguous_crossings.is_empty()
}

test "a later track is no duplicate if the bird couldn't have got there, or it's too long after" {
  lost = Leg { from: 0, to: 100 }
  expect count_legs([lost, Leg { from: 110, to: 150, x: 1781 }]).fewest == 2
  expect count_legs([lost, Leg { from: 110, to: 150, x: 1780 }]).fewest == 1
  expect count_legs([lost, Leg { from: 701, to: 750 }]).fewest == 2
  expect count_legs([lost, Leg { from: 700, to: 750 }]).fewest == 1
}

test "a lost track accounts for only the likeliest of two later flights" {
  result = count_legs([
    Leg { from: 0, to: 100 },
    Leg { from: 170, to: 400 },
    Leg { from: 180, to: 235, x: 2700 },
  ])
  expect result.numbers() == (2, 3, 2) and result.possible_duplicates == [duplicate(2, 0)]
}

test "three tracks that follow on from each other may be one flight" {
  result = count_legs([
    Leg { from: 0, to: 50 },
    Leg { from: 80, to: 130, x: 1200 },
    Leg { from: 160, to: 235, x: 2400 },
  ])
  expect result.numbers() == (1, 3, 1)
  expect result.possible_duplicates == [duplicate(1, 0), duplicate(2, 1)]
}

test "two tracks that stay side by side may be one bird" {
  expect count_legs([Leg { from: 0, to: 235 }, Leg { from: 0, to: 235, y: 20 }]).numbers()
    == (1, 2, 1)
}

test "two tracks that arrive side by side are one arrival or two" {
  result = count_legs([Leg { from: 0, to: 235 }, Leg { from: 0, to: 235, y: 20 }])
  expect (result.reached_colony, result.reached_colony_most) == (1, 2)
}

// The two tracks may be one bird. Another calls near where one ends, or the other, or both.
test "a doubtful arrival adds nothing to the low end, and takes no sure one off it" {
  legs = [0, 20].map(y => Leg { from: 0, to: 235, x: 10, y })
  for (y, doubtful, low_end) in [(-20, [0], 1), (40, [1], 1), (10, [0, 1], 0)] {
    result = count_legs(legs, [reading(1000, 210, 3460, y), reading(1001, 220, 3460, y)])
    expect result.doubtful_arrivals.map(track => Int(track)) == doubtful
    expect (result.reached_colony, result.reached_colony_most) == (low_end, 2)
  }
}

// The middle track begins close in, 30 seconds after a call from the colony.
test "a possible resident adds nothing to the low ends, and still links its possible duplicates" {
  result = count_legs(
    [
      Leg { from: 0, to: 200 },
      Leg { from: 220, to: 225, x: 3300, east: 0, north: 15 },
      Leg { from: 250, to: 290, x: 3000, y: 75 },
    ],
    [reading(1000, 190, 3600)],
  )
  expect result.possible_residents == [TrackId(1)]
  expect result.possible_duplicates == [duplicate(1, 0), duplicate(2, 1)]
  expect result.numbers() == (1, 3, 1)
}

test "a call makes a resident from twice the error outside the colony, if it's a second earlier" {
  (time, x, residents) = each((99, 3780, 1), (99, 3781, 0), (100, 3780, 0))
  result = count_legs([Leg { from: 100, to: 115, x: 3250 }], [reading(1000, time, x)])
  expect result.possible_residents.size == residents
  expect result.numbers() == (1 - residents, 1, 1 - residents)
}

test "flights that cross are two, and are marked where they may have swapped" {
  result = count_legs([
    Leg { from: 0, to: 100, y: -500, north: 10 },
    Leg { from: 0, to: 100, y: 500, north: -10 },
  ])
  expect result.fewest == 2
  expect result.ambiguous_crossings
    == [Crossing { one: TrackId(0), other: TrackId(1), from: 50, to: 50, near: point(750, 0) }]
}

test "paths that cross at different times aren't ambiguous" {
  result = count_legs([
    Leg { from: 0, to: 100, y: -500, north: 10 },
    Leg { from: 30, to: 130, y: 500, north: -10 },
  ])
  expect result.fewest == 2 and result.ambiguous_crossings.is_empty()
}

test "a track that begins where two others cross may be a bird that one of them dropped" {
  crossed: List<Leg> = [
    Leg { from: 0, to: 100, y: -500, north: 10 },
    Leg { from: 0, to: 100, y: 500, north: -10 },
  ]
  stray = Leg { from: 60, to: 235, x: 900 }
  result = count_legs(crossed + [stray])
  expect result.numbers() == (2, 3, 1) and result.possible_duplicates == [duplicate(2, 0)]

  expect count_legs([crossed[0], stray]).fewest == 2
  expect count_legs(crossed.map(leg => Leg { ..leg, to: 145 }) + [stray]).fewest == 3
  expect count_legs(crossed + [Leg { ..stray, x: 0 }]).fewest == 3
}

test "a track that begins within a new one's first search is marked as crossing it" {
  expect count_legs([Leg { from: 0, to: 235 }, Leg { from: 30, to: 265 }]).ambiguous_crossings
    == [Crossing { one: TrackId(0), other: TrackId(1), from: 30, to: 30, near: point(0, 0) }]
  expect count_legs([Leg { from: 0, to: 235 }, Leg { from: 45, to: 280 }]).ambiguous_crossings
    .is_empty()
}

test "a track crosses another if it begins where that would have been but for a sharp turn" {
  turning: List<Leg> = [
    Leg { from: 0, to: 60 },
    Leg { from: 65, to: 100, x: 825, east: -15, is_a_turn: true },
  ]
  expect count_legs(turning + [Leg { from: 75, to: 235, x: 1125 }]).ambiguous_crossings
    == [Crossing { one: TrackId(0), other: TrackId(1), from: 75, to: 75, near: point(1125, 0) }]
  expect count_legs(turning + [Leg { from: 75, to: 235, x: 1500 }]).ambiguous_crossings.is_empty()
}

test "each track at a crossing accounts for one stray at most" {
  crossed: List<Leg> = [
    Leg { from: 0, to: 100, y: -500, north: 10 },
    Leg { from: 0, to: 100, y: 500, north: -10 },
  ]
  strays = List.filled_by(4, at => Leg { from: 60 + at, to: 160, x: 900, north: 12 * at - 18 })
  expect count_legs(crossed + strays).numbers() == (3, 6, 0)
}

test "a few readings that cross another track are a possible duplicate, even if they don't fit it" {
  result =
    count_legs([Leg { from: 0, to: 235 }, Leg { from: 50, to: 60, x: 750, y: 40, north: 15 }])
  expect result.numbers() == (1, 2, 1) and result.ambiguous_crossings.size == 1
}

test "a few readings that cross two tracks are a possible duplicate of just the earlier one" {
  result = count_legs([
    Leg { from: 0, to: 100, y: -500, north: 10 },
    Leg { from: 0, to: 100, y: 500, north: -10 },
    Leg { from: 50, to: 60, x: 750, y: 40, east: -15 },
  ])
  expect result.ambiguous_crossings.map(mark => (Int(mark.one), Int(mark.other)))
    == [(0, 1), (0, 2), (1, 2)]
  expect result.possible_duplicates == [duplicate(2, 0)]
}
