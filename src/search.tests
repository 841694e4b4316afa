import ./samples { eastbound, point, reading }

const usual = Assumptions {}

test "a bird is expected to keep its heading and speed" {
  expect eastbound(0, 0).predict(25) == point(375, 0)
}

test "a bird that was heard once is searched for as far as it can fly" {
  trail = Trail(reading(1, 0, 100))
  expect trail.search_area(10, usual) == Area { centre: point(100, 0), radius: 280 }
  expect trail.covers(reading(2, 10, -180), usual)
  expect not trail.covers(reading(2, 10, -181), usual)
}

test "the prediction follows a turn" {
  var trail = eastbound(0, 0)
  for step in 1..=3 {
    expect trail.add(reading(10 + step, 15 + 5 * step, 225, 50 * step), 25)
  }

  expect trail.predict(40) == point(225, 250)
}

test "a bird that strayed is found once the search has widened" {
  trail = eastbound(0, 0)
  expect not trail.covers(reading(9, 25, 375, 200), usual)
  expect trail.covers(reading(9, 45, 675, 200), usual)
}

test "the search leaves out where the bird can't have got to" {
  trail = eastbound(0, 0)
  far = reading(9, 75, 1500)
  expect trail.covers(far, usual)
  expect not trail.covers(far, Assumptions { max_speed: 20 })
}

test "a track that was just heard fits better than one that has long been silent" {
  heard = reading(9, 60, 900)
  fresh = eastbound(40, 620).misfit(heard, usual) else panic("it's 20 m off")
  stale = eastbound(0, 0).misfit(heard, usual) else panic("it's dead ahead")
  expect fresh < stale
}

test "a tentative track is given up sooner" {
  tentative = Trail(reading(1, 15, 0))
  expect not tentative.is_lost(45, usual) and tentative.is_lost(46, usual)
  expect not eastbound(0, 0).is_lost(105, usual) and eastbound(0, 0).is_lost(106, usual)
}

test "a bird that turns by 35 degrees is still in a helper's search 15 seconds on" {
  expect eastbound(0, 0).covers(reading(9, 30, 225 + 184, 129), usual)
}

test "a bird that has just been heard may double back, at up to 17 m/s" {
  trail = eastbound(0, 0)
  expect trail.rank(reading(9, 25, 225 - 203), usual) is some(rank) and rank.is_sharp_turn
  expect trail.rank(reading(9, 25, 225 - 204), usual) is none
  expect trail.rank(reading(9, 39, 0), usual) is not none
  expect trail.rank(reading(9, 40, 0), usual) is none
}

test "an arrival may be too far from the latest reading, by no more than errors explain" {
  trail = eastbound(0, 0)
  expect trail.can_end_with(reading(9, 16, 225 + 50), usual)
  expect not trail.can_end_with(reading(9, 16, 225 + 51), usual)
  expect trail.can_end_with(reading(9, 15, 225 + 20), usual)
  expect trail.can_end_with(reading(9, 25, 225 + 250), usual)
}

test "an arrival has to keep to the speed from some reading, which the track can be cut back to" {
  expect not Trail(reading(1, 15, 225)).can_end_with(reading(9, 16, 225 + 26), usual)
}
