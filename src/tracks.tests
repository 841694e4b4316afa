import ./samples { point, reading }

fn card(begun: [Int], filed: [(Int, Reading)]) -> Card {
  Card {
    begun: begun.map(id => TrackId(id)),
    filed: filed.map(((id, heard)) => Filing { track: TrackId(id), reading: heard }),
  }
}

const colony = Colony { position: point(1000, 0) }

fn reading_ids(cards: [Card]) -> List<List<Int>> {
  gather(cards, 20, colony).tracks.map(track => track.readings.map(heard => Int(heard.id)))
}

test "a track that several posts followed is put together in order of time" {
  later = card([], [(1, reading(3, 10, 150)), (1, reading(4, 15, 220))])
  earlier = card([1], [(1, reading(1, 0, 0)), (1, reading(2, 5, 70))])
  expect reading_ids([later, earlier]) == [[1, 2, 3, 4]]
}

test "a reading that was filed under two tracks, or twice, is used once" {
  shared = reading(3, 5, 50)
  one = card([1], [(1, reading(1, 0, 0)), (1, shared), (1, shared)])
  other = card([2], [(2, reading(2, 0, 100)), (2, shared)])
  expect reading_ids([other, one]) == [[1], [2, 3]]
}

test "a track may fly at the stated speed, but not a metre further" {
  start = (1, reading(1, 0, 0))
  expect reading_ids([card([1], [start, (1, reading(2, 5, 60, 80))])]) == [[1, 2]]
  expect reading_ids([card([1], [start, (1, reading(2, 5, 100, 1))])]) == [[1]]
}

test "a track has one reading for a call that two posts heard" {
  expect reading_ids([card([1], [(1, reading(1, 0, 0)), (1, reading(2, 0, 0))])]) == [[1]]
}

test "a track ends with its first reading inside the colony, whoever files more" {
  first = card([1], [(1, reading(1, 0, 849)), (1, reading(2, 5, 850))])
  next = card([], [(1, reading(3, 10, 900)), (1, reading(4, 15, 820))])
  expect reading_ids([next, first]) == [[1, 2]]
}

test "an arrival takes the place of another post's reading of the same call" {
  first = card([1], [(1, reading(1, 0, 780)), (1, reading(2, 5, 845))])
  next = card([], [(1, reading(3, 5, 855))])
  expect reading_ids(each([first, next], [next, first])) == [[1, 3]]
}

test "the first arrival takes the place of just the readings that it's too far from" {
  first = card([1], [(1, reading(1, 0, 800)), (1, reading(2, 1, 805)), (1, reading(3, 2, 820))])
  next = card([], [(1, reading(4, 3, 860)), (1, reading(5, 3, 900)), (1, reading(6, 9, 900))])
  expect reading_ids([first, next]) == [[1, 4]]
}

test "readings of a withdrawn track make no track" {
  expect reading_ids([card([], [(1, reading(1, 0, 0))])]).is_empty()
  expect reading_ids([]).is_empty()
}
