// Tracks with fewer readings than `fewest_readings`, on whole nights.
import json
import ./birds { Bird }
import ./coast { Site }
import ./invent { Recipe, invent }
import ./night { run }
import ./printing { printed }
import ./readings { TrackId }
import ./report { Report }
import ./samples { flight, point, straight_coast }
import ./scenario { Scenario }
import ./search { Assumptions, ReadingCount }
import ./text { log_text }

// Four posts, with the colony at (1200, 0), and readings with no error.
fn short_coast(fewest_readings: ReadingCount, birds: [Bird]) -> Scenario {
  coast = straight_coast(4)
  Scenario {
    duration: 400,
    assumptions: Assumptions { reading_error: 0, fewest_readings },
    colony: coast.colony,
    posts: coast.sites,
    birds: copy birds,
  }
}

// The first bird's track has 15 readings and arrives, and the second's has 2.
fn long_and_short(fewest_readings: ReadingCount) -> Scenario {
  short_coast(fewest_readings, [
    flight([(10, 0, 0), (90, 1200, 0)]),
    flight([(200, 0, 0), (205, 75, 0)]),
  ])
}

fn lone_sentry(fewest_readings: ReadingCount, duration: Int, birds: [Bird]) -> Scenario {
  Scenario {
    ..short_coast(fewest_readings, birds),
    duration,
    posts: [Site { position: point(0, 0), sentry: true }],
  }
}

fn Report.names(self) -> List<Int> { @tracks.map(track => Int(track.id)) }

test "a track with exactly enough readings stays, and one with fewer doesn't" {
  expect Report(run(long_and_short(each(1, 2)))).names() == [0, 33]
  expect Report(run(long_and_short(each(3, 15)))).names() == [0]
}

test "a short track that reached the colony stays, so the arrivals are still the log's" {
  night = run(long_and_short(each(16, 100)))
  report = Report(night)
  expect report.names() == [0] and report.left_out(night) == 1
  expect (report.count.most, report.count.reached_colony, report.count.reached_colony_most)
    == (1, 1, 1)
}

test "the text says how many tracks were left out" {
  expect printed(long_and_short(4)) == """
    Flights counted: 1 (1 heard reaching the colony)
    Short tracks left out: 1
    Birds simulated: 2 (2 heard)

    Track  First heard     Last heard         Readings  Colony  Marks  Owners
    T0     0:00:10 (0, 0)  0:01:20 (1050, 0)        15  yes     -      0>1>2>3

    Energy used: 43.309 J (listening all night would take 96.000 J)
    Post  Sleeping  Listening  Sending
    0      0.000 J   24.000 J  0.800 J
    1      0.294 J    6.360 J  0.520 J
    2      0.294 J    6.360 J  0.540 J
    3      0.341 J    3.540 J  0.260 J

    Handovers: 3 completed, 0 retried
    Messages: 106 sent, 0 lost, 0 delivered twice

    """
}

test "the text doesn't mention short tracks if none was left out" {
  expect printed(long_and_short(2)) == """
    Flights counted: 2 (1 heard reaching the colony)
    Birds simulated: 2 (2 heard)

    Track  First heard     Last heard         Readings  Colony  Marks  Owners
    T0     0:00:10 (0, 0)  0:01:20 (1050, 0)        15  yes     -      0>1>2>3
    T33    0:03:20 (0, 0)  0:03:25 (75, 0)           2  no      -      0

    Energy used: 43.309 J (listening all night would take 96.000 J)
    Post  Sleeping  Listening  Sending
    0      0.000 J   24.000 J  0.800 J
    1      0.294 J    6.360 J  0.520 J
    2      0.294 J    6.360 J  0.540 J
    3      0.341 J    3.540 J  0.260 J

    Handovers: 3 completed, 0 retried
    Messages: 106 sent, 0 lost, 0 delivered twice

    """
}

test "every track of a night may be left out as short" {
  birds = [flight([(0, 0, 0), (1, 10, 0)]), flight([(700, 0, 0), (705, 50, 0)])]
  expect printed(lone_sentry(100, 900, birds)) == """
    Flights counted: 0 (0 heard reaching the colony)
    Short tracks left out: 2
    Birds simulated: 2 (2 heard)

    Energy used: 54.000 J (listening all night would take 54.000 J)
    Post  Sleeping  Listening  Sending
    0      0.000 J   54.000 J  0.000 J

    Handovers: 0 completed, 0 retried
    Messages: 0 sent, 0 lost, 0 delivered twice

    """
}

test "possible duplicates are worked out from the tracks that remain" {
  birds = [
    flight([(0, -400, 0), (25, -275, 0)]),
    flight([(150, 0, 0), (155, 25, 0)]),
    flight([(300, 200, 0), (320, 300, 0)]),
  ]
  expect printed(lone_sentry(3, 500, birds)) == """
    Flights counted: 1 to 2 (0 heard reaching the colony)
      possible duplicate: T8 may be the bird of T0
    Short tracks left out: 1
    Birds simulated: 3 (3 heard)

    Track  First heard        Last heard         Readings  Colony  Marks       Owners
    T0     0:00:00 (-400, 0)  0:00:25 (-275, 0)         6  no      -           0
    T8     0:05:00 (200, 0)   0:05:20 (300, 0)          5  no      duplicate?  0

    Energy used: 30.000 J (listening all night would take 30.000 J)
    Post  Sleeping  Listening  Sending
    0      0.000 J   30.000 J  0.000 J

    Handovers: 0 completed, 0 retried
    Messages: 0 sent, 0 lost, 0 delivered twice

    """
}

test "a track that only crossed one that's left out has no mark" {
  birds = [flight([(0, -300, 0), (40, 300, 0)]), flight([(10, 0, -150), (30, 0, 150)])]
  expect Report(run(lone_sentry(4, 200, birds))).count.ambiguous_crossings.size == 1

  report = Report(run(lone_sentry(5, 200, birds)))
  expect report.names() == [0] and report.count.ambiguous_crossings.is_empty()
}

// The first bird settles just outside the colony, and the second's track ends beside it.
test "the calls of a track that's left out can still put an arrival in doubt" {
  birds = [
    flight([(0, 1000, 0), (5, 1035, 0), (30, 1035, 0)]),
    flight([(0, 400, 0), (40, 1060, 0)]),
  ]
  night = run(Scenario {
    ..short_coast(9, birds),
    assumptions: Assumptions { fewest_readings: 9 },
    posts: [Site { position: point(800, 0), sentry: true }],
  })

  report = Report(night)
  expect report.names() == [1] and report.left_out(night) == 1
  expect report.count.doubtful_arrivals == [TrackId(1)]
}

test "the JSON has the tracks that remain, under their own names, and no new field" {
  birds = [flight([(0, 0, 0), (10, 100, 0)]), flight([(700, 0, 0), (715, 150, 0)])]
  expect json.encode(Report(run(lone_sentry(4, 900, birds))))
    == `{"count":{"fewest":1,"most":1,"reached_colony":0,"reached_colony_most":0,`
      + `"doubtful_arrivals":[],"possible_duplicates":[],"ambiguous_crossings":[],`
      + `"possible_residents":[]},"truth":{"birds_flown":2,"birds_heard":2},"handovers":{"completed":0,"retries":0},`
      + `"messages":{"sent":0,"lost":0,"repeated":0},`
      + `"energy":{"total":54000,"if_always_listening":54000,"posts":[`
      + `{"post":0,"sleeping":0,"listening":54000,"sending":0,"is_flat":false}]},`
      + `"tracks":[{"id":3,"reached_colony":false,"owners":[0],"readings":[`
      + `{"id":3,"post":0,"time":700,"position":{"x":0,"y":0}},`
      + `{"id":4,"post":0,"time":705,"position":{"x":50,"y":0}},`
      + `{"id":5,"post":0,"time":710,"position":{"x":100,"y":0}},`
      + `{"id":6,"post":0,"time":715,"position":{"x":150,"y":0}}]}]}`
}

test "the log still has a track that's left out" {
  expect log_text(run(long_and_short(4)).events) == """
    0:00:10 post 0 begins T0
    0:00:25 post 0 offers T0 to post 1
    0:00:28 post 1 takes T0 over from post 0
    0:00:41 post 1 offers T0 to post 2
    0:00:44 post 2 takes T0 over from post 1
    0:01:07 post 2 offers T0 to post 3
    0:01:11 post 3 takes T0 over from post 2
    0:01:20 post 3 follows T0 into the colony
    0:03:20 post 0 begins T33
    0:03:56 post 0 gives up on T33

    """
}

// Crowds and crashes break flights into pieces of every length.
test "fewest_readings only takes short tracks away, and changes nothing that the posts do" (
  seed: Int,
  fewest_readings: ReadingCount,
) {
  set_time_limit(120s)
  made = invent(Recipe { seed, posts: 7, birds: 12, crashes: 12 })
  usual = run(made)
  night = run(Scenario { ..made, assumptions: Assumptions { fewest_readings } })
  expect night.events == usual.events and night.calls == usual.calls

  (before, after) = (Report(usual), Report(night))
  expect (after.truth, after.handovers, after.messages, after.energy)
    == (before.truth, before.handovers, before.messages, before.energy)
  expect after.tracks
    == before.tracks.filter(track => track.readings.size >= fewest_readings or track.reached_colony)
  expect after.count.most == after.tracks.size
  expect after.count.most + after.left_out(night) == before.count.most
  expect after.count.reached_colony_most == before.count.reached_colony_most
  expect after.count.doubtful_arrivals == before.count.doubtful_arrivals

  marked = after.count.ambiguous_crossings.flat_map(mark => [mark.one, mark.other])
    + after.count.possible_duplicates.flat_map(mark => [mark.track, mark.earlier])
  expect marked.all(track => after.names().has(Int(track)))
}
