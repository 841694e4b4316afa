// How sure the arrivals figure is, as the report prints it.
import json
import random
import ./birds { Bird }
import ./invent { Recipe, invent }
import ./night { run }
import ./plain_doubts { plain_doubts }
import ./printing { printed, text_of }
import ./radio { Conditions }
import ./report { Report }
import ./samples { between, colony_night, flight, passer_by, sitter }
import ./scenario { Scenario }
import ./search { Assumptions }

test "a busy night's arrivals go up to the number of tracks that arrive" {
  set_time_limit(120s)
  expect printed(invent(Recipe { seed: 1, posts: 13, birds: 1000, crashes: 3 })).lines()[0]
    == "Flights counted: 787 to 1056 (760 to 1017 heard reaching the colony)"
}

test "tracks that may be one bird are one arrival at the low end, and two at the high end" {
  given = `{"seed":29,"duration":373,"radio":{"loss":10,"handover_loss":20,"repeats":5},`
    + `"colony":{"position":{"x":1200,"y":27}},"posts":[`
    + `{"position":{"x":0,"y":0},"sentry":true},{"position":{"x":400,"y":42}},`
    + `{"position":{"x":800,"y":-34}},{"position":{"x":1200,"y":27}}],"birds":[`
    + `{"calls_every":4,"route":[{"time":166,"position":{"x":0,"y":-45}},`
    + `{"time":224,"position":{"x":800,"y":-43}},{"time":253,"position":{"x":1200,"y":27}}]},`
    + `{"calls_every":6,"route":[{"time":170,"position":{"x":0,"y":-47}},`
    + `{"time":224,"position":{"x":800,"y":-111}},{"time":253,"position":{"x":1200,"y":27}}]}]}`

  expect printed(scenario.parse(given)) == """
    Flights counted: 2 to 3 (2 to 3 heard reaching the colony)
      possible duplicate: T19 may be the bird of T0
      ambiguous crossing: T0 and T3, 0:02:50 to 0:04:02, near (560, -36)
      ambiguous crossing: T0 and T19, 0:03:10 to 0:04:06, near (609, -103)
      ambiguous crossing: T3 and T19, 0:03:10 to 0:04:02, near (602, -48)
    Birds simulated: 2 (2 heard)

    Track  First heard         Last heard          Readings  Colony  Marks                 Owners
    T0     0:02:46 (-5, -58)   0:04:08 (1138, 13)         8  yes     crossing?             0>1>2
    T3     0:02:50 (-5, -34)   0:04:02 (1061, 5)         17  yes     crossing?             0>1>2
    T19    0:03:10 (336, -52)  0:04:06 (1102, 5)         10  yes     duplicate? crossing?  0>1>3

    Energy used: 43.840 J (listening all night would take 89.520 J)
    Post  Sleeping  Listening  Sending
    0      0.000 J   22.380 J  1.340 J
    1      0.258 J    6.900 J  1.980 J
    2      0.292 J    4.860 J  1.240 J
    3      0.310 J    3.780 J  0.500 J

    Handovers: 6 completed, 9 retried
    Messages: 253 sent, 32 lost, 10 delivered twice

    """
}

test "a passer-by whose track ends on a landed bird's call is a doubtful arrival" {
  expect printed(colony_night([passer_by(), sitter(1600, 100, 0, 400)])) == """
    Flights counted: 1 (0 to 1 heard reaching the colony)
      doubtful arrival: T0 at 0:01:55, near (1590, 104), where another bird was calling
    Birds simulated: 2 (2 heard)

    Track  First heard       Last heard           Readings  Colony  Marks  Owners
    T0     0:00:01 (2, 188)  0:01:55 (1590, 104)        23  yes?    -      0>1>2>3>4

    Energy used: 54.532 J (listening all night would take 192.000 J)
    Post  Sleeping  Listening  Sending
    0      0.000 J   24.000 J  0.280 J
    1      0.288 J    6.720 J  0.520 J
    2      0.259 J    8.460 J  0.580 J
    3      0.311 J    5.340 J  0.660 J
    4      0.343 J    3.420 J  0.420 J
    5      0.371 J    1.740 J  0.020 J
    6      0.400 J    0.000 J  0.000 J
    7      0.400 J    0.000 J  0.000 J

    Handovers: 4 completed, 0 retried
    Messages: 124 sent, 0 lost, 0 delivered twice

    """
}

test "a passer-by that ends on a landed bird's call is doubtful, whatever the readings' errors" {
  scenario = colony_night([passer_by(), sitter(1600, 100, 0, 400)])
  for seed in 1..=100 {
    expect printed(Scenario { ..scenario, seed })
      .starts_with("Flights counted: 1 (0 to 1 heard reaching the colony)\n  doubtful arrival: T0 ")
  }
}

fn lander() -> Bird { flight([(0, 0, 0), (110, 1540, 0)]) }

test "a bird that lands well away from a calling one is a sure arrival" {
  expect printed(colony_night([lander(), sitter(1700, 0, 0, 400)])) == """
    Flights counted: 1 (1 heard reaching the colony)
    Birds simulated: 2 (2 heard)

    Track  First heard       Last heard          Readings  Colony  Marks  Owners
    T0     0:00:00 (-7, 10)  0:01:45 (1479, 11)        22  yes     -      0>1>2>3>4

    Energy used: 50.795 J (listening all night would take 192.000 J)
    Post  Sleeping  Listening  Sending
    0      0.000 J   24.000 J  0.300 J
    1      0.289 J    6.660 J  0.500 J
    2      0.296 J    6.240 J  0.660 J
    3      0.322 J    4.680 J  0.660 J
    4      0.351 J    2.940 J  0.340 J
    5      0.377 J    1.380 J  0.000 J
    6      0.400 J    0.000 J  0.000 J
    7      0.400 J    0.000 J  0.000 J

    Handovers: 4 completed, 0 retried
    Messages: 123 sent, 0 lost, 0 delivered twice

    """
}

// The readings are exact. The track ends at 105 seconds, just where another bird calls every 5
// seconds between these times.
fn landing_after_calls(from: Int, to: Int) -> Scenario {
  Scenario {
    ..colony_night([lander(), sitter(1470, 0, from, to)]),
    assumptions: Assumptions { reading_error: 0 },
  }
}

test "a bird that lands where another called 30 and 20 seconds before is a doubtful arrival" {
  expect printed(landing_after_calls(75, 85)) == """
    Flights counted: 1 (0 to 1 heard reaching the colony)
      doubtful arrival: T0 at 0:01:45, near (1470, 0), where another bird was calling
    Birds simulated: 2 (2 heard)

    Track  First heard     Last heard         Readings  Colony  Marks  Owners
    T0     0:00:00 (0, 0)  0:01:45 (1470, 0)        22  yes?    -      0>1>2>3>4

    Energy used: 49.654 J (listening all night would take 192.000 J)
    Post  Sleeping  Listening  Sending
    0      0.000 J   24.000 J  0.300 J
    1      0.296 J    6.240 J  0.540 J
    2      0.296 J    6.240 J  0.660 J
    3      0.325 J    4.500 J  0.600 J
    4      0.354 J    2.760 J  0.340 J
    5      0.383 J    1.020 J  0.000 J
    6      0.400 J    0.000 J  0.000 J
    7      0.400 J    0.000 J  0.000 J

    Handovers: 4 completed, 0 retried
    Messages: 122 sent, 0 lost, 0 delivered twice

    """
}

test "an arrival is sure if another bird's calls there were too early, or too close together" {
  (from, to) = each((70, 80), (95, 100))
  expect printed(landing_after_calls(from, to)) == """
    Flights counted: 1 (1 heard reaching the colony)
    Birds simulated: 2 (2 heard)

    Track  First heard     Last heard         Readings  Colony  Marks  Owners
    T0     0:00:00 (0, 0)  0:01:45 (1470, 0)        22  yes     -      0>1>2>3>4

    Energy used: 49.654 J (listening all night would take 192.000 J)
    Post  Sleeping  Listening  Sending
    0      0.000 J   24.000 J  0.300 J
    1      0.296 J    6.240 J  0.540 J
    2      0.296 J    6.240 J  0.660 J
    3      0.325 J    4.500 J  0.600 J
    4      0.354 J    2.760 J  0.340 J
    5      0.383 J    1.020 J  0.000 J
    6      0.400 J    0.000 J  0.000 J
    7      0.400 J    0.000 J  0.000 J

    Handovers: 4 completed, 0 retried
    Messages: 122 sent, 0 lost, 0 delivered twice

    """
}

test "the JSON has both ends and the doubtful arrivals, whose tracks still reach the colony" {
  expect json.encode(Report(run(landing_after_calls(90, 100))))
    == `{"count":{"fewest":1,"most":1,"reached_colony":0,"reached_colony_most":1,`
      + `"doubtful_arrivals":[0],"possible_duplicates":[],"ambiguous_crossings":[],`
      + `"possible_residents":[]},"truth":{"birds_flown":2,"birds_heard":2},"handovers":{"completed":4,"retries":0},`
      + `"messages":{"sent":122,"lost":0,"repeated":0},`
      + `"energy":{"total":49654,"if_always_listening":192000,"posts":[`
      + `{"post":0,"sleeping":0,"listening":24000,"sending":300,"is_flat":false},`
      + `{"post":1,"sleeping":296,"listening":6240,"sending":540,"is_flat":false},`
      + `{"post":2,"sleeping":296,"listening":6240,"sending":660,"is_flat":false},`
      + `{"post":3,"sleeping":325,"listening":4500,"sending":600,"is_flat":false},`
      + `{"post":4,"sleeping":354,"listening":2760,"sending":340,"is_flat":false},`
      + `{"post":5,"sleeping":383,"listening":1020,"sending":0,"is_flat":false},`
      + `{"post":6,"sleeping":400,"listening":0,"sending":0,"is_flat":false},`
      + `{"post":7,"sleeping":400,"listening":0,"sending":0,"is_flat":false}]},"tracks":[`
      + `{"id":0,"reached_colony":true,"owners":[0,1,2,3,4],"readings":[`
      + `{"id":0,"post":0,"time":0,"position":{"x":0,"y":0}},`
      + `{"id":1,"post":0,"time":5,"position":{"x":70,"y":0}},`
      + `{"id":3,"post":0,"time":10,"position":{"x":140,"y":0}},`
      + `{"id":5,"post":0,"time":15,"position":{"x":210,"y":0}},`
      + `{"id":8,"post":1,"time":20,"position":{"x":280,"y":0}},`
      + `{"id":10,"post":1,"time":25,"position":{"x":350,"y":0}},`
      + `{"id":13,"post":1,"time":30,"position":{"x":420,"y":0}},`
      + `{"id":15,"post":1,"time":35,"position":{"x":490,"y":0}},`
      + `{"id":18,"post":2,"time":40,"position":{"x":560,"y":0}},`
      + `{"id":20,"post":2,"time":45,"position":{"x":630,"y":0}},`
      + `{"id":22,"post":2,"time":50,"position":{"x":700,"y":0}},`
      + `{"id":24,"post":2,"time":55,"position":{"x":770,"y":0}},`
      + `{"id":27,"post":2,"time":60,"position":{"x":840,"y":0}},`
      + `{"id":29,"post":2,"time":65,"position":{"x":910,"y":0}},`
      + `{"id":32,"post":3,"time":70,"position":{"x":980,"y":0}},`
      + `{"id":34,"post":3,"time":75,"position":{"x":1050,"y":0}},`
      + `{"id":36,"post":3,"time":80,"position":{"x":1120,"y":0}},`
      + `{"id":38,"post":3,"time":85,"position":{"x":1190,"y":0}},`
      + `{"id":40,"post":3,"time":90,"position":{"x":1260,"y":0}},`
      + `{"id":44,"post":3,"time":95,"position":{"x":1330,"y":0}},`
      + `{"id":49,"post":4,"time":100,"position":{"x":1400,"y":0}},`
      + `{"id":53,"post":4,"time":105,"position":{"x":1470,"y":0}}]}]}`
}

// Birds land or fly past, among others that call from the ground for a while, in the colony or
// around its edge. Some land on the very spot where another sits.
fn draw_colony_night(edit rng: random.Rng) -> Scenario {
  var birds = List<Bird>()
  for _ in 0..between(1, 4, edit rng) {
    (x, y) = (between(1440, 1700, edit rng), between(-160, 160, edit rng))
    (start, lands, sits) = (rng.below(150), between(95, 130, edit rng), rng.below(200))
    birds.push(sitter(x, y, sits, sits + between(1, 200, edit rng)))
    birds.push(match rng.below(3) {
      0 => flight([(start, 0, 0), (start + lands, x, y)])
      1 => flight([(start, 0, 0), (start + lands, 1600, 0)])
      else => flight([(start, 0, 2 * y), (start + 200, 2800, 2 * y)])
    })
  }

  Scenario {
    ..colony_night(birds.map(bird => Bird { ..bird, calls_every: between(1, 16, edit rng) })),
    seed: rng.below(1_000_000),
    assumptions: Assumptions {
      max_speed: between(15, 30, edit rng),
      reading_error: 10 * rng.below(4),
    },
    radio: Conditions { loss: 20 * rng.below(3) },
  }
}

test "the report marks just the arrivals that the rule calls doubtful" (seed: Int) {
  set_time_limit(120s)
  var rng = random.new(seed)
  for _ in 0..20 {
    night = run(draw_colony_night(edit rng))
    report = Report(night)
    marked = text_of(report, night)
      .lines()
      .filter_map(line => (try line.strip_prefix("  doubtful arrival: T")).cut(' ').0.to_int())
    expect marked == plain_doubts(report.tracks, night).map(track => Int(track))
  }
}

// This goes by what the birds really did, and not by the rule.
test "a track that follows a bird past a landed one that often calls is never a sure arrival" {
  set_time_limit(120s)
  var rng = random.new(0), taken_in = 0
  for seed in 0..1000 {
    (start, out) = (rng.below(60), between(180, 260, edit rng))
    passing = flight([(start, 0, out), (start + between(170, 250, edit rng), 2800, out)])
    landed = sitter(between(1520, 1680, edit rng), between(0, 100, edit rng), 0, 400)
    birds = [
      Bird { ..passing, calls_every: between(4, 10, edit rng) },
      Bird { ..landed, calls_every: between(1, 5, edit rng) },
    ]
    night = run(Scenario { ..colony_night(birds), seed })
    report = Report(night)
    if not report.tracks[0].reached_colony { continue }
    expect text_of(report, night).contains("doubtful arrival: T{Int(report.tracks[0].id)} ")
    taken_in += 1
  }

  expect taken_in > 100
}

// README.md gives this as a limit of the rule, so change it with it.
test "a track that ends on the call of a bird that's still flying in can be a sure arrival" {
  scenario = invent(Recipe { seed: 10, posts: 13, birds: 8, crashes: 3 })
  expect printed(scenario).starts_with("Flights counted: 8 (8 heard reaching the colony)\n")

  night = run(scenario)
  track = Report(night).tracks[3]
  birds = track.readings.map(reading => night.calls[Int(reading.id)].bird)
  expect Int(track.id) == 197 and track.reached_colony
  expect birds.count(bird => bird == birds.last()) == 1
}
