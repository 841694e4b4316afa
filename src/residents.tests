// Tracks that may be of birds that live at the colony, on whole nights.
import json
import random
import ./birds { Bird }
import ./coast { Colony, Site }
import ./invent { Recipe, invent }
import ./ledger { SeasonReport }
import ./night { run }
import ./plain_residents { plain_residents }
import ./printing { printed, text_of }
import ./radio { Conditions }
import ./report { Report }
import ./samples { between, colony_night, flight, passer_by, point, sitter }
import ./scenario { Scenario }
import ./search { Assumptions }
import ./season { Plan, Season }
import ./text { season_text }

// One sentry, at the colony's centre.
fn at_the_colony(birds: [Bird]) -> Scenario {
  Scenario {
    duration: 100,
    colony: Colony { position: point(0, 0) },
    posts: [Site { position: point(0, 0), sentry: true }],
    birds: copy birds,
  }
}

// One is 50 m outside the colony, and the other is inside it.
fn two_sitters() -> List<Bird> {
  [Bird { ..sitter(200, 0, 0, 100), calls_every: 20 }, sitter(100, 0, 2, 100)]
}

fn leaver() -> Bird { flight([(0, 0, 0), (30, 400, 0)]) }

const quiet_sentry = """

  Energy used: 6.000 J (listening all night would take 6.000 J)
  Post  Sleeping  Listening  Sending
  0      0.000 J    6.000 J  0.000 J

  Handovers: 0 completed, 0 retried
  Messages: 0 sent, 0 lost, 0 delivered twice

  """

test "two birds that never move add one to the low ends, and not one for each call" {
  expect printed(at_the_colony(two_sitters()))
    == """
      Flights counted: 1 to 5 (1 to 5 heard reaching the colony)
        possible resident: T5
        possible resident: T10
        possible resident: T15
        possible resident: T20
      Birds simulated: 2 (2 heard)

      Track  First heard        Last heard        Readings  Colony  Marks      Owners
      T0     0:00:00 (193, 10)  0:00:07 (92, -7)         2  yes     -          0
      T5     0:00:20 (212, -7)  0:00:27 (89, -1)         2  yes     resident?  0
      T10    0:00:40 (213, -5)  0:00:47 (96, 12)         2  yes     resident?  0
      T15    0:01:00 (194, -1)  0:01:07 (88, 3)          2  yes     resident?  0
      T20    0:01:20 (190, -2)  0:01:27 (102, 9)         2  yes     resident?  0

      """
      + quiet_sentry
}

test "a bird that leaves the colony isn't a sure flight" {
  expect printed(at_the_colony([leaver()]))
    == """
      Flights counted: 0 to 1 (0 heard reaching the colony)
        possible resident: T3
      Birds simulated: 1 (1 heard)

      Track  First heard       Last heard        Readings  Colony  Marks      Owners
      T3     0:00:15 (202, 8)  0:00:30 (391, 1)         4  no      resident?  0

      """
      + quiet_sentry
}

test "a possible resident keeps its other marks, which come first" {
  expect printed(Scenario { ..at_the_colony([leaver(), sitter(140, 0, 2, 30)]), seed: 22 })
    == """
      Flights counted: 0 to 2 (0 to 1 heard reaching the colony)
        possible duplicate: T8 may be the bird of T6
        ambiguous crossing: T6 and T8, 0:00:20 to 0:00:20, near (262, 3)
        possible resident: T6
        possible resident: T8
      Birds simulated: 2 (2 heard)

      Track  First heard       Last heard          Readings  Colony  Marks                           Owners
      T6     0:00:15 (195, 8)  0:00:27 (142, -13)         4  yes     crossing? resident?             0
      T8     0:00:20 (262, 3)  0:00:30 (387, 4)           3  no      duplicate? crossing? resident?  0

      """
      + quiet_sentry
}

// After a call from the colony's edge, T1 begins a metre too far out, and T3 a second too late.
test "the JSON's count ends with the possible residents, and each limit includes its edge" {
  calls = [(0, 150, 0), (300, 0, 351), (600, 350, 0), (601, -350, 0)]
  scenario = Scenario {
    ..at_the_colony(calls.map(((time, x, y)) => sitter(x, y, time, time + 1))),
    duration: 700,
    assumptions: Assumptions { reading_error: 0 },
  }

  expect json.encode(Report(run(scenario)).count)
    == `{"fewest":2,"most":3,"reached_colony":0,"reached_colony_most":0,"doubtful_arrivals":[],`
      + `"possible_duplicates":[{"track":2,"earlier":1}],"ambiguous_crossings":[],`
      + `"possible_residents":[2]}`
}

test "a track that begins close in, and ends on another bird's call, is a possible resident" {
  text = printed(invent(Recipe { seed: 896, posts: 13, birds: 8, crashes: 3 }))
  expect text.starts_with("Flights counted: 8 to 9 (8 to 9 heard reaching the colony)\n")
  expect text.contains("  possible resident: T314\n")
}

test "a second track that a sentry begins for a passer-by is never a sure arrival" {
  scenario = colony_night([passer_by(), sitter(1600, 100, 0, 400)])
  posts = scenario.posts.map(site => Site { ..site, sentry: true })
  counts =
    List.filled_by(100, at => Report(run(Scenario { ..scenario, posts, seed: 1 + at })).count)
  expect counts.all(count => count.doubtful_arrivals.size == 1 and count.reached_colony == 0)
  expect counts.count(count => count.reached_colony_most > 1) == 48
}

test "possible residents add to neither of a season's low ends" {
  coast = at_the_colony([])
  season = Season {
    colony: coast.colony,
    posts: coast.posts,
    nights: [
      Plan { duration: 100, birds: two_sitters() },
      Plan { duration: 100, seed: 1, birds: [leaver()] },
    ],
  }

  expect season_text(SeasonReport(season), season) == """
    Season's flights: 1 to 6 (1 to 5 heard reaching the colony)
    Whole nights: 2 of 2 (0.5 to 2.5 arrivals a night)

    Night  Flights  Arrivals   Energy  Down too long
    1      1 to 5   1 to 5    6.000 J  -
    2      0 to 1   0         6.000 J  -

    Post      Used   Gained        Left  First flat
    0     12.000 J  0.000 J  9988.000 J  -

    """
}

// From one spot to another, with neither over `reach` from the centre on either axis.
fn draw_wanderer(reach: Int, edit rng: random.Rng) -> Bird {
  from = between(1, 400, edit rng)
  route = [from, from + between(1, 400, edit rng)].map(time => {
    (time, between(-reach, reach, edit rng), between(-reach, reach, edit rng))
  })

  Bird { ..flight(route), calls_every: between(1, 60, edit rng) }
}

// Up to three more posts stand around the sentry, and the radio may lose messages.
fn draw_night(birds: [Bird], edit rng: random.Rng) -> Scenario {
  scenario = at_the_colony(birds)
  others = List.filled_by(rng.below(4), _ => Site {
    position: point(between(-400, 400, edit rng), between(-400, 400, edit rng)),
    sentry: rng.below(2) == 0,
  })

  Scenario {
    ..scenario,
    seed: rng.below(1_000_000),
    duration: 800,
    radio: Conditions { loss: 20 * rng.below(3), handover_loss: 40 * rng.below(3) },
    posts: scenario.posts + others,
  }
}

// These two go by what the birds really did, and not by the rule.
test "birds that stay around a colony where one is calling are no sure flight or arrival" (
  seed: Int,
) {
  set_time_limit(120s)
  var rng = random.new(seed)
  for _ in 0..5 {
    inside = Bird {
      ..sitter(between(-150, 150, edit rng), 0, 0, 800),
      calls_every: between(1, 300, edit rng),
    }

    around = List.filled_by(between(1, 6, edit rng), _ => draw_wanderer(230, edit rng))
    count = Report(run(draw_night([inside] + around[..], edit rng))).count
    expect (count.fewest, count.reached_colony) == (0, 0)
  }
}

test "a bird that's steadily heard as it flies out to sea is no sure flight or arrival" (
  seed: Int,
) {
  set_time_limit(120s)
  var rng = random.new(seed)
  for _ in 0..5 {
    sets_off = between(1, 100, edit rng)
    out = (sets_off + between(25, 80, edit rng), between(-100, 100, edit rng), 400)
    bird = Bird {
      ..flight([(0, 0, 0), (sets_off, 0, 0), out]),
      calls_every: between(1, 8, edit rng),
    }

    count = Report(run(Scenario { ..draw_night([bird], edit rng), radio: Conditions {} })).count
    expect (count.fewest, count.most, count.reached_colony) == (0, 1, 0)
  }
}

test "the report marks just the tracks that the rule calls possible residents" (seed: Int) {
  set_time_limit(120s)
  var rng = random.new(seed)
  for _ in 0..5 {
    birds = List.filled_by(between(1, 6, edit rng), _ => draw_wanderer(450, edit rng))
    night = run(Scenario {
      ..draw_night(birds, edit rng),
      colony: Colony { position: point(20, -30), radius: 50 * rng.below(5) },
      assumptions: Assumptions {
        reading_error: 10 * rng.below(4),
        same_bird_within: rng.below(100),
        fewest_readings: between(1, 3, edit rng),
      },
    })

    report = Report(night)
    marked = text_of(report, night)
      .lines()
      .filter_map(line => (try line.strip_prefix("  possible resident: T")).to_int())
    expect marked == plain_residents(report.tracks, night).map(track => Int(track))
  }
}

// README.md gives the figures of these three as limits of the rule, so change it with them.
test "a resident's first track can go unmarked, and so can all of those that begin further out" {
  (x, figures) = each((200, "1 to 180 (1 to 180"), (400, "180 (1 to 180"))
  birds = [Bird { ..sitter(x, 0, 0, 3600), calls_every: 20 }, sitter(100, 0, 2, 3600)]
  expect printed(Scenario { ..at_the_colony(birds), duration: 3600 })
    .starts_with("Flights counted: {figures} heard")
}

test "a real arrival that's first heard close in is marked, if it comes soon after another" {
  birds = List.filled_by(10, at => flight([(300 * at, 900, 0), (300 * at + 60, 0, 0)]))
  posts = [Site { position: point(0, 0), range: 300, sentry: true }]
  expect printed(Scenario { ..at_the_colony(birds), posts, duration: 3000 })
    .starts_with("Flights counted: 1 to 10 (1 to 10 heard")
}

test "twenty birds that sit around the colony all night still swell the high ends" {
  set_time_limit(120s)
  made = invent(Recipe { seed: 1, posts: 13, birds: 100, crashes: 3 })
  centre = made.colony.position
  var rng = random.new(1), birds = copy made.birds
  while birds.size < 120 {
    spot = point(centre.x + between(-200, 200, edit rng), centre.y + between(-200, 200, edit rng))
    if not centre.is_within(200, spot) { continue }
    birds.push(Bird { ..sitter(spot.x, spot.y, 0, 36_000), calls_every: between(10, 30, edit rng) })
  }

  expect printed(Scenario { ..made, birds, duration: 36_000 }).lines()[0]
    == "Flights counted: 98 to 5452 (84 to 5449 heard reaching the colony)"
}
