// Whole nights, held against the rules and against what the birds really did.
import ./battery { Power }
import ./birds { Bird, Period, Waypoint }
import ./coast { Colony, Site }
import ./invent { Recipe, invent }
import ./night { run }
import ./night_checks {
  check_arrivals, check_doubts, check_last_lines, check_residents, check_rules, check_rules_on,
}
import ./radio { Conditions, Percent }
import ./samples { flight, point, straight_coast }
import ./scenario { Crash, Scenario }
import ./search { Assumptions }

type Few = Int where 0 <= it <= 6
type Seconds = Int where 1 <= it <= 120
type Step = Int where -8 <= it <= 8

data Faults { loss: Percent, handover_loss: Percent, repeats: Percent, extra_delay: Few }

fn Faults.conditions(self) -> Conditions {
  Conditions {
    loss: @loss,
    handover_loss: @handover_loss,
    repeats: @repeats,
    longest_delay: 1 + @extra_delay,
  }
}

test "the rules hold on made-up nights, whatever fails" (
  seed: Int,
  faults: Faults,
  crashes: Few,
  is_weak: Bool,
) {
  set_time_limit(120s)
  made = invent(Recipe { seed, posts: 6, birds: 3, crashes })
  check_rules(Scenario {
    ..made,
    radio: faults.conditions(),
    power: Power { battery: if is_weak { 15_000 } else { 10_000_000 } },
  })
}

// A battery lasts for up to 10 minutes of listening, so posts run low and flat at different times.
test "the rules hold whatever things cost, as the batteries run out" (
  seed: Int,
  faults: Faults,
  crashes: Few,
  costs: [Percent; 3],
  lasts: Seconds,
) {
  set_time_limit(120s)
  [sleeping, listening, sending] = costs
  check_rules(Scenario {
    ..invent(Recipe { seed, posts: 6, birds: 3, crashes }),
    radio: faults.conditions(),
    power: Power { battery: 5 * lasts * max(listening, 1), sleeping, listening, sending },
  })
}

// Each post begins with up to a fifth of a battery, so some are low or empty from dusk.
test "the rules hold whatever is left in the batteries at dusk" (
  seed: Int,
  faults: Faults,
  crashes: Few,
  shares: [Percent; 6],
) {
  set_time_limit(120s)
  scenario = Scenario {
    ..invent(Recipe { seed, posts: 6, birds: 3, crashes }),
    radio: faults.conditions(),
    power: Power { battery: 200_000 },
  }

  check_rules_on(scenario, shares.map(share => 400 * share))
}

// Every battery gives out within the first minute, while tracks are being withdrawn, handed over
// and followed in.
test "running out of energy is a post's last line, whatever it was doing" (
  seed: Int,
  faults: Faults,
  sending: Percent,
) {
  set_time_limit(120s)
  for battery in 0..3600 by 60 {
    check_last_lines(run(Scenario {
      seed,
      duration: 70,
      power: Power { battery, sending },
      radio: faults.conditions(),
      colony: Colony { position: point(600, 0) },
      posts: List.filled_by(4, id => Site { position: point(200 * id, 0), sentry: true }),
      birds: [0, 10].map(start => flight([(start, 0, 20 * start), (start + 40, 600, 0)])),
    }))
  }
}

// Posts may share a spot, and birds may hover, turn back, break the speed limit or fly through the
// colony.
test "the rules hold for any layout and any flights" (
  faults: Faults,
  assumptions: Assumptions,
  sites: [(Step, Step, Bool); 4],
  routes: [[(Seconds, Step, Step); 3]; 3],
  outages: [(Few, Seconds, Seconds); 2],
) {
  set_time_limit(120s)
  birds = routes.map(legs => {
    var route = List<Waypoint>(), time = -1
    for (seconds, x, y) in legs {
      time += seconds
      route.push(Waypoint { time, position: point(100 * x, 100 * y) })
    }

    Bird { route }
  })

  scenario = Scenario {
    duration: 300,
    assumptions,
    radio: faults.conditions(),
    colony: Colony { position: point(600, 0) },
    posts: sites.map(((x, y, sentry)) => Site { position: point(100 * x, 100 * y), sentry }),
    birds,
    crashes: outages.map(((post, from, seconds)) => Crash {
      post: post % 4,
      down: Period { from, until: from + seconds },
    }),
  }

  // Most drawn values leave out most tracks, so the night is also checked with all of them.
  check_rules(scenario)
  check_rules(Scenario {
    ..scenario,
    assumptions: Assumptions { ..assumptions, fewest_readings: 1 },
  })
}

// Tracks begin so near the colony that they arrive while they're tentative, and can be withdrawn.
test "the rules hold for birds that are first heard just outside the colony" (
  seed: Int,
  faults: Faults,
  starts: [(Few, Step, Few); 3],
  sitter: (Step, Step, Few),
) {
  set_time_limit(120s)
  landing = starts.map(((start, y, calls_every)) => Bird {
    ..flight([(5 * start, 210, 15 * y), (5 * start + 14, 400, 0), (60, 400, 0)]),
    calls_every: 1 + calls_every,
  })

  (x, y) = (400 + 20 * sitter.0, 20 * sitter.1)
  check_rules(Scenario {
    seed,
    duration: 60,
    radio: faults.conditions(),
    colony: Colony { position: point(400, 0) },
    posts: List.filled_by(4, id => Site { position: point(100 * id, 0), sentry: true }),
    birds: landing[..] + [Bird { ..flight([(0, x, y), (60, x, y)]), calls_every: 1 + sitter.2 }],
  })
}

// Posts go down during the first bird's flight, and come back during the second's.
test "however long posts are down, no track joins birds that fly 10 minutes apart" (
  outages: [(Seconds, Seconds); 4],
  faults: Faults,
  calls_every: Few,
) {
  set_time_limit(120s)
  coast = straight_coast(6)
  night = run(Scenario {
    duration: 900,
    radio: faults.conditions(),
    colony: coast.colony,
    posts: coast.sites.map(site => Site { ..site, sentry: true }),
    birds: [0, 720].map(start => Bird {
      ..flight([(start, 0, 0), (start + 120, 1900, 0)]),
      calls_every: 1 + calls_every,
    }),
    crashes: List.filled_by(4, post => Crash {
      post,
      down: Period { from: outages[post].0, until: 720 + outages[post].1 },
    }),
  })

  for track in Report(night).tracks {
    expect Set.of(track.readings.map(reading => night.calls[Int(reading.id)].bird)).size == 1
  }
}

test "a lone bird counts the same, however often its handovers are lost, retried and repeated" {
  made = invent(Recipe { seed: each(0..20), posts: 13, birds: 1, crashes: 0 })
  calm = Report(run(Scenario { ..made, radio: Conditions {} }))
  for handover_loss in [50, 85, 100] {
    rough = Report(run(Scenario { ..made, radio: Conditions { handover_loss, repeats: 50 } }))
    expect rough.handovers.retries > 0 and calm.handovers.retries == 0
    expect (rough.count.fewest, rough.count.most) == (calm.count.fewest, calm.count.most)
  }
}

// The tracks that have readings of two birds, and no mark to say that they may.
fn unmarked_mixes(night: Night, report: Report) -> Int {
  marked = report.count.ambiguous_crossings.flat_map(crossing => [crossing.one, crossing.other])
    + report.count.possible_duplicates.flat_map(duplicate => [duplicate.track, duplicate.earlier])
  report.tracks.count(track => {
    birds = Set.of(track.readings.map(reading => night.calls[Int(reading.id)].bird))
    birds.size != 1 and not marked.has(track.id)
  })
}

test "the count has the birds that were heard within its range, and marks the tracks that mix birds" {
  night = run(invent(Recipe { seed: each(0..40), posts: 13, birds: 8, crashes: 3 }))
  report = Report(night)
  expect report.count.fewest <= report.truth.birds_heard <= report.count.most
  expect unmarked_mixes(night, report) == 0
}

test "a flight that reaches the colony during a handover ends with its first reading there" {
  report = Report(run(invent(Recipe { seed: 0, posts: 13, birds: 8, crashes: 3 })))
  track = report.tracks.first_where(track => track.id == TrackId(10)) else panic("T10 is counted")
  expect track.reached_colony and track.readings[track.readings.size - 1].time == 442
}

test "a flight that a new owner follows in has arrived, and no later one is taken for its bird" {
  report = Report(run(invent(Recipe { seed: 185, posts: 13, birds: 8, crashes: 3 })))
  count = report.count
  expect report.tracks[0].id == TrackId(0) and report.tracks[0].reached_colony
  expect (count.fewest, count.most, count.reached_colony) == (8, 8, 8)
  expect count.possible_duplicates.is_empty()
}

test "on 1,000 made-up nights, tracks stop at the colony, and the range nearly always holds" {
  set_time_limit(120s)
  var held = 0, mixes = 0, low_ends = 0, high_ends = 0, heard_inside = 0
  var nights_over = 0, nights_under = 0, residents = 0
  for seed in 0..1000 {
    scenario = invent(Recipe { seed, posts: 13, birds: 8, crashes: 3 })
    night = run(scenario)
    report = Report(night)
    check_arrivals(night, report)
    check_doubts(night, report)
    check_residents(night, report)
    if report.count.fewest <= report.truth.birds_heard <= report.count.most { held += 1 }
    mixes += unmarked_mixes(night, report)
    residents += report.count.possible_residents.size

    inside = night.calls.filter(call => scenario.colony.contains(call.reading.position))
    birds_inside = Set.of(inside.map(call => call.bird)).size
    low_ends += report.count.reached_colony
    high_ends += report.count.reached_colony_most
    heard_inside += birds_inside
    if report.count.reached_colony > birds_inside { nights_over += 1 }
    if report.count.reached_colony_most < birds_inside { nights_under += 1 }
    for track in report.tracks {
      before_last = track.readings[..track.readings.size - 1]
      expect not before_last.any(reading => scenario.colony.contains(reading.position))
    }
  }

  // README.md quotes these, so change it with them.
  expect (held, mixes, residents) == (998, 12, 32)
  expect (low_ends, high_ends, heard_inside) == (7567, 7834, 7778)
  expect (nights_over, nights_under) == (45, 36)
}
