// Whole nights, held against the rules in NOTES.md and against what the birds really did.
import ./battery { Millijoules, Power }
import ./birds { Bird, Period, Waypoint }
import ./coast { Colony, Site }
import ./invent { Recipe, invent }
import ./night { run }
import ./plain_doubts { plain_doubts }
import ./plain_night { Account, PlainNight }
import ./plain_residents { plain_residents }
import ./printing { text_of }
import ./radio { Conditions, Percent }
import ./samples { flight, point, straight_coast }
import ./scenario { Crash, Scenario }
import ./search { Assumptions, Trail }

// The report's tracks that reach the colony are those that the log follows in, and they end there.
fn check_arrivals(night: Night, report: Report) {
  for track in report.tracks {
    is_followed_in = night.events.any(event => event.action == :arrived(track.id))
    last = track.readings[track.readings.size - 1]
    expect track.reached_colony == is_followed_in
    expect night.scenario.colony.contains(last.position) == is_followed_in
  }

  expect report.count.doubtful_arrivals == plain_doubts(report.tracks, night)
  expect report.count.possible_residents == plain_residents(report.tracks, night)

  // The printed figure goes up to every track that the log follows in, even one that was withdrawn.
  followed_in = Set.of(night.events.filter_map(event => {
    if event.action is :arrived(track) { track } else { none }
  }))

  figure =
    text_of(report, night).lines()[0].cut_last('(').1 else panic("the arrivals are in brackets")
  expect " {figure}".ends_with(" {followed_in.size} heard reaching the colony)")
}

// Gives the same number to tracks that possible duplicates link.
fn number_birds(report: Report) -> Map<TrackId, Int> {
  var birds = Map.of(report.tracks, track => (track.id, Int(track.id)))
  for _ in report.tracks {
    for mark in report.count.possible_duplicates {
      bird = min(birds[mark.track], birds[mark.earlier])
      for track in [mark.track, mark.earlier] { birds[track] = bird }
    }
  }

  birds
}

// The low ends and the most arrivals, worked out again from the tracks and the marks.
fn check_figures(report: Report, residents: [TrackId]) {
  birds = number_birds(report)
  flights = report.tracks.filter(track => not residents.has(track.id))
  expect report.count.fewest == Set.of(flights.map(track => birds[track.id])).size
  sure = flights.filter(
    track => track.reached_colony and not report.count.doubtful_arrivals.has(track.id)
  )
  expect report.count.reached_colony == Set.of(sure.map(track => birds[track.id])).size
  expect report.count.reached_colony_most == report.tracks.count(track => track.reached_colony)
}

// Whether a reading was inside the search for a track, while that was still being followed.
fn is_in_search(reading: Reading, track: TrackReport, assumptions: Assumptions) -> Bool {
  first = track.readings[0]
  var trail = Trail(first)
  for next in track.readings[1..] {
    if next.time < reading.time { expect trail.add(next, assumptions.max_speed) }
  }

  is_over = if track.reached_colony {
    track.readings.all(other => other.time < reading.time)
  } else {
    trail.is_lost(reading.time, assumptions)
  }

  first.time <= reading.time and not is_over and trail.covers(reading, assumptions)
}

// Two tracks that could have had the same reading are marked as crossing, or as one bird.
fn check_marks(report: Report, assumptions: Assumptions) {
  birds = number_birds(report)
  crossings = report.count.ambiguous_crossings.flat_map(mark => [
    (mark.one, mark.other),
    (mark.other, mark.one),
  ])
  for track in report.tracks {
    for rival in report.tracks {
      if birds[track.id] == birds[rival.id] or crossings.has((track.id, rival.id)) { continue }
      expect not track.readings.any(reading => is_in_search(reading, rival, assumptions))
    }
  }
}

// The tracks that have readings of two birds, and no mark to say that they may.
fn unmarked_mixes(night: Night, report: Report) -> Int {
  marked = report.count.ambiguous_crossings.flat_map(crossing => [crossing.one, crossing.other])
    + report.count.possible_duplicates.flat_map(duplicate => [duplicate.track, duplicate.earlier])
  report.tracks.count(track => {
    birds = Set.of(track.readings.map(reading => night.calls[Int(reading.id)].bird))
    birds.size != 1 and not marked.has(track.id)
  })
}

// The report has what each post was charged for every second and every message.
fn check_energy(energy: Energy, accounts: [Account], charges: [Millijoules]) {
  expect energy.posts == List.filled_by(accounts.size, post => PostEnergy {
    post,
    sleeping: accounts[post].sleeping,
    listening: accounts[post].listening,
    sending: accounts[post].sending,
    is_flat: accounts[post].is_flat,
  })

  expect energy.total == accounts.sum(post => post.sleeping + post.listening + post.sending)
  expect energy.posts.all(
    post => post.sleeping + post.listening + post.sending <= charges[post.post]
  )
}

// No post has carried a track on after a longer silence than the scenario allows. A tentative track
// is allowed a third of it.
fn check_silences(night: Night) {
  patience = night.scenario.assumptions.give_up_after
  for station in night.stations {
    for track in station.post.held_tracks() {
      recent = station.post.notice_of(track).trail.recent
      for at in 1..recent.size {
        expect recent[at].time - recent[at - 1].time
          <= if recent.size < 4 { patience / 3 } else { patience }
      }
    }
  }
}

// A post's last line says that it ran out of energy if it did, and no other line says so.
fn check_last_lines(night: Night) {
  for id, station in night.stations {
    lines = night.events.filter(event => event.post == id)
    expect lines.find_where(event => event.action is :went_flat)
      == if station.battery.is_flat { some(lines.size - 1) } else { none }
  }
}

fn check_rules(scenario: Scenario) {
  check_rules_on(scenario, List.filled(scenario.posts.size, scenario.power.battery))
}

// Runs a night, and checks each rule that holds whatever the birds and the faults are.
fn check_rules_on(scenario: Scenario, charges: [Millijoules]) {
  var night = Night(scenario, charges), plain = PlainNight(scenario, charges)
  var begun = List<TrackId>(), events_seen = 0
  while not night.is_over() {
    night.step()
    plain.follow(night)
    check_silences(night)
    for event in night.events[events_seen..] {
      if event.action is :began(track) { begun.push(track) }
      if event.action is :withdrew(track, _) { begun.retain(other => other != track) }
    }

    events_seen = night.events.size
    for track in begun {
      expect night.stations.count(station => station.post.owns(track)) <= 1
    }
  }

  // Only a reading begins a track, so the handovers have added none.
  gathered = night.final_tracks().tracks
  expect gathered.map(track => track.id) == begun.sorted_by(track => Int(track))

  // The report has them all, but for the short ones that no post followed in.
  short = gathered
    .filter(track => track.readings.size < scenario.assumptions.fewest_readings)
    .map(track => track.id)
    .filter(track => not night.events.any(event => event.action == :arrived(track)))
  begun.retain(track => not short.has(track))
  report = Report(night)
  expect report.tracks.map(track => track.id) == begun.sorted_by(track => Int(track))
  expect report.count.most == begun.size and report.left_out(night) == short.size
  residents = plain_residents(report.tracks, night)
  expect min(begun.size - residents.size, 1) <= report.count.fewest
    and report.count.reached_colony <= report.count.fewest

  check_figures(report, residents)
  check_marks(report, scenario.assumptions)
  check_energy(report.energy, plain.accounts, charges)
  check_arrivals(night, report)
  check_last_lines(night)

  // The posts keep readings apart by themselves, before the cards are gathered.
  filed =
    night.stations.flat_map(station => station.post.card.filed).map(filing => filing.reading.id)
  expect Set.of(filed).size == filed.size

  var used = Set<Int>()
  for track in report.tracks {
    expect Int(track.readings[0].id) == Int(track.id)
    for at, reading in track.readings {
      expect reading == night.calls[Int(reading.id)].reading and not used.has(Int(reading.id))
      used.add(Int(reading.id))
      for earlier in track.readings[..at] {
        expect not scenario.colony.contains(earlier.position)
        metres = F64(reading.position.x - earlier.position.x)
          .hypot(F64(reading.position.y - earlier.position.y))
        expect metres <= F64(scenario.assumptions.max_speed * (reading.time - earlier.time))
      }
    }
  }
}

type Few = Int where 0 <= it <= 6
type Seconds = Int where 1 <= it <= 120
type Step = Int where -8 <= it <= 8

data Faults { loss: Percent, handover_loss: Percent, repeats: Percent, extra_delay: Few }

fn Faults.conditions(self) -> Conditions {
  Conditions {
    loss: @loss,
    handover_loss: @handover_loss,
    repeats: @repeats,
    longest_delay: 1 + @extra_delay,
  }
}

test "the rules hold on made-up nights, whatever fails" (
  seed: Int,
  faults: Faults,
  crashes: Few,
  is_weak: Bool,
) {
  set_time_limit(120s)
  made = invent(Recipe { seed, posts: 6, birds: 3, crashes })
  check_rules(Scenario {
    ..made,
    radio: faults.conditions(),
    power: Power { battery: if is_weak { 15_000 } else { 10_000_000 } },
  })
}

// A battery lasts for up to 10 minutes of listening, so posts run low and flat at different times.
test "the rules hold whatever things cost, as the batteries run out" (
  seed: Int,
  faults: Faults,
  crashes: Few,
  costs: [Percent; 3],
  lasts: Seconds,
) {
  set_time_limit(120s)
  [sleeping, listening, sending] = costs
  check_rules(Scenario {
    ..invent(Recipe { seed, posts: 6, birds: 3, crashes }),
    radio: faults.conditions(),
    power: Power { battery: 5 * lasts * max(listening, 1), sleeping, listening, sending },
  })
}

// Each post begins with up to a fifth of a battery, so some are low or empty from dusk.
test "the rules hold whatever is left in the batteries at dusk" (
  seed: Int,
  faults: Faults,
  crashes: Few,
  shares: [Percent; 6],
) {
  set_time_limit(120s)
  scenario = Scenario {
    ..invent(Recipe { seed, posts: 6, birds: 3, crashes }),
    radio: faults.conditions(),
    power: Power { battery: 200_000 },
  }

  check_rules_on(scenario, shares.map(share => 400 * share))
}

// Every battery gives out within the first minute, while tracks are being withdrawn, handed over
// and followed in.
test "running out of energy is a post's last line, whatever it was doing" (
  seed: Int,
  faults: Faults,
  sending: Percent,
) {
  set_time_limit(120s)
  for battery in 0..3600 by 60 {
    check_last_lines(run(Scenario {
      seed,
      duration: 70,
      power: Power { battery, sending },
      radio: faults.conditions(),
      colony: Colony { position: point(600, 0) },
      posts: List.filled_by(4, id => Site { position: point(200 * id, 0), sentry: true }),
      birds: [0, 10].map(start => flight([(start, 0, 20 * start), (start + 40, 600, 0)])),
    }))
  }
}

// Posts may share a spot, and birds may hover, turn back, break the speed limit or fly through the
// colony.
test "the rules hold for any layout and any flights" (
  faults: Faults,
  assumptions: Assumptions,
  sites: [(Step, Step, Bool); 4],
  routes: [[(Seconds, Step, Step); 3]; 3],
  outages: [(Few, Seconds, Seconds); 2],
) {
  set_time_limit(120s)
  birds = routes.map(legs => {
    var route = List<Waypoint>(), time = -1
    for (seconds, x, y) in legs {
      time += seconds
      route.push(Waypoint { time, position: point(100 * x, 100 * y) })
    }

    Bird { route }
  })

  scenario = Scenario {
    duration: 300,
    assumptions,
    radio: faults.conditions(),
    colony: Colony { position: point(600, 0) },
    posts: sites.map(((x, y, sentry)) => Site { position: point(100 * x, 100 * y), sentry }),
    birds,
    crashes: outages.map(((post, from, seconds)) => Crash {
      post: post % 4,
      down: Period { from, until: from + seconds },
    }),
  }

  // Most drawn values leave out most tracks, so the night is also checked with all of them.
  check_rules(scenario)
  check_rules(Scenario {
    ..scenario,
    assumptions: Assumptions { ..assumptions, fewest_readings: 1 },
  })
}

// Tracks begin so near the colony that they arrive while they're tentative, and can be withdrawn.
test "the rules hold for birds that are first heard just outside the colony" (
  seed: Int,
  faults: Faults,
  starts: [(Few, Step, Few); 3],
  sitter: (Step, Step, Few),
) {
  set_time_limit(120s)
  landing = starts.map(((start, y, calls_every)) => Bird {
    ..flight([(5 * start, 210, 15 * y), (5 * start + 14, 400, 0), (60, 400, 0)]),
    calls_every: 1 + calls_every,
  })

  (x, y) = (400 + 20 * sitter.0, 20 * sitter.1)
  check_rules(Scenario {
    seed,
    duration: 60,
    radio: faults.conditions(),
    colony: Colony { position: point(400, 0) },
    posts: List.filled_by(4, id => Site { position: point(100 * id, 0), sentry: true }),
    birds: landing[..] + [Bird { ..flight([(0, x, y), (60, x, y)]), calls_every: 1 + sitter.2 }],
  })
}

// Posts go down during the first bird's flight, and come back during the second's.
test "however long posts are down, no track joins birds that fly 10 minutes apart" (
  outages: [(Seconds, Seconds); 4],
  faults: Faults,
  calls_every: Few,
) {
  set_time_limit(120s)
  coast = straight_coast(6)
  night = run(Scenario {
    duration: 900,
    radio: faults.conditions(),
    colony: coast.colony,
    posts: coast.sites.map(site => Site { ..site, sentry: true }),
    birds: [0, 720].map(start => Bird {
      ..flight([(start, 0, 0), (start + 120, 1900, 0)]),
      calls_every: 1 + calls_every,
    }),
    crashes: List.filled_by(4, post => Crash {
      post,
      down: Period { from: outages[post].0, until: 720 + outages[post].1 },
    }),
  })

  for track in Report(night).tracks {
    expect Set.of(track.readings.map(reading => night.calls[Int(reading.id)].bird)).size == 1
  }
}

test "a lone bird counts the same, however often its handovers are lost, retried and repeated" {
  made = invent(Recipe { seed: each(0..20), posts: 13, birds: 1, crashes: 0 })
  calm = Report(run(Scenario { ..made, radio: Conditions {} }))
  for handover_loss in [50, 85, 100] {
    rough = Report(run(Scenario { ..made, radio: Conditions { handover_loss, repeats: 50 } }))
    expect rough.handovers.retries > 0 and calm.handovers.retries == 0
    expect (rough.count.fewest, rough.count.most) == (calm.count.fewest, calm.count.most)
  }
}

test "the count has the birds that were heard within its range, and marks the tracks that mix birds" {
  night = run(invent(Recipe { seed: each(0..40), posts: 13, birds: 8, crashes: 3 }))
  report = Report(night)
  expect report.count.fewest <= report.truth.birds_heard <= report.count.most
  expect unmarked_mixes(night, report) == 0
}

test "a flight that reaches the colony during a handover ends with its first reading there" {
  report = Report(run(invent(Recipe { seed: 0, posts: 13, birds: 8, crashes: 3 })))
  track = report.tracks.first_where(track => track.id == TrackId(10)) else panic("T10 is counted")
  expect track.reached_colony and track.readings[track.readings.size - 1].time == 442
}

test "a flight that a new owner follows in has arrived, and no later one is taken for its bird" {
  report = Report(run(invent(Recipe { seed: 185, posts: 13, birds: 8, crashes: 3 })))
  count = report.count
  expect report.tracks[0].id == TrackId(0) and report.tracks[0].reached_colony
  expect (count.fewest, count.most, count.reached_colony) == (8, 8, 8)
  expect count.possible_duplicates.is_empty()
}

test "on 1,000 made-up nights, tracks stop at the colony, and the range nearly always holds" {
  set_time_limit(120s)
  var held = 0, mixes = 0, low_ends = 0, high_ends = 0, heard_inside = 0
  var nights_over = 0, nights_under = 0, residents = 0
  for seed in 0..1000 {
    scenario = invent(Recipe { seed, posts: 13, birds: 8, crashes: 3 })
    night = run(scenario)
    report = Report(night)
    check_arrivals(night, report)
    if report.count.fewest <= report.truth.birds_heard <= report.count.most { held += 1 }
    mixes += unmarked_mixes(night, report)
    residents += report.count.possible_residents.size

    inside = night.calls.filter(call => scenario.colony.contains(call.reading.position))
    birds_inside = Set.of(inside.map(call => call.bird)).size
    low_ends += report.count.reached_colony
    high_ends += report.count.reached_colony_most
    heard_inside += birds_inside
    if report.count.reached_colony > birds_inside { nights_over += 1 }
    if report.count.reached_colony_most < birds_inside { nights_under += 1 }
    for track in report.tracks {
      before_last = track.readings[..track.readings.size - 1]
      expect not before_last.any(reading => scenario.colony.contains(reading.position))
    }
  }

  // README.md quotes these, so change it with them.
  expect (held, mixes, residents) == (998, 12, 32)
  expect (low_ends, high_ends, heard_inside) == (7567, 7834, 7778)
  expect (nights_over, nights_under) == (45, 36)
}
