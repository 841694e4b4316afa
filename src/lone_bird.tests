// A lone bird that's steadily heard counts once, however it turns and whatever happens to its
// handovers.
import random
import ./birds { Bird, Period, Waypoint }
import ./coast { Colony, Site }
import ./geometry { Point }
import ./night { run }
import ./radio { Conditions, Percent }
import ./report { Report }
import ./samples { calm_night, flight, one_of, point }
import ./scenario { Scenario }

fn expect_one_bird(report: Report) {
  count = report.count
  expect (count.fewest, count.most, report.tracks.size) == (1, 1, 1)
  expect count.possible_duplicates.is_empty() and count.ambiguous_crossings.is_empty()
  expect count.possible_residents.is_empty()
}

fn expect_one_arrival(report: Report) {
  expect_one_bird(report)
  expect report.count.reached_colony == 1 and report.tracks[0].reached_colony
  expect report.count.reached_colony_most == 1 and report.count.doubtful_arrivals.is_empty()
}

// The coast runs east for 1,200 m, and then north for 1,200 m to the colony.
fn headland(birds: [Bird], handover_loss: Percent) -> Scenario {
  places = [(0, 0), (400, 0), (800, 0), (1200, 0), (1200, 400), (1200, 800), (1200, 1200)]
  Scenario {
    duration: 300,
    radio: Conditions { handover_loss },
    colony: Colony { position: point(1200, 1200) },
    posts: places.map(((x, y)) => Site { position: point(x, y), sentry: x == 0 }),
    birds: copy birds,
  }
}

fn round_the_corner(start: Int, seconds_a_leg: Int) -> Bird {
  flight([(start, 0, 0), (start + seconds_a_leg, 1200, 0), (start + 2 * seconds_a_leg, 1200, 1200)])
}

test "a bird that rounds a headland counts once, however many handovers are lost" {
  report = Report(run(headland([round_the_corner(0, 92)], each(0, 20, 50, 85, 100))))
  expect_one_bird(report)
  expect report.count.reached_colony == 1
}

test "a bird that doubles back counts once" {
  bird = flight([(0, 0, 0), (80, 1200, 0), (120, 600, 0), (160, 1200, 0), (240, 1200, 1200)])
  expect_one_bird(Report(run(Scenario { ..headland([bird], each(0, 85, 100)), duration: 400 })))
}

test "a bird that two sentries first hear just before dawn counts once" {
  scenario = headland([flight([(each(298, 299), 1200, 200), (360, 1200, 1200)])], 0)
  posts = scenario.posts.map(site => Site { ..site, sentry: true })
  expect_one_bird(Report(run(Scenario { ..scenario, posts })))
}

test "two birds that round a headland half a minute apart are still two" {
  birds = [round_the_corner(0, 92), round_the_corner(30, 92)]
  count = Report(run(headland(birds, each(0, 85)))).count
  expect (count.fewest, count.reached_colony) == (2, 2)
}

test "two birds that are 7 seconds apart, and seldom call, aren't taken for one that zigzags" {
  birds = [0, 7].map(start => Bird { ..round_the_corner(start, 92), calls_every: 10 })
  scenario = headland(birds, each(0, 85))
  for seed in 1..=100 {
    expect Report(run(Scenario { ..scenario, seed })).count.most >= 2
  }
}

test "a bird that calls every 5 seconds arrives, however many handovers are lost" {
  scenario = headland([round_the_corner(0, 80)], each(0, 20, 50, 85, 100))
  for seed in 1..=100 {
    expect_one_arrival(Report(run(Scenario { ..scenario, seed })))
  }
}

test "a bird that calls only once in the colony arrives" {
  bird = Bird { ..round_the_corner(0, 99), calls_every: 10 }
  scenario = headland([bird], each(0, 20, 50, 85, 100))
  for seed in 1..=100 {
    report = Report(run(Scenario { ..scenario, seed }))
    expect_one_arrival(report)
    expect report.tracks[0].readings.last()?.time == 190
  }
}

test "a bird that calls every second, and leaves earshot 128 m from the centre, arrives" {
  scenario = Scenario {
    duration: 60,
    colony: Colony { position: point(400, 0) },
    posts: [Site { position: point(0, 0), range: 272, sentry: true }],
    birds: [Bird { ..flight([(0, 0, 0), (16, 272, 0), (24, 400, 0)]), calls_every: 1 }],
  }

  for seed in 1..=100 {
    expect_one_arrival(Report(run(Scenario { ..scenario, seed })))
  }
}

test "a bird that turns back short of the colony doesn't arrive" {
  bird = flight([(0, 0, 0), (80, 1200, 0), (145, 1200, 975), (210, 1200, 0)])
  scenario = Scenario { ..headland([bird], each(0, 50)), duration: 400 }
  for seed in 1..=100 {
    report = Report(run(Scenario { ..scenario, seed }))
    expect_one_bird(report)
    expect report.count.reached_colony == 0
  }
}

// On how many of 100 nights this bird is followed in, along a line of ten posts.
fn nights_followed_in(bird: Bird) -> Int {
  List
    .filled_by(100, at => Scenario { ..calm_night([bird]), seed: 1 + at })
    .count(scenario => Report(run(scenario)).count.reached_colony_most > 0)
}

// README.md gives these two as limits, so change it with them.
test "a bird that flies at the stated speed has its arrival missed" {
  expect nights_followed_in(flight([(0, 0, 0), (144, 3600, 0)])) == 0
}

test "a bird that calls less often than every 30 seconds isn't followed in" {
  lander = flight([(0, 0, 0), (240, 3600, 0), (340, 3600, 0)])
  expect nights_followed_in(Bird { ..lander, calls_every: 30 }) > 50
  expect nights_followed_in(Bird { ..lander, calls_every: 31 }) == 0
}

// The first bird arrives while its track is changing hands. The second is first heard 51 seconds
// later, coming from the other side.
test "a bird that comes after another has arrived is counted too" {
  scenario = Scenario {
    duration: 300,
    colony: Colony { position: point(800, 0) },
    posts: List.filled_by(9, id => Site { position: point(200 * id, 0), sentry: true }),
    birds: [flight([(0, -300, 80), (65, 800, 0)]), flight([(111, 1900, -34), (180, 800, 0)])].map(
      bird => Bird { ..bird, calls_every: 6 }
    ),
  }

  count = Report(run(Scenario { ..scenario, seed: 317 })).count
  expect (count.fewest, count.most, count.reached_colony) == (2, 2, 2)
}

type Plan = arrives | falls_silent_for_a_while | turns_back
type Plans = List<Plan> where it.size <= 8

// One sets off every 5 minutes, so each flies alone. A long silence splits its flight in two
// tracks.
test "of birds that fly one after another, the arrivals figure has just those that arrive" (
  plans: Plans,
  seed: Int,
  handover_loss: Percent,
) {
  set_time_limit(120s)
  birds = List.filled_by(plans.size, at => {
    start = 300 * at
    match plans[at] {
      :arrives => round_the_corner(start, 92)
      :falls_silent_for_a_while => Bird {
        ..round_the_corner(start, 92),
        silences: [Period { from: start + 30, until: start + 140 }],
      }
      :turns_back => flight([(start, 0, 0), (start + 80, 1200, 0), (start + 160, 0, 0)])
    }
  })

  scenario = headland(birds, handover_loss)
  posts = scenario.posts.map(site => Site { ..site, sentry: true })
  count = Report(run(Scenario { ..scenario, seed, posts, duration: 300 * plans.size })).count
  expect count.reached_colony == plans.count(plan => plan != :turns_back)
  expect count.reached_colony_most == count.reached_colony
  expect count.most == plans.size + plans.count(plan => plan == :falls_silent_for_a_while)
}

// A grid of posts that between them can hear all of it. The one at (0, 0) is always a sentry.
fn draw_grid(columns: Int, rows: Int, spacing: Int, edit rng: random.Rng) -> List<Site> {
  range = one_of([spacing * 3 / 4, spacing, 450], edit rng)
  percent_sentries = one_of([0, 0, 30, 100], edit rng)
  var posts = List.filled_by(columns * rows, at => Site {
    position: point(at % columns * spacing, at / columns * spacing),
    range,
    sentry: at == 0 or rng.below(100) < percent_sentries,
  })

  rng.shuffle(edit posts)
  posts
}

// Sets off from (0, 0), and takes each leg in the fewest whole seconds that its speed allows.
fn route_through(places: [Point], speed: Int) -> List<Waypoint> {
  var route: List<Waypoint> = [Waypoint { time: 0, position: point(0, 0) }]
  for position in places {
    last = route[route.size - 1]
    var seconds = max(last.position.distance(position) / speed, 1)
    while not last.position.is_within(speed * seconds, position) { seconds += 1 }
    route.push(Waypoint { time: last.time + seconds, position })
  }

  route
}

// Its calls are regular or not, and from 1 to 10 seconds apart.
fn draw_caller(route: List<Waypoint>, edit rng: random.Rng) -> Bird {
  if rng.below(2) == 0 {
    return Bird { route, calls_every: min(1 + rng.below(13), 10) }
  }

  var silences = List<Period>(), time = 0
  while time < route[route.size - 1].time {
    gap = one_of([1, 2, 3, 5, 9, 10, 10, 10], edit rng)
    if gap > 1 { silences.push(Period { from: time + 1, until: time + gap }) }
    time += gap
  }

  Bird { route, calls_every: 1, silences }
}

// A bird wanders over a grid, and then leaves by a corner for the colony. Dawn may cut it short.
fn draw_lone_night(edit rng: random.Rng) -> Scenario {
  columns = 2 + rng.below(6)
  rows = 1 + rng.below(3)
  spacing = one_of([60, 100, 150, 250, 400], edit rng)
  far = point((columns - 1) * spacing, (rows - 1) * spacing)
  colony = Colony { position: point(far.x + 201, 0) }
  turns = List.filled_by(8, _ => point(rng.below(far.x + 1), rng.below(far.y + 1)))
  speed = one_of([5, 13, 17, 17, 17], edit rng)
  route = route_through(turns + [point(far.x, 0), colony.position], speed)
  Scenario {
    seed: rng.below(1_000_000),
    duration: if rng.below(10) == 0 { 1 + rng.below(5) } else { route[route.size - 1].time + 30 },
    radio: Conditions {
      handover_loss: one_of([0, 0, 20, 50, 85, 100], edit rng),
      repeats: one_of([0, 0, 50, 100], edit rng),
    },
    colony,
    posts: draw_grid(columns, rows, spacing, edit rng) + [Site { position: colony.position }],
    birds: [draw_caller(route, edit rng)],
  }
}

test "any lone bird counts once, if it's in earshot and calls at least every 10 seconds" (
  seed: Int,
) {
  set_time_limit(120s)
  var rng = random.new(seed)
  for _ in 0..20 { expect_one_bird(Report(run(draw_lone_night(edit rng)))) }
}

// Where and when a bird first calls from within 130 m of the colony's centre.
fn first_close_call(bird: Bird, colony: Colony) -> Waypoint? {
  for time in 0..=bird.route[bird.route.size - 1].time {
    position = bird.call_at(time) else continue
    if colony.position.is_within(130, position) { return Waypoint { time, position } }
  }

  none
}

// A bird that calls regularly leaves a grid for the colony, and is in earshot until its first call
// from within 130 m of the centre. That may be the last that's heard. Posts are scattered near the
// colony, so that the track is often changing hands just then. It's none if there's no such call.
fn draw_arriving_night(edit rng: random.Rng) -> Scenario? {
  columns = 1 + rng.below(4)
  spacing = one_of([60, 100, 150, 250], edit rng)
  corner = point((columns - 1) * spacing, 0)
  colony = Colony { position: point(corner.x + 201, 0) }
  turns = List.filled_by(rng.below(3), _ => point(rng.below(corner.x + 1), rng.below(spacing + 1)))
  speed = one_of([5, 13, 17, 17, 17], edit rng)
  bird = Bird {
    route: route_through(turns + [corner, colony.position], speed),
    calls_every: one_of([1, 1, 2, 3, 4, 5, 6, 7, 8, 9, 10, 10], edit rng),
  }

  call = try first_close_call(bird, colony)
  approach = Site { position: corner, range: call.position.x - corner.x }
  scattered = List.filled_by(rng.below(6), _ => Site {
    position: point(corner.x + rng.below(400), rng.below(200) - 100),
    range: one_of([0, 0, 0, 100, 450], edit rng),
  })

  Scenario {
    seed: rng.below(1_000_000),
    duration: call.time + 30,
    radio: Conditions {
      handover_loss: one_of([0, 0, 20, 50, 85, 100], edit rng),
      repeats: one_of([0, 0, 50, 100], edit rng),
    },
    colony,
    posts: draw_grid(columns, 2, spacing, edit rng) + [approach] + scattered,
    birds: [bird],
  }
}

test "any lone bird that calls regularly arrives, if it's heard within 130 m of the centre" (
  seed: Int,
) {
  set_time_limit(120s)
  var rng = random.new(seed)
  for _ in 0..100 {
    expect_one_arrival(Report(run(draw_arriving_night(edit rng) else continue)))
  }
}

test "within half a minute of a lone bird's arrival, no post follows its track" (seed: Int) {
  set_time_limit(120s)
  var rng = random.new(seed)
  for _ in 0..50 {
    night = run(draw_arriving_night(edit rng) else continue)
    expect night.stations.all(station => station.post.held_tracks().is_empty())
  }
}

// Half a minute or more after the first has landed, a second bird calls for 20 seconds beside a
// sentry, which may be on any side of the colony.
fn add_latecomer(scenario: Scenario, edit rng: random.Rng) -> Scenario? {
  centre = scenario.colony.position
  spot = point(centre.x + rng.below(2001) - 1000, centre.y + rng.below(1001) - 500)
  if centre.is_within(200, spot) { return none }
  route = scenario.birds[0].route
  start = route[route.size - 1].time + 30 + rng.below(60)
  Scenario {
    ..scenario,
    duration: start + 30,
    posts: scenario.posts + [Site { position: spot, range: 10, sentry: true }],
    birds: scenario.birds + [flight([(start, spot.x, spot.y), (start + 20, spot.x, spot.y)])],
  }
}

test "after a lone bird's arrival, the next gets its own track, wherever it's first heard" (
  seed: Int,
) {
  set_time_limit(120s)
  var rng = random.new(seed)
  for _ in 0..50 {
    alone = draw_arriving_night(edit rng) else continue
    report = Report(run(add_latecomer(alone, edit rng) else continue))
    count = report.count
    expect (count.most, count.reached_colony) == (2, 1) and count.possible_duplicates.is_empty()

    // It comes after calls from the colony, so it's a possible resident if it's heard close in.
    next = report.tracks[1]
    is_close_in = alone.colony.position.is_within(350, next.readings[0].position)
    expect count.possible_residents == if is_close_in { [next.id] } else { [] }
    expect count.fewest == if is_close_in { 1 } else { 2 }
  }
}
