// Makes up a scenario or a season: posts along a winding coast, and birds that follow it to the
// colony.
import random
import ./birds { Bird, Period, Waypoint }
import ./coast { Colony, Site }
import ./geometry { Point }
import ./radio { Conditions }
import ./scenario { Crash, Scenario }
import ./season { NightNumber, Plan, Season }

// With more, the slowest bird might not reach the colony within a day.
pub type PostCount = Int where 2 <= it <= 1000

pub data Recipe { seed: Int, posts: PostCount, birds: Size, crashes: Size }

// These are in metres.
const post_spacing = 400
const widest_detour = 150

// These are in metres a second, which leaves room under the usual limit for readings' errors.
const slowest = 11
const fastest = 17

const sentry_every = 6
const seconds_between_birds = 120  // On average, until the night is full.
const last_departure = 8 * 3600
const shortest_season_night = 10 * 3600

pub fn invent(recipe: Recipe) -> Scenario {
  var rng = random.new(recipe.seed)
  posts = invent_posts(recipe.posts, edit rng)
  birds = invent_birds(posts, recipe.birds, edit rng)
  duration = time_needed(birds)
  Scenario {
    seed: recipe.seed,
    duration,
    radio: Conditions { loss: 10, handover_loss: 20, repeats: 5 },
    colony: Colony { position: posts[posts.size - 1].position },
    crashes: invent_crashes(recipe, duration, edit rng),
    posts,
    birds,
  }
}

// The coast is that of the recipe's scenario. Its numbers of birds and crashes are for each night.
pub fn invent_season(recipe: Recipe, nights: NightNumber) -> Season {
  usual = invent(Recipe { ..recipe, birds: 0, crashes: 0 })
  var rng = random.stream(recipe.seed, 1)
  first_seed = rng.below(1_000_000_000)
  Season {
    assumptions: usual.assumptions,
    power: usual.power,
    radio: usual.radio,
    colony: usual.colony,
    posts: usual.posts,
    nights: List.filled_by(nights, at => {
      birds = invent_birds(usual.posts, recipe.birds, edit rng)
      duration = max(time_needed(birds), shortest_season_night)
      crashes = invent_crashes(recipe, duration, edit rng)
      Plan { seed: first_seed + at, duration, birds, crashes }
    }),
  }
}

fn invent_birds(posts: [Site], count: Size, edit rng: random.Rng) -> List<Bird> {
  departures = 1 + min(count * seconds_between_birds, last_departure)
  List
    .filled_by(count, _ => invent_bird(posts, rng.below(departures), edit rng))
    .sorted_by(bird => bird.route[0].time)
}

fn time_needed(birds: [Bird]) -> Int {
  120 + (birds.map(bird => bird.route[bird.route.size - 1].time).max() else 0)
}

fn invent_crashes(recipe: Recipe, duration: Int, edit rng: random.Rng) -> List<Crash> {
  List.filled_by(recipe.crashes, _ => {
    from = rng.below(duration)
    Crash {
      post: rng.below(recipe.posts),
      down: Period { from, until: from + between(30, 300, edit rng) },
    }
  })
}

// Both ends are included.
fn between(low: Int, high: Int, edit rng: random.Rng) -> Int { low + rng.below(high - low + 1) }

fn invent_posts(count: PostCount, edit rng: random.Rng) -> List<Site> {
  var posts = List<Site>(), y = 0
  for id in 0..count {
    posts.push(Site { position: Point { x: id * post_spacing, y }, sentry: id % sentry_every == 0 })
    y += between(-100, 100, edit rng)
  }

  posts
}

// The bird turns a little at every other post, and one in four falls silent for a while.
fn invent_bird(posts: [Site], departure: Int, edit rng: random.Rng) -> Bird {
  speed = between(slowest, fastest, edit rng)
  var route: List<Waypoint> = [Waypoint { time: departure, position: near(posts[0], edit rng) }]
  for id in 1..posts.size {
    is_colony = id == posts.size - 1
    if id % 2 == 1 and not is_colony { continue }
    position = if is_colony { posts[id].position } else { near(posts[id], edit rng) }
    last = route[route.size - 1]
    route.push(Waypoint {
      time: last.time + last.position.distance(position).ceil_div(speed),
      position,
    })
  }

  var silences = List<Period>()
  if rng.below(4) == 0 {
    from = between(departure + 1, route[route.size - 1].time, edit rng)
    silences.push(Period { from, until: from + between(20, 70, edit rng) })
  }

  Bird { route, calls_every: between(4, 7, edit rng), silences }
}

fn near(site: Site, edit rng: random.Rng) -> Point {
  Point {
    x: site.position.x,
    y: site.position.y + between(-widest_detour, widest_detour, edit rng),
  }
}
