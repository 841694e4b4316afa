// Makes up a scenario: posts along a winding coast, and birds that follow it to the colony.
import random
import ./birds { Bird, Period, Waypoint }
import ./coast { Colony, Site }
import ./geometry { Point }
import ./radio { Conditions }
import ./scenario { Crash, Scenario }

// With more, the slowest bird might not reach the colony within a day.
pub type PostCount = Int where 2 <= it <= 1000

pub data Recipe { seed: Int, posts: PostCount, birds: Size, crashes: Size }

// These are in metres.
const post_spacing = 400
const widest_detour = 150

// These are in metres a second, which leaves room under the usual limit for readings' errors.
const slowest = 11
const fastest = 17

const sentry_every = 6
const seconds_between_birds = 120  // On average, until the night is full.
const last_departure = 8 * 3600

pub fn invent(recipe: Recipe) -> Scenario {
  var rng = random.new(recipe.seed)
  posts = invent_posts(recipe.posts, edit rng)
  departures = 1 + min(recipe.birds * seconds_between_birds, last_departure)
  birds = List
    .filled_by(recipe.birds, _ => invent_bird(posts, rng.below(departures), edit rng))
    .sorted_by(bird => bird.route[0].time)
  duration = 120 + (birds.map(bird => bird.route[bird.route.size - 1].time).max() else 0)
  Scenario {
    seed: recipe.seed,
    duration,
    radio: Conditions { loss: 10, handover_loss: 20, repeats: 5 },
    colony: Colony { position: posts[posts.size - 1].position },
    crashes: List.filled_by(recipe.crashes, _ => {
      from = rng.below(duration)
      Crash {
        post: rng.below(posts.size),
        down: Period { from, until: from + between(30, 300, edit rng) },
      }
    }),
    posts,
    birds,
  }
}

// Both ends are included.
fn between(low: Int, high: Int, edit rng: random.Rng) -> Int { low + rng.below(high - low + 1) }

fn invent_posts(count: PostCount, edit rng: random.Rng) -> List<Site> {
  var posts = List<Site>(), y = 0
  for id in 0..count {
    posts.push(Site { position: Point { x: id * post_spacing, y }, sentry: id % sentry_every == 0 })
    y += between(-100, 100, edit rng)
  }

  posts
}

// The bird turns a little at every other post, and one in four falls silent for a while.
fn invent_bird(posts: [Site], departure: Int, edit rng: random.Rng) -> Bird {
  speed = between(slowest, fastest, edit rng)
  var route: List<Waypoint> = [Waypoint { time: departure, position: near(posts[0], edit rng) }]
  for id in 1..posts.size {
    is_colony = id == posts.size - 1
    if id % 2 == 1 and not is_colony { continue }
    position = if is_colony { posts[id].position } else { near(posts[id], edit rng) }
    last = route[route.size - 1]
    route.push(Waypoint {
      time: last.time + last.position.distance(position).ceil_div(speed),
      position,
    })
  }

  var silences = List<Period>()
  if rng.below(4) == 0 {
    from = between(departure + 1, route[route.size - 1].time, edit rng)
    silences.push(Period { from, until: from + between(20, 70, edit rng) })
  }

  Bird { route, calls_every: between(4, 7, edit rng), silences }
}

fn near(site: Site, edit rng: random.Rng) -> Point {
  Point {
    x: site.position.x,
    y: site.position.y + between(-widest_detour, widest_detour, edit rng),
  }
}
