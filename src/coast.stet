// The map that every post carries: where the posts are, and where the colony is.
import json { Json }
import ./geometry { Place, Point }
import ./readings { PostId }
import ./search { Area, ReadingError }

pub type Metres = Int where 0 <= it <= 10_000_000

pub data Site {
  position: Place,
  range: Metres = 450,   // How far away the post can hear a call.
  sentry: Bool = false,  // A sentry listens all night. The others sleep until they're woken.
}

pub data Colony { position: Place, radius: Metres = 150 }
pub data Coast { sites: List<Site>, colony: Colony }

pub Site is Json
pub Colony is Json

pub fn Colony.contains(self, position: Point) -> Bool { @position.is_within(@radius, position) }

// A bird that has arrived goes on calling, and its readings may be off far enough to fall outside.
pub fn Colony.may_hold(self, read_at: Point, error: ReadingError) -> Bool {
  @position.is_within(@radius + 2 * error, read_at)
}

// The posts that could hear a bird somewhere in one of these areas.
pub fn Coast.posts_in_earshot(self, areas: [Area]) -> List<PostId> {
  var posts = List<PostId>()
  for id, site in @sites {
    if areas.any(area => site.position.is_within(site.range + area.radius, area.centre)) {
      posts.push(id)
    }
  }

  posts
}

// This doesn't call the code's own distance, so that a slip there can't hide.
spec fn squared_metres(a: Point, b: Point) -> Int {
  (a.x - b.x) * (a.x - b.x) + (a.y - b.y) * (a.y - b.y)
}

// Whether `post` is available, and no available post is nearer to the target.
pub spec fn is_nearest(
  coast: Coast,
  post: Int,
  target: Point,
  unavailable: Map<PostId, Int>,
) -> Bool {
  0 <= post < coast.sites.size and not unavailable.has(post) and every other, site in coast.sites {
    unavailable.has(other)
      or squared_metres(coast.sites[post].position, target) <= squared_metres(site.position, target)
  }
}

// `unavailable` has the posts to pass over as its keys. A tie goes to the post that's listed first.
pub fn Coast.nearest_available(self, target: Point, unavailable: Map<PostId, Int>) -> PostId? {
  claim if result is some(post) {
    is_nearest(self, post, target, unavailable)
  } else {
    every post in 0..@sites.size { unavailable.has(post) }
  }

  var nearest: PostId? = none
  for post, site in @sites {
    if unavailable.has(post) { continue }
    if nearest is some(best)
        and @sites[best].position.squared_distance(target)
          <= site.position.squared_distance(target) {
      continue
    }

    nearest = post
  }

  nearest
}
