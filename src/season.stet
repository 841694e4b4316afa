// Everything that decides how a season goes. It's read from JSON, and checked as it's read.
import json { Json }
import ./battery { Millijoules, Power }
import ./birds { Bird }
import ./coast { Colony, Site }
import ./radio { Conditions, Percent }
import ./readings { PostId, Time }
import ./scenario { Crash, Scenario }
import ./search { Assumptions }

// It gives this much on a sunny day.
pub data Panel { post: PostId, gives: Millijoules }

// One night, with the sun and the battery swaps of the day before it.
pub data Plan {
  seed: Int? = none,  // The night's number, if there's none.
  duration: Time,
  sun: Percent = 100,
  swaps: List<PostId> = [],
  birds: List<Bird>,
  crashes: List<Crash> = [],
}

const most_nights = 366

pub type NightNumber = Int where 1 <= it <= most_nights
pub type Plans = List<Plan> where 1 <= it.size <= most_nights, "must have 1 to 366 nights"

pub data Season {
  assumptions: Assumptions = Assumptions {},
  power: Power = Power {},
  radio: Conditions = Conditions {},
  colony: Colony,
  posts: List<Site>,
  panels: List<Panel> = [],
  nights: Plans,
}
  where panels.all(panel => panel.post < posts.size), "a panel names a post that doesn't exist",
    Set.of(panels.map(panel => panel.post)).size == panels.size, "a post has two panels",
    nights.all(plan => plan.swaps.all(post => post < posts.size)),
    "a swap names a post that doesn't exist",
    nights.all(plan => plan.crashes.all(crash => crash.post < posts.size)),
    "a crash names a post that doesn't exist"

pub Panel is Json
pub Plan is Json { null_is_none = false }
pub Season is Json

pub fn parse(text: [u8]) -> Season { json.decode_strict<Season>(text) }

// The night at this place in the list, as a scenario. Its number is one more than its place.
pub fn Season.scenario(self, at: Size) -> Scenario {
  require at < @nights.size

  plan = @nights[at]
  Scenario {
    seed: plan.seed else (at + 1),
    duration: plan.duration,
    assumptions: @assumptions,
    power: @power,
    radio: @radio,
    colony: @colony,
    posts: @posts,
    birds: plan.birds,
    crashes: plan.crashes,
  }
}
