// Everything that decides how a night goes. It's read from JSON, and checked as it's read.
import json { Json }
import ./battery { Power }
import ./birds { Bird, Period }
import ./coast { Colony, Site }
import ./radio { Conditions }
import ./readings { PostId, Time }
import ./search { Assumptions }

// The post restarts when the period ends.
pub data Crash { post: PostId, down: Period }

pub data Scenario {
  seed: Int = 1,  // For the readings' errors and the radio's faults.
  duration: Time,
  assumptions: Assumptions = Assumptions {},
  power: Power = Power {},
  radio: Conditions = Conditions {},
  colony: Colony,
  posts: List<Site>,
  birds: List<Bird>,
  crashes: List<Crash> = [],
} where crashes.all(crash => crash.post < posts.size), "a crash names a post that doesn't exist"

pub Crash is Json
pub Scenario is Json

// A misspelt field is refused, since ignoring it would quietly simulate some other night.
pub fn parse(text: [u8]) -> Scenario { json.decode_strict<Scenario>(text) }
