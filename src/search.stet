// Predicts where a bird is heading, and how widely to listen for it.
import json { Json }
import ./geometry { Point }
import ./readings { Reading, Speed, Time, can_fly }

pub type ReadingError = Int where 0 <= it <= 1000
pub type ReadingCount = Int where 1 <= it <= 100

// What the posts take for granted about birds and microphones, and what the report calls a flight.
pub data Assumptions {
  max_speed: Speed = 25,
  reading_error: ReadingError = 15,   // A reading is at most this many metres from the bird.
  give_up_after: Time = 90,           // A track is lost after this many seconds without a reading.
  same_bird_within: Time = 600,       // A bird that's heard again any later is on another flight.
  fewest_readings: ReadingCount = 1,  // For a track to be reported. No post reads this.
}

pub Assumptions is Json

// Whether one bird could have made both readings, given that either may be off.
pub fn Assumptions.could_be_one_bird(self, a: Reading, b: Reading) -> Bool {
  a.position.is_within(@max_speed * (a.time - b.time).abs() + 2 * @reading_error, b.position)
}

// Enough readings to even out their errors, and few enough to follow a turn.
const trail_size = 4

// A track's latest readings. They're all that a post needs to follow it, so they're all that's
// sent.
pub type Trail { pub readonly recent: List<Reading> } where recent.size > 0

pub data Area { centre: Point, radius: Int }

fn Area.contains(self, position: Point) -> Bool { @centre.is_within(@radius, position) }

pub fn Trail.new(first: Reading) -> Trail { Trail { recent: [first] } }

pub fn Trail.last(self) -> Reading { @recent[@recent.size - 1] }

// Until then a track is tentative: its heading is a guess, and it may repeat another track.
pub fn Trail.is_established(self) -> Bool { @recent.size >= trail_size }

// Returns false, and changes nothing, if the reading is out of order or would break the speed
// limit.
pub fn Trail.add(edit self, reading: Reading, max_speed: Speed) -> Bool {
  claim result == can_fly((old self).last(), reading, max_speed)
  claim if result { @last() == reading } else { self == old self }

  // It keeps the latest four.
  claim if result {
    @recent == (old @recent)[if old @recent.size >= 4 { 1 } else { 0 }..] + [reading]
  }

  if not can_fly(@last(), reading, max_speed) { return false }
  if @is_established() { _ = @recent.remove(0) }
  @recent.push(reading)
  true
}

fn Trail.span(self) -> Int { @last().time - @recent[0].time }

pub spec data Spot { x: Int, y: Int }

// The bird is expected to keep its average heading and speed.
pub spec fn Trail.expected_at(self, time: Int) -> Spot {
  first = @recent[0]
  last = @recent[@recent.size - 1]
  seconds = last.time - first.time
  if seconds <= 0 { return Spot { x: first.position.x, y: first.position.y } }
  Spot {
    x: first.position.x + (last.position.x - first.position.x) * (time - first.time) / seconds,
    y: first.position.y + (last.position.y - first.position.y) * (time - first.time) / seconds,
  }
}

pub fn Trail.predict(self, time: Int) -> Point {
  claim result.x == @expected_at(time).x and result.y == @expected_at(time).y

  first = @recent[0]
  if @span() <= 0 { return first.position }
  first.position.toward(@last().position, time - first.time, @span())
}

// How many metres a second the bird may stray from the prediction.
fn Trail.drift(self, assumptions: Assumptions) -> Int {
  claim result >= 1

  if @span() <= 0 { return assumptions.max_speed }
  from_turning = assumptions.max_speed.ceil_div(3)
  from_errors = (2 * assumptions.reading_error).ceil_div(@span())
  from_turning + from_errors
}

fn Trail.search_radius(self, time: Int, assumptions: Assumptions) -> Int {
  silence = (time - @last().time).abs()
  2 * assumptions.reading_error + @drift(assumptions) * silence
}

// The search widens with every second that a bird goes unheard.
pub proof fn search_widens(trail: Trail, sooner: Time, later: Time, assumptions: Assumptions) {
  require trail.last().time <= sooner < later
  claim trail.search_radius(sooner, assumptions) < trail.search_radius(later, assumptions)
}

pub fn Trail.search_area(self, time: Int, assumptions: Assumptions) -> Area {
  Area { centre: @predict(time), radius: @search_radius(time, assumptions) }
}

// Returns how badly a reading fits this track, or none if it's outside the search. A wide search
// counts against a track, so that one which has lost its bird doesn't take another's.
pub fn Trail.misfit(self, reading: Reading, assumptions: Assumptions) -> Int? {
  area = @search_area(reading.time, assumptions)
  if not area.contains(reading.position) { return none }
  if not assumptions.could_be_one_bird(@last(), reading) { return none }
  area.centre.distance(reading.position) + area.radius / 2
}

pub fn Trail.covers(self, reading: Reading, assumptions: Assumptions) -> Bool {
  @misfit(reading, assumptions) is not none
}

// How old a post's last news can be of a bird that's heard every 10 seconds: those 10, another 4 in
// which a reading's error can break the speed limit, 4 between notices, and 2 for each of three
// messages. After a longer silence, only the search applies.
const follow_turns_for = 24

// Rounding two positions to whole metres can put them this much further apart.
const rounding = 3

// Wherever the bird may be heard, however it has turned. The stated speed leaves room for readings'
// errors, and birds are taken to cruise at two thirds of it at most.
pub fn Trail.turning_area(self, time: Int, assumptions: Assumptions) -> Area {
  cruising_speed = (2 * assumptions.max_speed).ceil_div(3)
  flown = cruising_speed * min((time - @last().time).abs(), follow_turns_for)
  Area { centre: @last().position, radius: flown + 2 * assumptions.reading_error + rounding }
}

// A lower rank is a better fit, so a reading is only taken for a sharp turn if it's in no search.
pub data Rank { is_sharp_turn: Bool, misfit: Int }
pub Rank is Ordered

// Returns none if the reading is to be taken for another bird's.
pub fn Trail.rank(self, reading: Reading, assumptions: Assumptions) -> Rank? {
  if @misfit(reading, assumptions) is some(misfit) { return Rank { is_sharp_turn: false, misfit } }
  if reading.time - @last().time > follow_turns_for { return none }
  if not @turning_area(reading.time, assumptions).contains(reading.position) { return none }
  Rank { is_sharp_turn: true, misfit: @predict(reading.time).distance(reading.position) }
}

// Whether the bird of any of these readings could have made that one, in case they're not all one
// bird's.
pub fn Trail.could_lead_to(self, reading: Reading, assumptions: Assumptions) -> Bool {
  @recent.any(earlier => assumptions.could_be_one_bird(earlier, reading))
}

// Whether one bird could have made all the readings of both.
pub fn Trail.could_share_a_bird(self, other: Trail, assumptions: Assumptions) -> Bool {
  @recent.all(ours => other.recent.all(theirs => assumptions.could_be_one_bird(ours, theirs)))
}

// Whether a reading from inside the colony can be this track's last. There may be no other, so it
// needn't follow the latest reading, if it's within a cruising bird's reach of it and can follow an
// earlier one. With more leeway, tracks would end on the calls of birds that are already there.
pub fn Trail.can_end_with(self, arrival: Reading, assumptions: Assumptions) -> Bool {
  if can_fly(@last(), arrival, assumptions.max_speed) { return true }
  @turning_area(arrival.time, assumptions).contains(arrival.position)
    and @recent.any(earlier => can_fly(earlier, arrival, assumptions.max_speed))
}

// A tentative track's search widens fast, so it's given up sooner.
pub fn Trail.is_lost(self, now: Time, assumptions: Assumptions) -> Bool {
  patience = assumptions.give_up_after
  now - @last().time > if @is_established() { patience } else { patience / 3 }
}
