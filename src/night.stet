// Runs a scenario a second at a time. It stands for the world around the posts: the birds, the
// radio, the batteries and the crashes. The same scenario always gives the same night.
import random
import ./battery { Battery, Load, Millijoules }
import ./birds { blur }
import ./coast { Coast }
import ./events { Action, Event, logs_arrival }
import ./geometry { Point }
import ./messages { Envelope }
import ./post { Briefing }
import ./radio { Radio }
import ./readings { PostId, Reading, ReadingId, Time, TrackId, first_reading_of, is_in_order }
import ./register { Register }
import ./scenario { Scenario }
import ./station { Station }
import ./tracks {
  Card, FinalTracks, gather, has_arrival, has_no_repeats, is_consistent, is_gathered_from,
  is_never_empty, none_is_begun_twice,
}

// A reading, with the truth that the posts are never told: which of the scenario's birds it was.
pub data Call { reading: Reading, bird: Size }

pub type Night {
  pub readonly scenario: Scenario,
  pub readonly now: Time = 0,
  pub readonly stations: List<Station>,
  pub readonly radio: Radio,
  pub readonly calls: List<Call> = [],  // A reading's id is its place here.
  pub readonly events: List<Event> = [],
  briefing: Briefing,
  noise: random.Rng,
  register: ProofOnly<Register> = proof_only(Register {}),
}
  // The register bears out every post and every message, and has only readings that were heard.
  claim every id, station in @stations {
    station.post.id == id and station.post.keeps_to(@register)
  }
  claim every envelope in @radio.history { @register.bears_out(envelope) }
  claim every track, _ in @register.current { Int(first_reading_of(track)) < @calls.size }
  claim every id, filing in @register.filings {
    @calls.get(Int(id)) is some(call) and call.reading == filing.reading
  }

  // The calls are in order of time.
  claim every b, call in @calls {
    call.reading.time <= @now and every a in 0..b { @calls[a].reading.time <= call.reading.time }
  }

  // Each post has paid for every message that it has put on the air, and for no other.
  claim every id, station in @stations {
    station.battery.power == @scenario.power
      and station.battery.on_sending
        == @scenario.power.sending * @radio.history.count(envelope => envelope.from == id)
  }

  // The posts are briefed on this scenario.
  claim @briefing.coast.sites == @scenario.posts
    and @briefing.coast.colony == @scenario.colony
    and @briefing.assumptions == @scenario.assumptions

  // The log gets each arrival that a post files, and no other.
  claim every station in @stations { station.post.knows_its_arrivals(@scenario.colony) }
  claim every event in @events {
    if event.action is :arrived(track) {
      @stations.get(event.post) is some(station) and station.post.followed_in.has(track)
    }
  }

  claim every station in @stations {
    every track in station.post.followed_in {
      logs_arrival(@events, track) or logs_arrival(station.post.outbox.events, track)
    }
  }

  // What the methods leave alone.
  claim every method {
    @scenario == old @scenario
      and @briefing == old @briefing
      and @stations.size == old @stations.size
      and every id, station in @stations {
        station.battery.at_dusk == (old @stations)[id].battery.at_dusk
      }
  }
  claim every method except [step, hear_calls, hear] { @calls == old @calls }
  claim every method except [step] { @now == old @now }

  // Only these touch a battery, or bring a post down.
  claim every method except [step, crash_and_restart, power_microphones, transmit] {
    every id, station in @stations {
      station.battery == (old @stations)[id].battery
        and station.is_crashed == (old @stations)[id].is_crashed
    }
  }

// No two posts own a track at once, whatever is lost, late, repeated or crashes.
pub proof fn no_track_has_two_owners(night: Night, track: TrackId, a: Size, b: Size) {
  require a < b < night.stations.size
  claim not (night.stations[a].post.owns(track) and night.stations[b].post.owns(track))
}

// The log says that a track was followed in exactly when a post filed a reading from the colony.
pub proof fn log_has_the_arrivals(night: Night, track: TrackId) {
  require night.is_all_logged()
  claim logs_arrival(night.events, track) == any station in night.stations {
    has_arrival(station.post.card.filed, track, night.scenario.colony)
  }
}

// Each post has a charge, and none is more than a full battery.
pub spec fn are_charges(charges: [Millijoules], posts: Int, full: Int) -> Bool {
  charges.size == posts and every charge in charges { charge <= full }
}

// `charges` has what's in each post's battery at dusk.
pub fn Night.new(scenario: Scenario, charges: [Millijoules]) -> Night {
  proved require are_charges(charges, scenario.posts.size, scenario.power.battery)
  claim result.scenario == scenario and result.now == 0 and result.is_all_logged()
  claim result.stations.size == charges.size and every id, station in result.stations {
    station.battery.at_dusk == charges[id] and station.battery.seconds == 0
  }

  Night {
    scenario,
    stations: List.filled_by(
      scenario.posts.size,
      id => Station(id, Battery(scenario.power, charges[id])),
    ),
    radio: Radio(scenario.radio, random.stream(scenario.seed, 0)),
    noise: random.stream(scenario.seed, 1),
    briefing: Briefing {
      coast: Coast { sites: scenario.posts, colony: scenario.colony },
      assumptions: scenario.assumptions,
      longest_delay: scenario.radio.longest_delay,
    },
  }
}

// A night by itself begins on full batteries.
pub fn run(scenario: Scenario) -> Night {
  claim result.scenario == scenario and result.now == scenario.duration and result.is_all_logged()

  run_on(scenario, List.filled(scenario.posts.size, scenario.power.battery))
}

pub fn run_on(scenario: Scenario, charges: [Millijoules]) -> Night {
  proved require are_charges(charges, scenario.posts.size, scenario.power.battery)
  claim result.scenario == scenario and result.now == scenario.duration and result.is_all_logged()
  claim result.stations.map(station => station.battery.at_dusk) == charges
  claim result.misses_only_when_down()

  var night = Night(scenario, charges)
  while not night.is_over() {
    invariant night.misses_only_when_down()

    night.step()
  }

  night
}

// A post misses no more than the time that has passed, and nothing unless it crashes or goes flat.
pub spec fn Night.misses_only_when_down(self) -> Bool {
  every id, station in @stations {
    0 <= station.battery.seconds <= @now
      and (station.battery.seconds == @now
        or station.battery.is_flat
        or any crash in @scenario.crashes { crash.post == id })
  }
}

// No post has an event that's yet to be put in the log.
pub spec fn Night.is_all_logged(self) -> Bool {
  every station in @stations { station.post.outbox.events.is_empty() }
}

pub fn Night.is_over(self) -> Bool { @now >= @scenario.duration }

// The seconds so far that a post has spent neither listening nor sleeping.
pub fn Night.missed(self, id: PostId) -> Int { @now - @stations[id].battery.seconds }

pub fn Night.step(edit self) {
  require not @is_over()
  claim @now == old @now + 1 and @is_all_logged()

  // Each post that's up pays for the second, and pays to listen if it hears anything.
  claim every id, station in @stations {
    is_charged(station, (old @stations)[id], @is_down(id, old @now), @calls[old @calls.size..])
  }

  @crash_and_restart()
  @deliver_arrivals()
  spec unpaid = @stations
  listeners = @power_microphones()
  @hear_calls(listeners)
  for id in 0..@stations.size {
    invariant every at, station in @stations {
      station.has_paid_a_second(unpaid[at], listeners.has(at))
    }

    if @stations[id].is_up() { @stations[id].post.tick(@now, @briefing) }
    @transmit(id)
  }

  @now += 1
  if @is_over() { @deliver_last_notices() }
}

// It has paid for the second unless it was down, and paid to listen if it heard one of these calls.
spec fn is_charged(station: Station, before: Station, is_down: Bool, calls: [Call]) -> Bool {
  id = station.post.id
  was = Station { ..before, is_crashed: station.is_crashed }
  (before.battery.is_flat or station.is_crashed == is_down)
    and (station.has_paid_a_second(was, true)
      or station.has_paid_a_second(was, false) and every call in calls { call.reading.post != id })
}

spec fn Night.is_down(self, id: PostId, time: Time) -> Bool {
  any crash in @scenario.crashes {
    crash.post == id and crash.down.from <= time < crash.down.until
  }
}

fn Night.deliver_arrivals(edit self) {
  for envelope in @radio.take_arrivals(@now) {
    if @stations[envelope.to].is_up() { @deliver(envelope) }
  }
}

fn Night.deliver(edit self, envelope: Envelope) {
  proved require @radio.history.has(envelope)
  claim @radio.history == old @radio.history
  claim every id, station in @stations {
    id == envelope.to or identical(station, (old @stations)[id])
  }

  edit post = @stations[envelope.to].post
  @register = proof_only(post.register_after(envelope, @register))
  post.receive(envelope, @now, @briefing)
}

// Posts that heard a new bird together just before dawn have each begun a track, and still have to
// learn of each other's. Nothing more is heard or sent.
fn Night.deliver_last_notices(edit self) {
  claim if (old self).is_all_logged() { @is_all_logged() }

  for time in @now..@now + @briefing.longest_delay {
    for envelope in @radio.take_arrivals(time) {
      if envelope.message is not :wake(_) or not @stations[envelope.to].is_up() { continue }
      @deliver(envelope)
      @events.extend(@stations[envelope.to].post.take_outbox().events)
    }
  }
}

// Every reading that a post heard, without the truth.
pub fn Night.readings(self) -> List<Reading> {
  claim result == @calls.map(call => call.reading) and is_in_order(result)

  @calls.map(call => call.reading)
}

// Every post's card is collected, even if the post is down.
pub fn Night.cards(self) -> List<Card> {
  claim result == @stations.map(station => station.post.card)

  // No track is begun twice, and no reading is filed under two.
  claim is_consistent(result.flat_map(card => card.begun), result.flat_map(card => card.filed))

  // Each track has the reading that began it, and every reading is one that a post really heard.
  spec filed = result.flat_map(card => card.filed)
  claim every track in result.flat_map(card => card.begun) {
    any filing in filed { filing.track == track }
  }

  claim every filing in filed {
    @calls.get(Int(filing.reading.id)) is some(call) and call.reading == filing.reading
  }

  cards = @stations.map(station => station.post.card)
  prove every id, card in cards { @register.bears_out_card(card, id) }
  proof none_is_begun_twice(cards)
  prove every filing in cards.flat_map(card => card.filed) { @register.has_filing(filing) }
  cards
}

// Without those that were withdrawn.
pub fn Night.tracks_begun(self) -> Int { @stations.sum(station => station.post.card.begun.size) }

pub fn Night.final_tracks(self) -> FinalTracks {
  claim result.max_speed == @scenario.assumptions.max_speed and result.colony == @scenario.colony

  // A track reaches the colony exactly when some post filed a reading there.
  claim every track in result.tracks {
    track.has_reached(@scenario.colony) == any station in @stations {
      has_arrival(station.post.card.filed, track.id, @scenario.colony)
    }
  }

  // Each track that was begun is there once, with the readings that were filed under it.
  spec cards = @stations.map(station => station.post.card)
  spec filed = cards.flat_map(card => card.filed)
  claim is_permutation(result.tracks.map(track => track.id), cards.flat_map(card => card.begun))
  claim has_no_repeats(result.tracks.map(track => track.id))
  claim result.tracks.size == @tracks_begun()
  claim every track in result.tracks {
    is_gathered_from(track, filed, result.max_speed, result.colony)
  }

  claim every track in result.tracks { track.readings.size > 0 }

  // Every reading is one that a post really heard.
  claim every track in result.tracks {
    every reading in track.readings {
      @calls.get(Int(reading.id)) is some(call) and call.reading == reading
    }
  }

  final = gather(@cards(), @scenario.assumptions.max_speed, @scenario.colony)
  prove every station in @stations {
    every filing in station.post.card.filed { filed.has(filing) }
  }

  prove every filing in filed {
    any station in @stations { station.post.card.filed.has(filing) }
  }

  prove every track in final.tracks { track.readings.size > 0 } by {
    is_never_empty(track, filed, final.max_speed, final.colony)
  }

  final
}

fn Night.log(edit self, post: PostId, take action: Action) {
  proved require action is not :arrived(_)

  @events.push(Event { time: @now, post, action })
}

// Running out of energy is a post's last line, so it's logged as soon as the post is flat and has
// no other line waiting. That's usually at once. But what a post does with this second's messages
// only reaches the log at its turn to transmit, so if it then can't pay to listen or sleep, the
// line waits for that turn. It then follows those of posts that went flat with nothing waiting.
fn Night.log_if_flat(edit self, id: PostId) {
  edit station = @stations[id]
  if not station.battery.is_flat or station.is_logged_as_flat { return }
  if not station.post.outbox.events.is_empty() { return }
  station.is_logged_as_flat = true
  @log(id, :went_flat)
}

fn Night.crash_and_restart(edit self) {
  claim every id, station in @stations {
    station.battery == (old @stations)[id].battery
      and (station.battery.is_flat or station.is_crashed == @is_down(id, @now))
  }

  down = @scenario.crashes.filter(crash => crash.down.contains(@now)).map(crash => crash.post)
  for id in 0..@stations.size {
    edit station = @stations[id]
    if station.battery.is_flat or station.is_crashed == down.has(id) { continue }
    station.is_crashed = not station.is_crashed
    if station.is_crashed {
      station.post.crash()
      @log(id, :crashed)
    } else {
      @log(id, :restarted)
    }
  }
}

// Charges each post for this second, and returns those that are listening.
fn Night.power_microphones(edit self) -> List<PostId> {
  claim every id, station in @stations {
    station.has_paid_a_second((old @stations)[id], result.has(id))
  }

  // A post pays to listen if it has reason to, and otherwise to sleep.
  claim every id, station in @stations {
    result.has(id) == (station.is_up() and (old @stations)[id].post.is_listening(@briefing))
  }

  var listeners = List<PostId>()
  for id in 0..@stations.size {
    invariant @stations.size == old @stations.size and every listener in listeners { listener < id }

    edit station = @stations[id]
    is_listening = station.post.is_listening(@briefing)
    load: Load = if is_listening { :listening } else { :sleeping }
    if not station.draw_power(load) { @log_if_flat(id) } else if is_listening { listeners.push(id) }
  }

  listeners
}

fn Night.hear_calls(edit self, listeners: [PostId]) {
  claim (old @calls).is_prefix_of(@calls)
    and every call in @calls[old @calls.size..] { listeners.has(call.reading.post) }

  for bird in 0..@scenario.birds.size {
    position = @scenario.birds[bird].call_at(@now) else continue
    for post in 0..@scenario.posts.size {
      site = @scenario.posts[post]
      if not site.position.is_within(site.range, position) { continue }

      // The error is drawn even for a post that's asleep, so that nights which differ only in their
      // faults have the same readings, and can be compared.
      heard_at = blur(position, @scenario.assumptions.reading_error, edit @noise)
      if listeners.has(post) { @hear(post, bird, heard_at) }
    }
  }
}

fn Night.hear(edit self, id: PostId, bird: Size, position: Point) {
  claim @calls.size == old @calls.size + 1
    and (old @calls).is_prefix_of(@calls)
    and @calls[old @calls.size].reading.post == id

  edit post = @stations[id].post
  reading = Reading { id: ReadingId(@calls.size), post: id, time: @now, position }
  @calls.push(Call { reading, bird })
  post.hear(reading, @briefing)
  @register = proof_only(@register.after_reading(reading, post.last_choice))
}

fn Night.transmit(edit self, id: PostId) {
  require id < @stations.size

  // The radio is given just what the post wants to send, unless the post is down or goes flat.
  spec wanted = old @radio.history + (old @stations)[id].post.outbox.envelopes
  claim @radio.history.is_prefix_of(wanted)
    and (@radio.history == wanted or not @stations[id].is_up())
  claim every at, station in @stations { station.has_only_sent((old @stations)[at]) }
  claim every at, station in @stations {
    station.post.outbox.events == if at == id { [] } else { (old @stations)[at].post.outbox.events }
  }

  // Most posts have nothing to say in most seconds.
  if @stations[id].post.outbox.is_empty() { return }

  outbox = @stations[id].post.take_outbox()
  @events.extend(outbox.events)
  for done, envelope in outbox.envelopes {
    invariant @radio.history == old @radio.history + outbox.envelopes[..done]
    invariant @stations.size == old @stations.size
      and every at, station in @stations { station.has_only_sent((old @stations)[at]) }

    if not @stations[id].draw_power(:sending) { break }
    @radio.send(envelope, @now)
  }

  @log_if_flat(id)
}
