// A slow, plain version of the world around the posts, written from README.md and NOTES.md. It runs
// posts of its own beside a night's, so it sees every message, even those that the radio loses. It
// keeps its own accounts, and mustn't share any code with night.stet or battery.stet.
import random
import ./battery { Millijoules }
import ./coast { Coast }
import ./night { Call, Night }
import ./offers { OfferAudit }
import ./post { Briefing, Post }
import ./radio { Radio }
import ./readings { PostId, Time }
import ./scenario { Scenario }

// In millijoules.
pub data Account { sleeping: Int = 0, listening: Int = 0, sending: Int = 0, is_flat: Bool = false }

pub type PlainNight {
  scenario: Scenario,
  charges: List<Millijoules>,  // At dusk.
  briefing: Briefing,
  posts: List<Post>,
  audits: List<OfferAudit>,
  radio: Radio,
  pub readonly accounts: List<Account>,
  pub readonly missed: List<Int>,  // Each post's seconds of being crashed or flat.
  now: Time = 0,
  calls_seen: Size = 0,
}

pub fn PlainNight.new(scenario: Scenario, charges: [Millijoules]) -> PlainNight {
  briefing = Briefing {
    coast: Coast { sites: scenario.posts, colony: scenario.colony },
    assumptions: scenario.assumptions,
    longest_delay: scenario.radio.longest_delay,
  }

  PlainNight {
    scenario,
    charges: copy charges,
    briefing,
    posts: List.filled_by(scenario.posts.size, id => Post(id)),
    audits: List.filled_by(scenario.posts.size, id => OfferAudit(id, briefing)),
    radio: Radio(scenario.radio, random.stream(scenario.seed, 0)),
    accounts: List.filled(scenario.posts.size, Account {}),
    missed: List.filled(scenario.posts.size, 0),
  }
}

// Goes through the second that the night has just been through, and expects the same of both.
pub fn PlainNight.follow(edit self, night: Night) {
  @deliver()
  @listen(night.calls[@calls_seen..])
  @transmit()
  @calls_seen = night.calls.size
  @now += 1

  expect night.radio.traffic == @radio.traffic
  expect @missed == List.filled_by(@posts.size, id => night.missed(id))
  expect @accounts == night.stations.map(station => Account {
    sleeping: station.battery.on_sleeping,
    listening: station.battery.on_listening,
    sending: station.battery.on_sending,
    is_flat: station.battery.is_flat,
  })
}

fn PlainNight.is_up(self, id: PostId) -> Bool {
  not @accounts[id].is_flat
    and not @scenario.crashes.any(
      crash => crash.post == id and crash.down.from <= @now < crash.down.until
    )
}

// A post that can't pay goes flat.
fn PlainNight.can_pay(edit self, id: PostId, cost: Int) -> Bool {
  if not @is_up(id) { return false }
  edit account = @accounts[id]
  left = @charges[id] - account.sleeping - account.listening - account.sending - cost
  account.is_flat = left < 0
  @posts[id].gauge_battery(10 * left < @scenario.power.battery)
  left >= 0
}

fn PlainNight.deliver(edit self) {
  for id in 0..@posts.size {
    if @now == 0 {
      @posts[id].gauge_battery(10 * @charges[id] < @scenario.power.battery)
    }

    if not @is_up(id) { @posts[id].crash() }
  }

  for envelope in @radio.take_arrivals(@now) {
    if not @is_up(envelope.to) { continue }
    @posts[envelope.to].receive(envelope, @now, @briefing)
    @audits[envelope.to].received(envelope, @posts[envelope.to], @now)
  }
}

// A post hears each call that's in earshot if it has paid to listen, and otherwise none.
fn PlainNight.listen(edit self, calls: [Call]) {
  power = @scenario.power
  for id in 0..@posts.size {
    var audible = List<Int>()
    if not @posts[id].is_listening(@briefing) {
      if @can_pay(id, power.sleeping) { @accounts[id].sleeping += power.sleeping }
    } else if @can_pay(id, power.listening) {
      @accounts[id].listening += power.listening
      audible = @birds_in_earshot(id)
    }

    if not @is_up(id) { @missed[id] += 1 }
    heard = calls.filter(call => call.reading.post == id)
    expect heard.map(call => Int(call.bird)) == audible
    for call in heard { @posts[id].hear(call.reading, @briefing) }
  }
}

fn PlainNight.birds_in_earshot(self, id: PostId) -> List<Int> {
  site = @scenario.posts[id]
  var birds = List<Int>()
  for at, bird in @scenario.birds {
    if bird.call_at(@now) is some(position) and site.position.is_within(site.range, position) {
      birds.push(at)
    }
  }

  birds
}

fn PlainNight.transmit(edit self) {
  cost = @scenario.power.sending
  for id in 0..@posts.size {
    if not @is_up(id) { continue }
    tracks = @posts[id].held_tracks()
    @posts[id].tick(@now, @briefing)
    envelopes = @posts[id].take_outbox().envelopes
    @audits[id].ticked(tracks, @posts[id], envelopes, @now)
    for envelope in envelopes {
      if not @can_pay(id, cost) { break }
      @accounts[id].sending += cost
      @radio.send(envelope, @now)
    }
  }
}
