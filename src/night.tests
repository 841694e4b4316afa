import ./battery { Power }
import ./birds { Bird, Period }
import ./coast { Site }
import ./radio { Conditions }
import ./samples { calm_night, commuter, flight, straight_coast }
import ./scenario { Crash }
import ./text { log_text }

fn Night.owners(self) -> List<PostId> {
  @events.filter(event => event.action is :began(_) | :took_over(_, _)).map(event => event.post)
}

// The first and last second of each track.
fn Night.spans(self) -> List<(Int, Int)> {
  @final_tracks().tracks
    .map(track => (Int(track.readings[0].time), Int(track.readings[track.readings.size - 1].time)))
}

fn Night.arrivals(self) -> Int { @events.count(event => event.action is :arrived(_)) }

fn crashing(post: PostId, from: Time, until: Time) -> Scenario {
  Scenario { ..calm_night([commuter()]), crashes: [Crash { post, down: Period { from, until } }] }
}

test "a bird is handed along the coast from post to post" {
  night = run(calm_night([commuter()]))
  expect night.owners() == [0, 1, 2, 3, 4, 5, 6, 7, 8, 9]
  expect night.spans() == [(0, 230)] and night.arrivals() == 1
}

test "with no birds, the sentry listens and the others sleep" {
  night = run(calm_night([]))
  expect night.stations.map(station => station.battery.used()) == [36_000] + List.filled(9, 600)
  expect night.radio.traffic.sent == 0
}

test "a post that's down is offered the track, and then passed over" {
  night = run(crashing(4, 0, 600))
  expect night.events.any(event => event.action is :offered(_, 4))
  expect not night.owners().has(4) and night.spans().size == 1 and night.arrivals() == 1
  expect night.stations[4].battery.used() == 0
}

test "an owner that restarts soon carries on with its track" {
  night = run(crashing(4, 100, 108))
  expect night.spans().size == 1 and night.arrivals() == 1
}

test "when an owner stays down, a helper begins a new track" {
  night = run(crashing(4, 100, 600))
  expect night.spans().size == 2 and night.arrivals() == 1
}

test "an owner that restarts an hour later doesn't give the next bird to its old track" {
  birds = [commuter(), flight([(3600, 0, 0), (3840, 3600, 0)])]
  night = run(Scenario { ..crashing(0, 3, 3605), birds, duration: 3900 })
  expect night.spans() == [(0, 0), (25, 230), (3605, 3830)]
}

test "a bird that goes quiet for a minute is found again, for more energy" {
  quiet = run(calm_night([Bird { ..commuter(), silences: [Period { from: 60, until: 120 }] }]))
  steady = run(calm_night([commuter()]))
  expect quiet.spans().size == 1 and quiet.arrivals() == 1
  expect quiet.stations.sum(station => station.battery.on_listening)
    > steady.stations.sum(station => station.battery.on_listening)
}

test "if every handover is lost, the first owner follows the bird through its helpers" {
  night = run(Scenario { ..calm_night([commuter()]), radio: Conditions { handover_loss: 100 } })
  expect night.owners() == [0] and night.arrivals() == 1
}

test "a post whose battery is flat does nothing more" {
  night = run(Scenario { ..calm_night([commuter()]), power: Power { battery: 600 } })
  flat = night.events.first_where(event => event.post == 0 and event.action is :went_flat)
    else panic("it goes flat")
  expect not night.calls.any(call => call.reading.post == 0 and call.reading.time > flat.time)
  expect not night.events.any(event => event.post == 0 and event.time > flat.time)
}

test "a post that takes a track over in its last second runs out of energy after that" {
  coast = straight_coast(3)
  night = run(Scenario {
    duration: 100,
    power: Power { battery: 1320 },
    colony: coast.colony,
    posts: coast.sites.map(site => Site { ..site, sentry: true }),
    birds: [flight([(0, 0, 0), (60, 800, 0)])],
  })

  expect log_text(night.events) == """
    0:00:00 post 0 begins T0
    0:00:00 post 1 begins T1
    0:00:02 post 1 withdraws T1, which repeats T0
    0:00:15 post 0 offers T0 to post 1
    0:00:18 post 0 runs out of energy
    0:00:19 post 1 takes T0 over from post 0
    0:00:19 post 1 runs out of energy
    0:00:22 post 2 runs out of energy

    """
}

// On one of these nights, an offer reaches it in the very second that it restarts.
test "a post that's low and down at dusk takes no track, whenever it restarts" {
  scenario = crashing(1, 0, each(1..40))
  var charges = List.filled(10, scenario.power.battery)
  charges[1] = scenario.power.battery / 10 - 1
  night = run_on(scenario, charges)
  expect not night.owners().has(1) and night.arrivals() == 1
}

test "a post misses the seconds that it's down, even if they'd have cost nothing" {
  night = run(Scenario { ..crashing(4, 590, 900), power: Power { sleeping: 0, listening: 0 } })
  expect (night.missed(0), night.missed(3), night.missed(4)) == (0, 0, 10)
}

test "a post misses the second that it can't pay for, but not one in which a message flattens it" {
  quiet = run(Scenario { ..calm_night([]), power: Power { battery: 659 } })
  expect quiet.missed(0) == 590

  busy = run(Scenario { ..calm_night([commuter()]), power: Power { battery: 79 } })
  expect busy.events.has(Event { time: 0, post: 0, action: :went_flat }) and busy.missed(0) == 599
}
