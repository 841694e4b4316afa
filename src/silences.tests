// A track that goes unheard for longer than `give_up_after` is over, on whole nights.
import random
import ./birds { Bird, Period }
import ./coast { Colony, Site }
import ./night { run }
import ./printing { printed }
import ./radio { Conditions }
import ./report { Report }
import ./samples { flight, one_of, point, straight_coast }
import ./scenario { Crash, Scenario }
import ./search { Assumptions }
import ./text { log_text }

// A late notice wakes post 6 for T0 just after it has given up on it.
test "a track that was given up isn't followed in by a post that's left helping with it" {
  coast = straight_coast(7)
  bird = flight([(0, 0, 0), (200, 2400, 0)])
  night = run(Scenario {
    seed: 1406,
    duration: 260,
    radio: Conditions { loss: 10, handover_loss: 20 },
    colony: coast.colony,
    posts: coast.sites,
    birds: [Bird { ..bird, silences: [Period { from: 90, until: 193 }] }],
  })

  expect log_text(night.events).ends_with("""
    0:02:45 post 5 offers T0 to post 6
    0:02:53 post 5 retries handing T0 to post 6
    0:02:55 post 6 takes T0 over from post 5
    0:02:56 post 6 gives up on T0

    """)

  report = Report(night)
  expect report.tracks.map(track => track.readings.last()?.time) == [85]
  expect report.count.reached_colony_most == 0
}

// It's heard at 15 seconds, and next from inside the colony at 105.
fn back_after_90_seconds(give_up_after: Int) -> Text {
  bird = flight([(0, 440, 0), (110, 0, 0)])
  printed(Scenario {
    duration: 200,
    assumptions: Assumptions { reading_error: 0, give_up_after },
    colony: Colony { position: point(0, 0) },
    posts: [Site { position: point(0, 0), sentry: true }],
    birds: [Bird { ..bird, silences: [Period { from: 16, until: 105 }] }],
  })
}

test "a bird that's unheard for exactly give_up_after still arrives" {
  expect back_after_90_seconds(89).starts_with("Flights counted: 1 (0 heard reaching the colony)\n")
  expect back_after_90_seconds(90) == """
    Flights counted: 1 (1 heard reaching the colony)
    Birds simulated: 1 (1 heard)

    Track  First heard       Last heard       Readings  Colony  Marks  Owners
    T0     0:00:00 (440, 0)  0:01:45 (20, 0)         5  yes     -      0

    Energy used: 12.000 J (listening all night would take 12.000 J)
    Post  Sleeping  Listening  Sending
    0      0.000 J   12.000 J  0.000 J

    Handovers: 0 completed, 0 retried
    Messages: 0 sent, 0 lost, 0 delivered twice

    """
}

// A lone bird is silent for about `give_up_after`, until it's in or near the colony, where it goes
// on calling. Its track is often changing hands as the time runs out.
fn draw_silent_night(edit rng: random.Rng) -> Scenario {
  give_up_after = one_of([12, 15, 30, 90], edit rng)
  coast = straight_coast(5 + rng.below(3))
  x = coast.colony.position.x
  lands = x / (8 + rng.below(6))
  until = lands - 15 + rng.below(40)
  bird = Bird {
    ..flight([(0, 0, 0), (lands, x, 0), (lands + 60, x, 0)]),
    calls_every: 1 + rng.below(4),
    silences: [Period { from: max(until - give_up_after + 6 - rng.below(20), 0), until }],
  }

  Scenario {
    seed: rng.below(1_000_000),
    duration: lands + 60,
    assumptions: Assumptions { give_up_after },
    radio: Conditions {
      loss: one_of([0, 10, 30], edit rng),
      handover_loss: one_of([0, 20, 60], edit rng),
      repeats: one_of([0, 30], edit rng),
      longest_delay: one_of([2, 6, 15], edit rng),
    },
    colony: coast.colony,
    posts: coast.sites,
    birds: [bird],
    crashes: List.filled_by(rng.below(2), _ => {
      from = rng.below(lands)
      Crash { post: rng.below(coast.sites.size), down: Period { from, until: from + 30 } }
    }),
  }
}

// This goes by what the microphones heard, and not by what any post knew.
test "no track spans a longer silence than give_up_after, whatever is lost or late" {
  set_time_limit(120s)
  var rng = random.new(0), too_long = 0, at_the_limit = 0
  for _ in 0..3000 {
    night = run(draw_silent_night(edit rng))
    tracks = Report(night).tracks
    heard = night.readings()
    limit = night.scenario.assumptions.give_up_after
    for at in 1..heard.size {
      (from, to) = (heard[at - 1].time, heard[at].time)
      if to - from < limit { continue }
      begun = tracks.filter(track => track.readings[0].time <= from)
      goes_on = begun.any(track => track.readings.any(reading => reading.time >= to))
      if to - from == limit {
        if goes_on { at_the_limit += 1 }
        continue
      }

      too_long += 1
      expect not goes_on
      expect not night.events.any(event => {
        event.action is :arrived(track)
          and heard[Int(track)].time <= from
          and not begun.any(listed => listed.id == track and listed.reached_colony)
      })
    }
  }

  expect too_long > 900 and at_the_limit > 50
}
