// A track that goes unheard for longer than `give_up_after` is over, on whole nights.
import ./birds { Bird, Period }
import ./coast { Colony, Site }
import ./night { run }
import ./radio { Conditions }
import ./report { Report }
import ./samples { flight, point, straight_coast }
import ./scenario { Scenario }
import ./search { Assumptions }
import ./text { log_text, report_text }

// A late notice wakes post 6 for T0 just after it has given up on it.
test "a track that was given up isn't followed in by a post that's left helping with it" {
  coast = straight_coast(7)
  bird = flight([(0, 0, 0), (200, 2400, 0)])
  night = run(Scenario {
    seed: 1406,
    duration: 260,
    radio: Conditions { loss: 10, handover_loss: 20 },
    colony: coast.colony,
    posts: coast.sites,
    birds: [Bird { ..bird, silences: [Period { from: 90, until: 193 }] }],
  })

  expect log_text(night.events).ends_with("""
    0:02:45 post 5 offers T0 to post 6
    0:02:53 post 5 retries handing T0 to post 6
    0:02:55 post 6 takes T0 over from post 5
    0:02:56 post 6 gives up on T0

    """)

  report = Report(night)
  expect report.tracks.map(track => track.readings.last()?.time) == [85]
  expect report.count.reached_colony_most == 0
}

// It's heard at 15 seconds, and next from inside the colony at 105.
fn back_after_90_seconds(give_up_after: Int) -> Text {
  bird = flight([(0, 440, 0), (110, 0, 0)])
  night = run(Scenario {
    duration: 200,
    assumptions: Assumptions { reading_error: 0, give_up_after },
    colony: Colony { position: point(0, 0) },
    posts: [Site { position: point(0, 0), sentry: true }],
    birds: [Bird { ..bird, silences: [Period { from: 16, until: 105 }] }],
  })

  report_text(Report(night), night)
}

test "a bird that's unheard for exactly give_up_after still arrives" {
  expect back_after_90_seconds(89).starts_with("Flights counted: 1 (0 heard reaching the colony)\n")
  expect back_after_90_seconds(90) == """
    Flights counted: 1 (1 heard reaching the colony)
    Birds simulated: 1 (1 heard)

    Track  First heard       Last heard       Readings  Colony  Marks  Owners
    T0     0:00:00 (440, 0)  0:01:45 (20, 0)         5  yes     -      0

    Energy used: 12.000 J (listening all night would take 12.000 J)
    Post  Sleeping  Listening  Sending
    0      0.000 J   12.000 J  0.000 J

    Handovers: 0 completed, 0 retried
    Messages: 0 sent, 0 lost, 0 delivered twice

    """
}
