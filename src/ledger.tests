import ./battery { Power }
import ./birds { Period }
import ./invent { Recipe, invent_season }
import ./plain_season { check_season }
import ./radio { Percent }
import ./samples { commuter, straight_coast }
import ./scenario { Crash }
import ./season { Panel, Plan }

// On a straight coast of ten posts, whose first is a sentry.
fn season_of(nights: [Plan]) -> Season {
  coast = straight_coast(10)
  Season { colony: coast.colony, posts: coast.sites, nights: copy nights }
}

fn ten_hours() -> Plan { Plan { duration: 36_000, birds: [commuter()] } }

test "a sentry dies in its fifth ten-hour night, and hears nothing more until it's swapped" {
  report =
    SeasonReport(season_of(List.filled(6, ten_hours()) + [Plan { ..ten_hours(), swaps: [0] }]))
  expect report.nights.map(night => night.is_whole) == [true, true, true, true, false, false, true]
  expect report.nights.map(night => night.count.most) == [1, 1, 1, 1, 1, 0, 1]
  expect (report.count.most, report.whole_nights, report.whole_count.most) == (6, 5, 5)
}

test "a flat post starts again with whatever it has, and may go flat again" {
  plans = [0, 0, 50, 100].map(sun => Plan { duration: 100, birds: [], sun })
  report = SeasonReport(Season {
    ..season_of(plans),
    power: Power { battery: 1000 },
    panels: [Panel { post: 0, gives: 41 }],
  })

  expect report.nights.map(night => night.posts[0]) == [
    PostSummary { post: 0, gained: 0, used: 960, left: 40, missed: 84, is_flat: true },
    PostSummary { post: 0, gained: 0, used: 0, left: 40, missed: 100, is_flat: true },
    PostSummary { post: 0, gained: 20, used: 60, left: 0, missed: 99, is_flat: true },
    PostSummary { post: 0, gained: 41, used: 0, left: 41, missed: 100, is_flat: true },
  ]
}

test "a night is whole if no post misses more than a tenth of it, and a crash ends at dawn" {
  plans = [(109, 99), (109, 98), (100, 90), (9, 8), (0, 0)].map(((duration, from)) => Plan {
    duration,
    birds: [],
    crashes: [3, 4].map(post => Crash { post, down: Period { from, until: 900 } }),
  })

  expect SeasonReport(season_of(plans)).nights.map(night => (night.posts[3].missed, night.is_whole))
    == [(10, true), (11, false), (10, true), (1, false), (0, true)]
}

type Five = Int where 0 <= it < 5

data Day { sun: Percent, swaps: [Five?; 2], crash: (Five, Percent, Percent), has_seed: Bool }

// A battery lasts for up to five of these short nights of listening, and a panel may fill it.
test "a season agrees with the plain version, whatever the costs, the sun and the crashes" (
  seed: Int,
  costs: [Percent; 3],
  lasts: Percent,
  panels: [Percent?; 5],
  days: [Day; 5],
) {
  set_time_limit(120s)
  made = invent_season(Recipe { seed, posts: 5, birds: 2, crashes: 0 }, 5)
  [sleeping, listening, sending] = costs
  battery = 15 * lasts * max(listening, 1)
  check_season(Season {
    ..made,
    power: Power { battery, sleeping, listening, sending },
    panels: [4, 2, 0, 1, 3].filter_map(post => Panel {
      post,
      gives: (try panels[post]) * battery / 90,
    }),
    nights: List.filled_by(days.size, at => {
      day = days[at]
      (post, from, seconds) = day.crash
      Plan {
        seed: if day.has_seed { made.nights[at].seed } else { none },
        duration: 300,
        sun: day.sun,
        swaps: day.swaps.filter_map(swap => swap),
        birds: made.nights[at].birds,
        crashes: [Crash { post, down: Period { from: 3 * from, until: 3 * from + seconds + 1 } }],
      }
    }),
  })
}
