// A lone bird that's steadily heard counts once, however it turns and whatever happens to its
// handovers.
import ./birds { Bird }
import ./coast { Colony, Site }
import ./night { run }
import ./radio { Conditions, Percent }
import ./report { Report }
import ./samples { flight, point }
import ./scenario { Scenario }

fn expect_one_bird(report: Report) {
  count = report.count
  expect (count.fewest, count.most, report.tracks.size) == (1, 1, 1)
  expect count.possible_duplicates.is_empty() and count.ambiguous_crossings.is_empty()
}

// The coast runs east for 1,200 m, and then north for 1,200 m to the colony.
fn headland(birds: [Bird], handover_loss: Percent) -> Scenario {
  places = [(0, 0), (400, 0), (800, 0), (1200, 0), (1200, 400), (1200, 800), (1200, 1200)]
  Scenario {
    duration: 300,
    radio: Conditions { handover_loss },
    colony: Colony { position: point(1200, 1200) },
    posts: places.map(((x, y)) => Site { position: point(x, y), sentry: x == 0 }),
    birds: copy birds,
  }
}

fn round_the_corner(start: Int, seconds_a_leg: Int) -> Bird {
  flight([(start, 0, 0), (start + seconds_a_leg, 1200, 0), (start + 2 * seconds_a_leg, 1200, 1200)])
}

test "a bird that rounds a headland counts once, however many handovers are lost" {
  report = Report(run(headland([round_the_corner(0, 92)], each(0, 20, 50, 85, 100))))
  expect_one_bird(report)
  expect report.count.reached_colony == 1
}

test "so does a faster one, whatever its readings' errors" {
  scenario = headland([round_the_corner(0, 80)], each(0, 20, 50, 85, 100))
  for seed in 1..=100 { expect_one_bird(Report(run(Scenario { ..scenario, seed }))) }
}

test "so does one that doubles back" {
  bird = flight([(0, 0, 0), (80, 1200, 0), (120, 600, 0), (160, 1200, 0), (240, 1200, 1200)])
  expect_one_bird(Report(run(Scenario { ..headland([bird], each(0, 85, 100)), duration: 400 })))
}

test "two birds that round it half a minute apart are still two" {
  birds = [round_the_corner(0, 92), round_the_corner(30, 92)]
  count = Report(run(headland(birds, each(0, 85)))).count
  expect (count.fewest, count.reached_colony) == (2, 2)
}
