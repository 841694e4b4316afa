import ./flights { flights_of }
import ./invent { Recipe, invent }
import ./night { run }
import ./plain_duplicates { plain_duplicates }
import ./samples { flight }
import ./scenario { Scenario }

type Seconds = Int where 0 <= it <= 40
type FewPairs = Int where 1 <= it <= 50

// Birds that hover give ties, if the readings are exact.
test "the duplicates are the same however few pairs are tried at once" (
  seed: Int,
  give_up_after: Seconds,
  wait: Seconds,
  is_exact: Bool,
  at_once: FewPairs,
) {
  set_time_limit(120s)
  made = invent(Recipe { seed, posts: 4, birds: 4, crashes: 3 })
  hovering = [0, 1].map(at => flight([(at, 300 * at, 0), (60, 300 * at, 0)]))
  assumptions = Assumptions {
    give_up_after,
    same_bird_within: 10 * wait,
    reading_error: if is_exact { 0 } else { 15 },
  }

  scenario = Scenario { ..made, assumptions, birds: made.birds + hovering[..] }
  final = run(scenario).final_tracks()
  flights = flights_of(final, assumptions)
  expected = plain_duplicates(final.tracks, scenario)
  expect group_duplicates(flights, assumptions, at_once).duplicates == expected
  expect group_duplicates(flights, assumptions).duplicates == expected
}
