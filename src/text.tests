import ./battery { Power }
import ./invent { Recipe, invent }
import ./ledger { Summary }
import ./night { run }
import ./scenario { Scenario }

// The words of the one line that begins with this word.
fn row(text: Str, first_word: Str) -> Text {
  [line] = text.lines().filter(line => line.starts_with("{first_word} "))
    else panic("one line begins with it")
  line.words().list().join(" ")
}

fn expect_track(text: Str, track: TrackReport, count: Count) {
  id = "T{Int(track.id)}"
  var cells: List<Text> = [id]
  for at in [0, track.readings.size - 1] {
    reading = track.readings[at]
    cells.push("{clock(reading.time)} ({reading.position.x}, {reading.position.y})")
  }

  cells.push("{track.readings.size}")
  colony = if track.reached_colony { "yes" } else { "no" }
  cells.push(if text.contains("doubtful arrival: {id} ") { "{colony}?" } else { colony })
  if text.contains("possible duplicate: {id} ") { cells.push("duplicate?") }
  if count.ambiguous_crossings.any(crossing => [crossing.one, crossing.other].has(track.id)) {
    cells.push("crossing?")
  }

  if count.possible_residents.has(track.id) { cells.push("resident?") }
  if cells.size == 5 { cells.push("-") }
  cells.push(track.owners.map(post => "{post}").join(">"))
  expect row(text, id) == cells.join(" ")
}

test "the text has every track, every mark and every post's energy" (seed: Int, is_weak: Bool) {
  set_time_limit(120s)
  night = run(Scenario {
    ..invent(Recipe { seed, posts: 7, birds: 12, crashes: 6 }),
    power: Power { battery: if is_weak { 50_000 } else { 10_000_000 } },
  })

  report = Report(night)
  text = report_text(report, report.left_out(night))
  count = report.count
  expect text.count("\nT") == report.tracks.size + min(report.tracks.size, 1)  // With the heading.
  for track in report.tracks { expect_track(text, track, count) }

  // The doubtful arrivals come straight after the first line.
  expect text.count("doubtful arrival:") == count.doubtful_arrivals.size
  for at, track in report.tracks.filter(track => count.doubtful_arrivals.has(track.id)) {
    last = track.readings[track.readings.size - 1]
    expect text.lines()[1 + at]
      == "  doubtful arrival: T{Int(track.id)} at {clock(last.time)}, "
        + "near ({last.position.x}, {last.position.y}), where another bird was calling"
  }

  expect text.count("possible duplicate:") == count.possible_duplicates.size
  for mark in count.possible_duplicates {
    expect text.contains(": T{Int(mark.track)} may be the bird of T{Int(mark.earlier)}\n")
  }

  expect text.count("ambiguous crossing:") == count.ambiguous_crossings.size
  for mark in count.ambiguous_crossings {
    expect text.contains(": T{Int(mark.one)} and T{Int(mark.other)}, {clock(mark.from)} to ")
  }

  expect text.contains("\nEnergy used: {joules(report.energy.total)} (")
  for post in report.energy.posts {
    used = "{joules(post.sleeping)} {joules(post.listening)} {joules(post.sending)}"
    expect row(text, "{post.post}")
      == "{post.post} {used}" + if post.is_flat { " flat" } else { "" }
  }
}

test describe {
  :withdrew(TrackId(7), TrackId(5)) => "withdraws T7, which repeats T5"
  :offered(TrackId(7), 2)           => "offers T7 to post 2"
  :retried(TrackId(7), 2)           => "retries handing T7 to post 2"
  :took_over(TrackId(7), 2)         => "takes T7 over from post 2"
  :lost(TrackId(7))                 => "gives up on T7"
  :crashed                          => "crashes"
  :restarted                        => "restarts"
  :went_flat                        => "runs out of energy"
}

fn second_line(low: Int, high: Int, whole_nights: Int) -> Text {
  count = Figures { fewest: 900, most: 999, reached_colony: 800, reached_colony_most: 888 }
  report = SeasonReport {
    count,
    whole_nights,
    whole_count: Figures { ..count, reached_colony: low, reached_colony_most: high },
    nights: List.filled(50, Summary { count, is_whole: false, posts: [] }),
  }

  [first, second] = totals_text(report).lines() else panic("there are two lines")
  expect first == "Season's flights: 900 to 999 (800 to 888 heard reaching the colony)"
  second
}

test "each end of the average has one decimal, halves up, and ends that print alike print once" {
  expect second_line(0, 0, 0) == "Whole nights: 0 of 50"
  expect second_line(0, 12, 1) == "Whole nights: 1 of 50 (0.0 to 12.0 arrivals a night)"
  expect second_line(1, 3, 4) == "Whole nights: 4 of 50 (0.3 to 0.8 arrivals a night)"
  expect second_line(397, 398, 40) == "Whole nights: 40 of 50 (9.9 to 10.0 arrivals a night)"
  expect second_line(38, 41, 40) == "Whole nights: 40 of 50 (1.0 arrivals a night)"
}
