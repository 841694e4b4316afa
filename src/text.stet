// Writes the reports and the log for people to read.
import unicode
import ./count { Count, Figures }
import ./events { Action, Event }
import ./geometry { Point }
import ./ledger { SeasonReport }
import ./readings { Time, TrackId }
import ./report { Energy, Report, TrackReport }
import ./season { Season }

// `left_out` is the number of tracks that were too short to list.
pub fn report_text(report: Report, left_out: Int) -> Text {
  claim result.starts_with(count_text(report, left_out))

  sections: List<Text> = [
    count_text(report, left_out),
    tracks_text(report),
    energy_text(report.energy),
    radio_text(report),
  ]
  sections.filter(section => not section.is_empty()).join("\n")
}

fn count_text(report: Report, left_out: Int) -> Text {
  claim result.starts_with(headline("Flights counted", report.count.figures()))

  count = report.count
  var text = headline("Flights counted", count.figures())
  doubtful = Set.of(count.doubtful_arrivals)
  for track in report.tracks {
    if not doubtful.has(track.id) { continue }
    last = track.readings[track.readings.size - 1]
    text.add("  doubtful arrival: {name(track.id)} at {clock(last.time)}, ")
    text.add("near {place(last.position)}, where another bird was calling\n")
  }

  for duplicate in count.possible_duplicates {
    text.add(
      "  possible duplicate: {name(duplicate.track)} may be the bird of {name(duplicate.earlier)}\n"
    )
  }

  for crossing in count.ambiguous_crossings {
    text.add("  ambiguous crossing: {name(crossing.one)} and {name(crossing.other)}, ")
    text.add("{clock(crossing.from)} to {clock(crossing.to)}, near {place(crossing.near)}\n")
  }

  for track in count.possible_residents { text.add("  possible resident: {name(track)}\n") }

  if left_out > 0 { text.add("Short tracks left out: {left_out}\n") }
  text + "Birds simulated: {report.truth.birds_flown} ({report.truth.birds_heard} heard)\n"
}

// The first line of a night's text or a season's.
fn headline(title: Str, figures: Figures) -> Text {
  spec flights = range(figures.fewest, figures.most)
  spec arrivals = range(figures.reached_colony, figures.reached_colony_most)
  claim result == "{title}: {flights} ({arrivals} heard reaching the colony)\n"

  "{title}: {flight_range(figures)} ({arrival_range(figures)} heard reaching the colony)\n"
}

fn flight_range(figures: Figures) -> Text { range(figures.fewest, figures.most) }

fn arrival_range(figures: Figures) -> Text {
  range(figures.reached_colony, figures.reached_colony_most)
}

fn range(low: Int, high: Int) -> Text {
  claim result == if low == high { "{low}" } else { "{low} to {high}" }

  if low == high { "{high}" } else { "{low} to {high}" }
}

fn tracks_text(report: Report) -> Text {
  if report.tracks.is_empty() { return "" }
  var rows: List<List<Text>> = [
    ["Track", "First heard", "Last heard", "Readings", "Colony", "Marks", "Owners"],
  ]
  marked = Marked(report.count)
  for track in report.tracks {
    first = track.readings[0]
    last = track.readings[track.readings.size - 1]
    rows.push([
      name(track.id),
      "{clock(first.time)} {place(first.position)}",
      "{clock(last.time)} {place(last.position)}",
      "{track.readings.size}",
      arrival(track, marked),
      marks(track, marked),
      track.owners.map(post => "{post}").join(">"),
    ])
  }

  unicode.format_table(rows, [:left, :left, :left, :right])
}

// The tracks that have each kind of mark.
data Marked {
  doubtful: Set<TrackId>,
  duplicates: Set<TrackId>,
  crossed: Set<TrackId>,
  residents: Set<TrackId>,
}

fn Marked.new(count: Count) -> Marked {
  Marked {
    doubtful: Set.of(count.doubtful_arrivals),
    duplicates: Set.of(count.possible_duplicates.map(duplicate => duplicate.track)),
    crossed: Set.of(count.ambiguous_crossings.flat_map(crossing => [crossing.one, crossing.other])),
    residents: Set.of(count.possible_residents),
  }
}

fn arrival(track: TrackReport, marked: Marked) -> Str {
  if marked.doubtful.has(track.id) { return "yes?" }
  if track.reached_colony { "yes" } else { "no" }
}

fn marks(track: TrackReport, marked: Marked) -> Text {
  var words = List<Text>()
  if marked.duplicates.has(track.id) { words.push("duplicate?") }
  if marked.crossed.has(track.id) { words.push("crossing?") }
  if marked.residents.has(track.id) { words.push("resident?") }
  if words.is_empty() { "-" } else { words.join(" ") }
}

fn energy_text(energy: Energy) -> Text {
  var rows: List<List<Text>> = [["Post", "Sleeping", "Listening", "Sending"]]
  for post in energy.posts {
    var row: List<Text> = [
      "{post.post}",
      joules(post.sleeping),
      joules(post.listening),
      joules(post.sending),
    ]
    if post.is_flat { row.push("flat") }
    rows.push(row)
  }

  "Energy used: {joules(energy.total)} (listening all night would take {joules(energy.if_always_listening)})\n"
    + unicode.format_table(rows, [:left, :right, :right, :right])
}

fn radio_text(report: Report) -> Text {
  messages = report.messages
  "Handovers: {report.handovers.completed} completed, {report.handovers.retries} retried\n"
    + "Messages: {messages.sent} sent, {messages.lost} lost, {messages.repeated} delivered twice\n"
}

pub fn season_text(report: SeasonReport, season: Season) -> Text {
  claim result.starts_with(totals_text(report))

  totals_text(report) + "\n" + nights_text(report, season) + "\n" + posts_text(report)
}

fn totals_text(report: SeasonReport) -> Text {
  claim result.starts_with(headline("Season's flights", report.count))

  var text = headline("Season's flights", report.count)
  text.add("Whole nights: {report.whole_nights} of {report.nights.size}")
  if report.whole_nights > 0 {
    low = average(report.whole_count.reached_colony, report.whole_nights)
    high = average(report.whole_count.reached_colony_most, report.whole_nights)
    text.add(" ({if low == high { low } else { "{low} to {high}" }} arrivals a night)")
  }

  text + "\n"
}

// To one decimal, with halves rounded up.
fn average(total: Int, nights: Int) -> Text {
  tenths = (20 * total + nights) / (2 * nights)
  "{tenths / 10}.{tenths % 10}"
}

fn nights_text(report: SeasonReport, season: Season) -> Text {
  var rows: List<List<Text>> = [["Night", "Flights", "Arrivals", "Energy", "Down too long"]]
  for at, night in report.nights {
    down = night.posts.filter(post => post.is_down_too_long(season.nights[at].duration))
    rows.push([
      "{at + 1}",
      flight_range(night.count),
      arrival_range(night.count),
      joules(night.posts.sum(post => post.used)),
      if down.is_empty() { "-" } else { down.map(post => "{post.post}").join(",") },
    ])
  }

  unicode.format_table(rows, [:left, :left, :left, :right])
}

fn posts_text(report: SeasonReport) -> Text {
  var rows: List<List<Text>> = [["Post", "Used", "Gained", "Left", "First flat"]]
  nights = report.nights
  for id, post in nights[nights.size - 1].posts {
    first_flat = nights.find_where(night => night.posts[id].is_flat)
    rows.push([
      "{id}",
      joules(nights.sum(night => night.posts[id].used)),
      joules(nights.sum(night => night.posts[id].gained)),
      joules(post.left),
      if first_flat is some(at) { "night {at + 1}" } else { "-" },
    ])
  }

  unicode.format_table(rows, [:left, :right, :right, :right])
}

pub fn log_text(events: [Event]) -> Text {
  events.map(event => "{clock(event.time)} post {event.post} {describe(event.action)}\n").join("")
}

fn describe(action: Action) -> Text {
  match action {
    :began(track) => "begins {name(track)}"
    :withdrew(track, kept) => "withdraws {name(track)}, which repeats {name(kept)}"
    :offered(track, to) => "offers {name(track)} to post {to}"
    :retried(track, to) => "retries handing {name(track)} to post {to}"
    :took_over(track, from) => "takes {name(track)} over from post {from}"
    :arrived(track) => "follows {name(track)} into the colony"
    :lost(track) => "gives up on {name(track)}"
    :crashed => "crashes"
    :restarted => "restarts"
    :went_flat => "runs out of energy"
  }
}

fn name(track: TrackId) -> Text { "T{Int(track)}" }
fn place(point: Point) -> Text { "({point.x}, {point.y})" }

fn clock(time: Time) -> Text {
  "{time / 3600}:{(time / 60 % 60).zero_pad(2)}:{(time % 60).zero_pad(2)}"
}

fn joules(millijoules: Int) -> Text { "{millijoules / 1000}.{(millijoules % 1000).zero_pad(3)} J" }

expect clock(36_061) == "10:01:01"
expect joules(12_034) == "12.034 J"
