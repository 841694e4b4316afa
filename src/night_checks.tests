// Holds a whole night against the rules in NOTES.md. The nights themselves are in report.tests.
import ./battery { Millijoules }
import ./night { Night }
import ./plain_doubts { plain_doubts }
import ./plain_night { Account, PlainNight }
import ./plain_residents { plain_residents }
import ./printing { text_of }
import ./readings { Reading, TrackId }
import ./report { Energy, PostEnergy, Report, TrackReport }
import ./scenario { Scenario }
import ./search { Assumptions, Trail }

// The report's tracks that reach the colony are those that the log follows in, and they end there.
pub fn check_arrivals(night: Night, report: Report) {
  for track in report.tracks {
    is_followed_in = night.events.any(event => event.action == :arrived(track.id))
    last = track.readings[track.readings.size - 1]
    expect track.reached_colony == is_followed_in
    expect night.scenario.colony.contains(last.position) == is_followed_in
  }

  // The printed figure goes up to every track that the log follows in, even one that was withdrawn.
  followed_in = Set.of(night.events.filter_map(event => {
    if event.action is :arrived(track) { track } else { none }
  }))

  figure =
    text_of(report, night).lines()[0].cut_last('(').1 else panic("the arrivals are in brackets")
  expect " {figure}".ends_with(" {followed_in.size} heard reaching the colony)")
}

pub fn check_doubts(night: Night, report: Report) {
  expect report.count.doubtful_arrivals == plain_doubts(report.tracks, night)
}

pub fn check_residents(night: Night, report: Report) {
  expect report.count.possible_residents == plain_residents(report.tracks, night)
}

// Gives the same number to tracks that possible duplicates link.
fn number_birds(report: Report) -> Map<TrackId, Int> {
  var birds = Map.of(report.tracks, track => (track.id, Int(track.id)))
  for _ in report.tracks {
    for mark in report.count.possible_duplicates {
      bird = min(birds[mark.track], birds[mark.earlier])
      for track in [mark.track, mark.earlier] { birds[track] = bird }
    }
  }

  birds
}

// The low ends and the most arrivals, worked out again from the tracks and the marks.
fn check_figures(report: Report, residents: [TrackId]) {
  birds = number_birds(report)
  flights = report.tracks.filter(track => not residents.has(track.id))
  expect report.count.fewest == Set.of(flights.map(track => birds[track.id])).size
  sure = flights.filter(
    track => track.reached_colony and not report.count.doubtful_arrivals.has(track.id)
  )
  expect report.count.reached_colony == Set.of(sure.map(track => birds[track.id])).size
  expect report.count.reached_colony_most == report.tracks.count(track => track.reached_colony)
}

// Whether a reading was inside the search for a track, while that was still being followed.
fn is_in_search(reading: Reading, track: TrackReport, assumptions: Assumptions) -> Bool {
  first = track.readings[0]
  var trail = Trail(first)
  for next in track.readings[1..] {
    if next.time < reading.time { expect trail.add(next, assumptions.max_speed) }
  }

  is_over = if track.reached_colony {
    track.readings.all(other => other.time < reading.time)
  } else {
    trail.is_lost(reading.time, assumptions)
  }

  first.time <= reading.time and not is_over and trail.covers(reading, assumptions)
}

// Two tracks that could have had the same reading are marked as crossing, or as one bird.
fn check_marks(report: Report, assumptions: Assumptions) {
  birds = number_birds(report)
  crossings = report.count.ambiguous_crossings.flat_map(mark => [
    (mark.one, mark.other),
    (mark.other, mark.one),
  ])
  for track in report.tracks {
    for rival in report.tracks {
      if birds[track.id] == birds[rival.id] or crossings.has((track.id, rival.id)) { continue }
      expect not track.readings.any(reading => is_in_search(reading, rival, assumptions))
    }
  }
}

// The report has what each post was charged for every second and every message.
fn check_energy(energy: Energy, accounts: [Account], charges: [Millijoules]) {
  expect energy.posts == List.filled_by(accounts.size, post => PostEnergy {
    post,
    sleeping: accounts[post].sleeping,
    listening: accounts[post].listening,
    sending: accounts[post].sending,
    is_flat: accounts[post].is_flat,
  })

  expect energy.total == accounts.sum(post => post.sleeping + post.listening + post.sending)
  expect energy.posts.all(
    post => post.sleeping + post.listening + post.sending <= charges[post.post]
  )
}

// No post has carried a track on after a longer silence than the scenario allows. A tentative track
// is allowed a third of it.
fn check_silences(night: Night) {
  patience = night.scenario.assumptions.give_up_after
  for station in night.stations {
    for track in station.post.held_tracks() {
      recent = station.post.notice_of(track).trail.recent
      for at in 1..recent.size {
        expect recent[at].time - recent[at - 1].time
          <= if recent.size < 4 { patience / 3 } else { patience }
      }
    }
  }
}

// A post's last line says that it ran out of energy if it did, and no other line says so.
pub fn check_last_lines(night: Night) {
  for id, station in night.stations {
    lines = night.events.filter(event => event.post == id)
    expect lines.find_where(event => event.action is :went_flat)
      == if station.battery.is_flat { some(lines.size - 1) } else { none }
  }
}

pub fn check_rules(scenario: Scenario) {
  check_rules_on(scenario, List.filled(scenario.posts.size, scenario.power.battery))
}

// Runs a night, and checks each rule that holds whatever the birds and the faults are.
pub fn check_rules_on(scenario: Scenario, charges: [Millijoules]) {
  var night = Night(scenario, charges), plain = PlainNight(scenario, charges)
  var begun = List<TrackId>(), events_seen = 0
  while not night.is_over() {
    night.step()
    plain.follow(night)
    check_silences(night)
    for event in night.events[events_seen..] {
      if event.action is :began(track) { begun.push(track) }
      if event.action is :withdrew(track, _) { begun.retain(other => other != track) }
    }

    events_seen = night.events.size
    for track in begun {
      expect night.stations.count(station => station.post.owns(track)) <= 1
    }
  }

  // Only a reading begins a track, so the handovers have added none.
  gathered = night.final_tracks().tracks
  expect gathered.map(track => track.id) == begun.sorted_by(track => Int(track))

  // The report has them all, but for the short ones that no post followed in.
  short = gathered
    .filter(track => track.readings.size < scenario.assumptions.fewest_readings)
    .map(track => track.id)
    .filter(track => not night.events.any(event => event.action == :arrived(track)))
  begun.retain(track => not short.has(track))
  report = Report(night)
  expect report.tracks.map(track => track.id) == begun.sorted_by(track => Int(track))
  expect report.count.most == begun.size and report.left_out(night) == short.size
  residents = plain_residents(report.tracks, night)
  expect min(begun.size - residents.size, 1) <= report.count.fewest
    and report.count.reached_colony <= report.count.fewest

  check_figures(report, residents)
  check_marks(report, scenario.assumptions)
  check_energy(report.energy, plain.accounts, charges)
  check_arrivals(night, report)
  check_doubts(night, report)
  check_residents(night, report)
  check_last_lines(night)

  // The posts keep readings apart by themselves, before the cards are gathered.
  filed =
    night.stations.flat_map(station => station.post.card.filed).map(filing => filing.reading.id)
  expect Set.of(filed).size == filed.size

  var used = Set<Int>()
  for track in report.tracks {
    expect Int(track.readings[0].id) == Int(track.id)
    for at, reading in track.readings {
      expect reading == night.calls[Int(reading.id)].reading and not used.has(Int(reading.id))
      used.add(Int(reading.id))
      for earlier in track.readings[..at] {
        expect not scenario.colony.contains(earlier.position)
        metres = F64(reading.position.x - earlier.position.x)
          .hypot(F64(reading.position.y - earlier.position.y))
        expect metres <= F64(scenario.assumptions.max_speed * (reading.time - earlier.time))
      }
    }
  }
}
