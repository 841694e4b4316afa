// The night's results, as the JSON output has them.
import json { Json }
import ./count { Count, count, is_count_of }
import ./events { logs_arrival }
import ./night { Night, log_has_the_arrivals }
import ./radio { Traffic }
import ./readings { PostId, Reading, TrackId }
import ./tracks { is_left_out, keeps_to_speed, stops_at_colony }

pub data TrackReport {
  id: TrackId,
  reached_colony: Bool,
  owners: List<PostId>,
  readings: List<Reading>,
}

// In millijoules.
pub data PostEnergy { post: PostId, sleeping: Int, listening: Int, sending: Int, is_flat: Bool }
pub data Energy { total: Int, if_always_listening: Int, posts: List<PostEnergy> }

pub data Handovers { completed: Int, retries: Int }

// What only the simulation knows, to judge the count by.
pub data Truth { birds_flown: Int, birds_heard: Int }

pub data Report {
  count: Count,
  truth: Truth,
  handovers: Handovers,
  messages: Traffic,
  energy: Energy,
  tracks: List<TrackReport>,
}

pub Report is Json

pub fn Report.new(night: Night) -> Report {
  // It has the final tracks that remain, reading for reading, and their count.
  spec fewest = night.scenario.assumptions.fewest_readings
  spec every_track = night.final_tracks().tracks
  spec gathered = night.final_tracks().without_short(fewest)
  spec heard = night.calls.map(call => call.reading)
  claim result.tracks.size == gathered.tracks.size
  claim is_count_of(result.count, gathered, heard, night.scenario.assumptions)
  claim every at, track in result.tracks {
    track.id == gathered.tracks[at].id
      and track.readings == gathered.tracks[at].readings
      and track.reached_colony == gathered.tracks[at].has_reached(night.scenario.colony)
  }

  // The rest are just the short ones, so with the setting at 1 there are none.
  claim result.left_out(night)
    == every_track.count(track => is_left_out(track, fewest, night.scenario.colony))
  claim if fewest == 1 { result.left_out(night) == 0 }

  // No track is lost that has enough readings, or that the log follows in.
  claim every track in every_track {
    if track.readings.size >= fewest
        or night.is_all_logged() and logs_arrival(night.events, track.id) {
      any listed in result.tracks { listed.id == track.id and listed.readings == track.readings }
    }
  }

  // The arrivals' high end is that of all the tracks, whatever is left out.
  claim result.count.reached_colony_most
    == every_track.count(track => track.has_reached(night.scenario.colony))

  // So the spec's rules hold of what's reported, at the scenario's own speed.
  claim every track in result.tracks {
    track.readings.size > 0
      and keeps_to_speed(track.readings, night.scenario.assumptions.max_speed)
      and stops_at_colony(track.readings, night.scenario.colony)
  }

  claim every b in 0..result.tracks.size {
    every a in 0..b {
      every one in result.tracks[a].readings {
        every other in result.tracks[b].readings { one.id != other.id }
      }
    }
  }

  // A track reaches the colony exactly when the log says that a post followed it in.
  claim if night.is_all_logged() {
    every track in result.tracks { track.reached_colony == logs_arrival(night.events, track.id) }
  }

  claim is_energy_of(result.energy, night) and result.messages.sent == night.radio.history.size

  scenario = night.scenario
  final = night.final_tracks().without_short(scenario.assumptions.fewest_readings)
  prove every track in every_track {
    if night.is_all_logged() {
      track.has_reached(scenario.colony) == logs_arrival(night.events, track.id)
    }
  } by {
    log_has_the_arrivals(night, track.id)
  }

  prove every b in 0..final.tracks.size {
    every a in 0..b {
      every one in final.tracks[a].readings {
        every other in final.tracks[b].readings { one.id != other.id }
      }
    }
  }

  owners = owners_by_track(night)
  Report {
    count: count(final, night.readings(), scenario.assumptions),
    truth: Truth {
      birds_flown: scenario.birds.count(bird => bird.route[0].time < scenario.duration),
      birds_heard: Set.of(night.calls.map(call => call.bird)).size,
    },
    handovers: Handovers {
      completed: night.events.count(event => event.action is :took_over(_, _)),
      retries: night.events.count(event => event.action is :retried(_, _)),
    },
    messages: night.radio.traffic,
    energy: energy(night),
    tracks: final.tracks.map(track => TrackReport {
      id: track.id,
      reached_colony: track.has_reached(scenario.colony),
      owners: owners[track.id],
      readings: track.readings,
    }),
  }
}

// How many of its night's tracks were too short to list. It isn't a field, as the JSON lacks it.
pub fn Report.left_out(self, night: Night) -> Int { night.tracks_begun() - @tracks.size }

fn owners_by_track(night: Night) -> Map<TrackId, List<PostId>> {
  var owners = Map<TrackId, List<PostId>>()
  for event in night.events {
    if event.action is :began(track) | :took_over(track, _) {
      owners.get_or_insert(track, []).push(event.post)
    }
  }

  owners
}

// The figures are what each battery supplied, and the total is theirs.
spec fn is_energy_of(energy: Energy, night: Night) -> Bool {
  energy.posts.size == night.stations.size
    and energy.total == energy.posts.sum(post => post.sleeping + post.listening + post.sending)
    and every id, post in energy.posts {
      battery = night.stations[id].battery
      (post.post, post.sleeping, post.listening, post.sending, post.is_flat)
        == (id, battery.on_sleeping, battery.on_listening, battery.on_sending, battery.is_flat)
    }
}

fn energy(night: Night) -> Energy {
  claim is_energy_of(result, night)

  var posts = List<PostEnergy>()
  for post, station in night.stations {
    battery = station.battery
    posts.push(PostEnergy {
      post,
      sleeping: battery.on_sleeping,
      listening: battery.on_listening,
      sending: battery.on_sending,
      is_flat: battery.is_flat,
    })
  }

  Energy {
    total: posts.sum(post => post.sleeping + post.listening + post.sending),
    if_always_listening: posts.size * night.scenario.duration * night.scenario.power.listening,
    posts,
  }
}
