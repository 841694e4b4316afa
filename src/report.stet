// The night's results, as the JSON output has them.
import json { Json }
import ./count { Count, count }
import ./night { Night }
import ./radio { Traffic }
import ./readings { PostId, Reading, TrackId }

pub data TrackReport {
  id: TrackId,
  reached_colony: Bool,
  owners: List<PostId>,
  readings: List<Reading>,
}

// In millijoules.
pub data PostEnergy { post: PostId, sleeping: Int, listening: Int, sending: Int, is_flat: Bool }
pub data Energy { total: Int, if_always_listening: Int, posts: List<PostEnergy> }

pub data Handovers { completed: Int, retries: Int }

// What only the simulation knows, to judge the count by.
pub data Truth { birds_flown: Int, birds_heard: Int }

pub data Report {
  count: Count,
  truth: Truth,
  handovers: Handovers,
  messages: Traffic,
  energy: Energy,
  tracks: List<TrackReport>,
}

pub Report is Json

pub fn Report.new(night: Night) -> Report {
  scenario = night.scenario
  final = night.final_tracks()
  owners = owners_by_track(night)
  Report {
    count: count(final, scenario.assumptions),
    truth: Truth {
      birds_flown: scenario.birds.count(bird => bird.route[0].time < scenario.duration),
      birds_heard: Set.of(night.calls.map(call => call.bird)).size,
    },
    handovers: Handovers {
      completed: night.events.count(event => event.action is :took_over(_, _)),
      retries: night.events.count(event => event.action is :retried(_, _)),
    },
    messages: night.radio.traffic,
    energy: energy(night),
    tracks: final.tracks.map(track => TrackReport {
      id: track.id,
      reached_colony: track.has_reached(scenario.colony),
      owners: owners[track.id],
      readings: track.readings,
    }),
  }
}

fn owners_by_track(night: Night) -> Map<TrackId, List<PostId>> {
  var owners = Map<TrackId, List<PostId>>()
  for event in night.events {
    if event.action is :began(track) | :took_over(track, _) {
      owners.get_or_insert(track, []).push(event.post)
    }
  }

  owners
}

fn energy(night: Night) -> Energy {
  var posts = List<PostEnergy>()
  for post, station in night.stations {
    battery = station.battery
    posts.push(PostEnergy {
      post,
      sleeping: battery.on_sleeping,
      listening: battery.on_listening,
      sending: battery.on_sending,
      is_flat: battery.is_flat,
    })
  }

  Energy {
    total: night.stations.sum(station => station.battery.used()),
    if_always_listening: posts.size * night.scenario.duration * night.scenario.power.listening,
    posts,
  }
}
