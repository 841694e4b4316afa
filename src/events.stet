// What happened in the night, for the log and the totals. No post ever reads these.
import ./readings { PostId, Time, TrackId }

pub type Action =
  | began(track: TrackId)
  | withdrew(track: TrackId, kept: TrackId)
  | offered(track: TrackId, to: PostId)
  | retried(track: TrackId, to: PostId)
  | took_over(track: TrackId, from: PostId)
  | arrived(track: TrackId)
  | lost(track: TrackId)
  | crashed
  | restarted
  | went_flat

pub data Event { time: Time, post: PostId, action: Action }

pub spec fn logs_arrival(events: [Event], track: TrackId) -> Bool {
  any event in events { event.action == :arrived(track) }
}
