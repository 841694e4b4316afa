// What posts say to each other. Any message may be lost, late, out of order or repeated.
import ./readings { PostId, TrackId }
import ./search { Trail }
import ./tracks { Filing }

// A track, as its sender last knew it.
pub data Notice { track: TrackId, trail: Trail }

pub type Message =
  | wake(Notice)    // Listen for this bird, and report to me.
  | heard(Filing)   // This reading fits your track best.
  | ended(TrackId)  // You can stop listening for it.

pub data Envelope { from: PostId, to: PostId, message: Message }
