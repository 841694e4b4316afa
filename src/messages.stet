// What posts say to each other. Any message may be lost, late, out of order or repeated.
import ./handover { Term }
import ./readings { PostId, TrackId }
import ./search { Trail }
import ./tracks { Filing }

// A track, as its sender last knew it.
pub data Notice { track: TrackId, term: Term, trail: Trail }

pub type Message =
  | wake(Notice)          // Listen for this bird, and report to me.
  | heard(Filing)         // This reading fits your track best.
  | missed(Filing)        // I heard this while the track was on its way to you.
  | arrived(TrackId)      // It has been followed into the colony, so stop for good.
  | ended(TrackId, Term)  // You can stop listening for it.
  | offer(TrackId, Term)  // Will you take this track?
  | accept(TrackId, Term)
  | decline(TrackId, Term)
  | grant(Notice)  // It's yours, from this new term on.
  | confirm(TrackId, Term)

pub fn Message.is_handover(self) -> Bool {
  match self {
    :wake(_) | :heard(_) | :missed(_) | :arrived(_) | :ended(_, _) => false
    :offer(_, _) | :accept(_, _) | :decline(_, _) | :grant(_) | :confirm(_, _) => true
  }
}

pub data Envelope { from: PostId, to: PostId, message: Message }
