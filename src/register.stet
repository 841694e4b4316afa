// What an onlooker who saw every post could write down. It's only there for the proofs: no post
// reads it, and it isn't in the built program.
import ./messages { Envelope }
import ./readings { PostId, TrackId }

// A post's right to own a track for one term.
pub data Deed { track: TrackId, term: Int, post: PostId }

// A track has one current deed, and only its holder may own the track.
pub spec data Register {
  current: SpecMap<TrackId, Deed> = SpecMap<TrackId, Deed>(),
  spent: SpecSet<Deed> = SpecSet<Deed>(),
}

pub spec fn Register.is_current(self, deed: Deed) -> Bool { @current.get(deed.track) == deed }

pub spec fn Register.has_issued(self, deed: Deed) -> Bool { @is_current(deed) or @spent.has(deed) }

// Whether it has all that this message says.
pub spec fn Register.bears_out(self, envelope: Envelope) -> Bool {
  match envelope.message {
    :grant(notice) =>
      @has_issued(Deed { track: notice.track, term: notice.term, post: envelope.to })
    else => true
  }
}

// Any reading may begin a track, so the post that hears it gets the first deed.
pub spec fn Register.after_reading(self, track: TrackId, post: PostId) -> Register {
  Register { ..self, current: @current.with_entry(track, Deed { track, term: 0, post }) }
}

pub spec fn Register.after_grant(self, given_up: Deed, next: Deed) -> Register {
  Register {
    ..self,
    current: @current.with_entry(next.track, next),
    spent: @spent.with_key(given_up),
  }
}
