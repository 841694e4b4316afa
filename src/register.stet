// What an onlooker who saw every post could write down. It's only there for the proofs: no post
// reads it, and it isn't in the built program.
import ./messages { Envelope }
import ./readings { PostId, Reading, ReadingId, TrackId, first_reading_of, track_named_after }
import ./tracks { Card, Filing, has_no_repeats }

// A post's right to own a track for one term.
pub data Deed { track: TrackId, term: Int, post: PostId }

pub spec data Register {
  // A track has one current deed, and only its holder may own the track.
  current: SpecMap<TrackId, Deed> = SpecMap<TrackId, Deed>(),
  spent: SpecSet<Deed> = SpecSet<Deed>(),

  // Each reading, with the one track that the post which heard it chose for it.
  filings: SpecMap<ReadingId, Filing> = SpecMap<ReadingId, Filing>(),
}

pub spec fn Register.is_current(self, deed: Deed) -> Bool { @current.get(deed.track) == deed }

pub spec fn Register.has_issued(self, deed: Deed) -> Bool { @is_current(deed) or @spent.has(deed) }

pub spec fn Register.has_filing(self, filing: Filing) -> Bool {
  @filings.get(filing.reading.id) == filing
}

// A post begins a track once, with a reading of its own, and files readings only where they were
// sent.
pub spec fn Register.bears_out_card(self, card: Card, post: PostId) -> Bool {
  has_no_repeats(card.begun)
    and (every filing in card.filed { @has_filing(filing) })
    and every track in card.begun {
      @filings.get(first_reading_of(track)) is some(first)
        and first.track == track
        and first.reading.post == post
        and card.filed.has(first)
    }
}

// Whether it has all that this message says.
pub spec fn Register.bears_out(self, envelope: Envelope) -> Bool {
  match envelope.message {
    :grant(notice) =>
      @has_issued(Deed { track: notice.track, term: notice.term, post: envelope.to })
    :heard(filing) => @has_filing(filing)
    else => true
  }
}

// Any reading may begin a track, so the post that hears it gets the first deed.
pub spec fn Register.after_reading(self, reading: Reading, chosen: TrackId?) -> Register {
  track = track_named_after(reading.id)
  Register {
    ..self,
    current: @current.with_entry(track, Deed { track, term: 0, post: reading.post }),
    filings: @filings.with_entry(reading.id, Filing { track: chosen else track, reading }),
  }
}

pub spec fn Register.is_new(self, reading: Reading) -> Bool {
  not @filings.has(reading.id) and not @current.has(track_named_after(reading.id))
}

pub spec fn Register.after_grant(self, given_up: Deed, next: Deed) -> Register {
  Register {
    ..self,
    current: @current.with_entry(next.track, next),
    spent: @spent.with_key(given_up),
  }
}
