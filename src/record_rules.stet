// The terms in which a post's claims say that what it holds, files and sends is genuine.
part of post

// The tracks that it has followed in are those under which it has filed a reading from the colony.
pub spec fn Post.knows_its_arrivals(self, colony: Colony) -> Bool {
  every track: TrackId {
    @followed_in.has(track) == has_arrival(@card.filed, track, colony)
  }
}

spec fn Post.is_done_with(self, track: TrackId) -> Bool {
  @arrived.has(track) and not @held.has(track) and not @watches.has(track)
}

// It's done with each track whose arrival it has filed since then.
spec fn Post.is_done_with_arrivals_since(self, before: Post) -> Bool {
  every track in @followed_in { before.followed_in.has(track) or @is_done_with(track) }
}

// It has a reading of that track from this time or later, in a trail or on its card.
spec fn Post.knows_was_heard_since(self, track: TrackId, time: Int) -> Bool {
  (@held.get(track) is some(held) and held.trail.last().time >= time)
    or (@watches.get(track) is some(watch) and watch.trail.last().time >= time)
    or any filing in @card.filed { filing.track == track and filing.reading.time >= time }
}

// Each reading that it has filed since then began a track, or came at most `give_up_after` after
// another that it had for the track.
spec fn Post.has_filed_in_time_since(self, before: Post, give_up_after: Int) -> Bool {
  every filing in @card.filed {
    before.card.filed.has(filing)
      or filing.track == track_named_after(filing.reading.id)
      or before.knows_was_heard_since(filing.track, filing.reading.time - give_up_after)
  }
}

spec fn Post.last_term(self, track: TrackId) -> Int { @terms_taken.get(track) else 0 }

spec fn Post.has_deed(self, track: TrackId, custody: Custody, register: Register) -> Bool {
  if custody.role is :standing_in(heir) {
    register.has_issued(Deed { track, term: custody.term + 1, post: heir })
  } else {
    register.is_current(Deed { track, term: custody.term, post: @id })
      and custody.term <= @last_term(track)
  }
}

// It has the deed to each track that it owns, and won't act again on one that it has given up. The
// register bears out all that it has written down, or is about to send.
pub spec fn Post.keeps_to(self, register: Register) -> Bool {
  (every track, held in @held { @has_deed(track, held.custody, register) })
    and (every deed: Deed {
      if register.spent.has(deed) and deed.post == @id { deed.term <= @last_term(deed.track) }
    })
    and register.bears_out_card(@card, @id)
    and every envelope in @outbox.envelopes { register.bears_out(envelope) }
}

// The register once this post has had that message. Only an awaited acceptance changes it.
pub spec fn Post.register_after(self, envelope: Envelope, register: Register) -> Register {
  :accept(track, term) = envelope.message else return register
  held = @held.get(track) else return register
  :offering(heir, _) = held.custody.role else return register
  if heir != envelope.from or term != held.custody.term { return register }
  register.after_grant(Deed { track, term, post: @id }, Deed { track, term: term + 1, post: heir })
}
