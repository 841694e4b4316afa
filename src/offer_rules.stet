// The terms in which a post's claims say whom it offers a track to. `before` and `after` are the
// post on either side of a tick. The numbers are those in NOTES.md, and not the code's constants.
part of post

// How far a post is from where the bird should be in 10 seconds, squared.
spec fn squared_miss(post: Point, trail: Trail, now: Int) -> Int {
  bird = trail.expected_at(now + 10)
  (post.x - bird.x) * (post.x - bird.x) + (post.y - bird.y) * (post.y - bird.y)
}

spec fn Post.knows_none_nearer(self, post: PostId, trail: Trail, now: Time, coast: Coast) -> Bool {
  coast.sites.get(post) is some(chosen) and every other, site in coast.sites {
    @unavailable.has(other)
      or squared_miss(chosen.position, trail, now) <= squared_miss(site.position, trail, now)
  }
}

// That post's time of being unavailable isn't up, or it's this one and its battery is low.
spec fn Post.passes_over(self, post: PostId, now: Time) -> Bool {
  (@unavailable.get(post) is some(until) and now < until) or (post == @id and @is_battery_low)
}

// Only a track with four readings is handed over.
spec fn Post.gives_up_on(self, post: PostId, track: TrackId, now: Time) -> Bool {
  @held.get(track) is some(held)
    and held.trail.recent.size >= 4
    and held.custody.gives_up_on(post, now)
}

spec fn Post.may_choose(self, post: PostId, track: TrackId, now: Time) -> Bool {
  not @passes_over(post, now) and not @gives_up_on(post, track, now)
}

// If it's an offer, it repeats one that awaits an answer, or else goes to the nearest available
// post.
spec fn is_fair_offer(
  envelope: Envelope,
  before: Post,
  after: Post,
  now: Time,
  coast: Coast,
) -> Bool {
  :offer(track, term) = envelope.message else return true
  held = before.held.get(track) else return false
  if not held.custody.is_free_to_choose(now) {
    return term == held.custody.term and held.custody.role is :offering(to, _) and to == envelope.to
  }

  term == held.custody.term
    and before.may_choose(envelope.to, track, now)
    and after.knows_none_nearer(envelope.to, held.trail, now, coast)
}

spec fn has_chosen(track: TrackId, before: Post, after: Post, now: Time, coast: Coast) -> Bool {
  held = before.held.get(track) else return false
  if held.trail.recent.size < 4 or not held.custody.is_free_to_choose(now) { return true }
  (any envelope in after.outbox.envelopes { envelope.message == :offer(track, held.custody.term) })
    or (before.may_choose(before.id, track, now)
      and after.knows_none_nearer(before.id, held.trail, now, coast))
    or every post in 0..coast.sites.size { after.unavailable.has(post) }
}

// The rest are only steps on the way, about the work on one track.

spec fn leaves_the_rest(track: TrackId, before: Post, after: Post) -> Bool {
  after.card == before.card
    and (every envelope in before.outbox.envelopes { after.outbox.envelopes.has(envelope) })
    and every other: TrackId {
      other == track or after.held.get(other) == before.held.get(other)
    }
}

spec fn is_tended(track: TrackId, before: Post, after: Post, now: Time, coast: Coast) -> Bool {
  held = before.held.get(track) else return false
  is_choosing =
    after.held.has(track) and held.trail.recent.size >= 4 and held.custody.is_free_to_choose(now)
  leaves_the_rest(track, before, after)
    and (every post: PostId {
      after.unavailable.get(post)
        == if after.held.has(track) and before.gives_up_on(post, track, now) {
          some(now + 30)
        } else {
          before.unavailable.get(post)
        }
    })
    and (every envelope in after.outbox.envelopes {
      envelope.message is not :offer(_, _)
        or before.outbox.envelopes.has(envelope)
        or envelope.message == :offer(track, held.custody.term)
          and if held.custody.is_free_to_choose(now) {
            not after.unavailable.has(envelope.to)
              and after.knows_none_nearer(envelope.to, held.trail, now, coast)
          } else {
            held.custody.role is :offering(to, _) and to == envelope.to
          }
    })
    and if is_choosing {
      (any envelope in after.outbox.envelopes {
        envelope.message == :offer(track, held.custody.term)
      })
        or (not after.unavailable.has(before.id)
          and after.knows_none_nearer(before.id, held.trail, now, coast))
        or every post in 0..coast.sites.size { after.unavailable.has(post) }
    }
}
