// Holds one post's offers against the rule, from the messages that it gets and sends. It makes its
// own prediction and its own list of unavailable posts, and mustn't share any code with the post.
import ./messages { Envelope }
import ./post { Briefing, Post }
import ./readings { PostId, Reading, TrackId }

// An offer that's had no answer, and the last second in which one can come.
data Open { to: PostId, term: Int, times_sent: Int, answer_by: Int }

pub type OfferAudit {
  me: PostId,
  briefing: Briefing,
  open: Map<TrackId, Open> = Map(),
  refused_at: Map<PostId, Int> = Map(),
  owned_since: Map<TrackId, Int> = Map(),
}

pub fn OfferAudit.new(me: PostId, briefing: Briefing) -> OfferAudit { OfferAudit { me, briefing } }

// The post has just been given this message.
pub fn OfferAudit.received(edit self, envelope: Envelope, post: Post, now: Int) {
  if envelope.message is :decline(track, term) {
    @refused_at[envelope.from] = now
    @open.retain((id, open) => (id, open.term, open.to) != (track, term, envelope.from))
  }

  @note_owned(post, now)
}

fn OfferAudit.note_owned(edit self, post: Post, now: Int) {
  @open.retain((track, _) => post.owns(track))
  @owned_since.retain((track, _) => post.owns(track))
  for track in post.held_tracks() {
    if post.owns(track) and not @owned_since.has(track) { @owned_since[track] = now }
  }
}

// The post has just had its tick. `tracks` are those that it held before, in the order of its work.
pub fn OfferAudit.ticked(edit self, tracks: [TrackId], post: Post, sent: [Envelope], now: Int) {
  @note_owned(post, now)

  var expected = List<Envelope>()
  for track in tracks {
    if not post.owns(track) { continue }
    notice = post.notice_of(track)
    var to: PostId? = none, times_sent = 1
    if @open.get(track) is some(open) {
      if now <= open.answer_by { continue }
      if open.times_sent < 3 {
        (to, times_sent) = (open.to, open.times_sent + 1)
      } else {
        @refused_at[open.to] = now
        _ = @open.swap_remove(track)
      }
    }

    if notice.trail.recent.size < 4 or now < @owned_since[track] + 8 { continue }
    chosen = to else @nearest(notice.trail.recent, post, now) else continue
    if chosen == @me { continue }
    answer_by = now + 2 * @briefing.longest_delay
    @open[track] = Open { to: chosen, term: notice.term, times_sent, answer_by }
    expected.push(Envelope { from: @me, to: chosen, message: :offer(track, notice.term) })
  }

  expect sent.filter(envelope => envelope.message is :offer(_, _)) == expected
}

// The available post that's nearest to where the bird will be in 10 seconds, at its average
// velocity.
fn OfferAudit.nearest(self, recent: [Reading], post: Post, now: Int) -> PostId? {
  [first, _, _, last] = recent else panic("a prediction goes by four readings")
  flown = now + 10 - first.time
  x = first.position.x + (last.position.x - first.position.x) * flown / (last.time - first.time)
  y = first.position.y + (last.position.y - first.position.y) * flown / (last.time - first.time)

  var choices = List<(Int, PostId)>()
  for id, site in @briefing.coast.sites {
    if @refused_at.get(id) is some(then) and now - then < 30 { continue }
    if id == @me and post.is_battery_low { continue }
    choices.push(((site.position.x - x).pow(2) + (site.position.y - y).pow(2), id))
  }

  (try choices.min()).1
}
