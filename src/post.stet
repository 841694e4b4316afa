// The rules that every post follows. A post knows only its briefing, what it hears and what it's
// sent. Each second it's given its messages, then its readings, and then a tick.
import ./coast { Coast }
import ./events { Action, Event }
import ./messages { Envelope, Message, Notice }
import ./readings { PostId, Reading, Time, TrackId }
import ./search { Assumptions, Trail }
import ./tracks { Card, Filing }

// These are in seconds.
const wake_ahead = 15  // Helpers are woken this long before the bird can be in earshot.
const wake_every = 4

// What every post is told before dusk.
pub data Briefing { coast: Coast, assumptions: Assumptions, longest_delay: Time }

// A helper trusts a notice for this long, so that a few lost ones in a row do no harm.
fn Briefing.lease(self) -> Int { 4 * wake_every + @longest_delay }

// A track that this post is responsible for.
data Held { trail: Trail, wake_due: Int = 0 }

// Another post's track, which this one was woken to help with.
data Watch { owner: PostId, trail: Trail, woken_at: Time }

pub data Outbox { envelopes: List<Envelope> = [], events: List<Event> = [] }

pub type Post {
  id: PostId,
  outbox: Outbox = Outbox {},

  // These are kept in flash memory.
  pub readonly card: Card = Card {},
  held: Map<TrackId, Held> = Map(),

  // These are lost in a crash.
  watches: Map<TrackId, Watch> = Map(),
}

pub fn Post.new(id: PostId) -> Post { Post { id } }

pub fn Post.owns(self, track: TrackId) -> Bool { @held.has(track) }

// A sleeping post hears no birds, but its radio can still wake it.
pub fn Post.is_listening(self, briefing: Briefing) -> Bool {
  briefing.coast.sites[@id].sentry or not @held.is_empty() or not @watches.is_empty()
}

pub fn Post.take_outbox(edit self) -> Outbox { replace(edit @outbox, Outbox {}) }

pub fn Post.crash(edit self) {
  claim @card == old @card

  @watches.clear()
}

fn Post.send(edit self, to: PostId, take message: Message) {
  @outbox.envelopes.push(Envelope { from: @id, to, message })
}

fn Post.log(edit self, now: Time, take action: Action) {
  @outbox.events.push(Event { time: now, post: @id, action })
}

// Gives a reading to the one track that it fits best, or else begins a track with it.
pub fn Post.hear(edit self, reading: Reading, briefing: Briefing) {
  claim @card.begun.size <= old @card.begun.size + 1

  now = reading.time
  if @best_track(reading, briefing) is some(track) {
    filing = Filing { track, reading }
    if @watches.get(track) is some(watch) {
      @send(watch.owner, :heard(filing))
    } else {
      @file(filing, now, briefing)
    }
  } else if not is_at_colony(reading, briefing) {
    track = TrackId(Int(reading.id))
    @card.begun.push(track)
    @card.filed.push(Filing { track, reading })
    @held[track] = Held { trail: Trail(reading) }
    @log(now, :began(track))
  }
}

// A bird that has arrived goes on calling, and its readings may be off far enough to fall outside.
fn is_at_colony(reading: Reading, briefing: Briefing) -> Bool {
  colony = briefing.coast.colony
  colony.position.is_within(
    colony.radius + 2 * briefing.assumptions.reading_error,
    reading.position,
  )
}

fn Post.best_track(self, reading: Reading, briefing: Briefing) -> TrackId? {
  var fits = List<(Int, TrackId)>()
  for track, held in @held {
    if held.trail.misfit(reading, briefing.assumptions) is some(misfit) {
      fits.push((misfit, track))
    }
  }

  for track, watch in @watches {
    if reading.time - watch.woken_at > briefing.lease() { continue }
    if watch.trail.misfit(reading, briefing.assumptions) is some(misfit) {
      fits.push((misfit, track))
    }
  }

  (try fits.min_by(((misfit, track)) => (misfit, Int(track)))).1
}

fn Post.file(edit self, filing: Filing, now: Time, briefing: Briefing) {
  claim @card.begun == old @card.begun

  edit held = @held.get(filing.track) else return
  if not held.trail.add(filing.reading, briefing.assumptions.max_speed) { return }
  @card.filed.push(filing)
  if briefing.coast.colony.contains(filing.reading.position) {
    @log(now, :arrived(filing.track))
    @end(filing.track, now, briefing)
  }
}

pub fn Post.receive(edit self, envelope: Envelope, now: Time, briefing: Briefing) {
  // No message adds a bird to the count, however often it comes.
  claim @card.begun.size <= old @card.begun.size

  match envelope.message {
    :wake(notice) => @wake(envelope.from, notice, now, briefing)
    :heard(filing) => @file(filing, now, briefing)
    :ended(track) => _ = @watches.swap_remove(track)
  }
}

fn Post.wake(edit self, owner: PostId, notice: Notice, now: Time, briefing: Briefing) {
  claim @card.begun.size <= old @card.begun.size

  @watches[notice.track] = Watch { owner, trail: notice.trail, woken_at: now }
  for track in @held.keys() {
    if gives_way(track, @held[track].trail, notice, briefing.assumptions) {
      @card.begun.retain(begun => begun != track)
      @log(now, :withdrew(track, notice.track))
      @end(track, now, briefing)
    }
  }
}

// Posts that hear a new bird together each begin a track. A tentative track is withdrawn if it
// wouldn't have been begun had the notice come sooner. Of two tentative ones, the older stays.
fn gives_way(track: TrackId, trail: Trail, notice: Notice, assumptions: Assumptions) -> Bool {
  not trail.is_established()
    and (notice.trail.is_established() or Int(notice.track) < Int(track))
    and notice.trail.covers(trail.last(), assumptions)
}

pub fn Post.tick(edit self, now: Time, briefing: Briefing) {
  // Nor does anything that a post does when it's tired of waiting.
  claim @card == old @card

  // A helper listens on after its lease, so that if the owner has crashed, it finds the bird again.
  @watches.retain((_, watch) => now - watch.woken_at <= 2 * briefing.lease())
  for track in @held.keys() {
    if @held[track].trail.is_lost(now, briefing.assumptions) {
      @log(now, :lost(track))
      @end(track, now, briefing)
    } else {
      @wake_helpers(track, now, briefing)
    }
  }
}

fn Post.helpers(self, trail: Trail, now: Time, briefing: Briefing) -> List<PostId> {
  areas = [now, now + wake_ahead].map(time => trail.search_area(time, briefing.assumptions))
  briefing.coast.posts_in_earshot(areas).filter(post => post != @id)
}

fn Post.wake_helpers(edit self, track: TrackId, now: Time, briefing: Briefing) {
  edit held = @held[track]
  if now < held.wake_due { return }
  held.wake_due = now + wake_every
  notice = Notice { track, trail: held.trail }
  for helper in @helpers(notice.trail, now, briefing) { @send(helper, :wake(notice)) }
}

fn Post.end(edit self, track: TrackId, now: Time, briefing: Briefing) {
  held = @held.swap_remove(track) else panic("only a track that's held is ended")
  for helper in @helpers(held.trail, now, briefing) { @send(helper, :ended(track)) }
}
