// The rules that every post follows. A post knows only its briefing, what it hears and what it's
// sent. Each second it's given its messages, then its readings, and then a tick.
part offer_rules, record_rules

import ./coast { Coast, Colony }
import ./events { Action, Event, logs_arrival }
import ./geometry { Point }
import ./handover { Custody, Outlook, Term, Unavailable, pass_over }
import ./messages { Envelope, Message, Notice }
import ./readings { PostId, Reading, Time, TrackId, track_named_after }
import ./register { Deed, Register }
import ./search { Assumptions, Rank, Trail }
import ./tracks { Card, Filing, has_arrival }

// These are in seconds.
const wake_ahead = 15  // Helpers are woken this long before the bird can be in earshot.
const wake_every = 4
const offer_ahead = 10  // A track is offered by where its bird should be this much later.

// What every post is told before dusk.
pub data Briefing { coast: Coast, assumptions: Assumptions, longest_delay: Time }

// A helper trusts a notice for this long, so that a few lost ones in a row do no harm.
fn Briefing.lease(self) -> Int { 4 * wake_every + @longest_delay }

fn Briefing.round_trip(self) -> Int { 2 * @longest_delay }

// A track that this post follows, as its owner or while it stands in for the next.
data Held { trail: Trail, custody: Custody, wake_due: Int = 0, last_woken: List<PostId> = [] }

// Another post's track, which this one was woken to help with.
data Watch { owner: PostId, term: Term, trail: Trail, woken_at: Time }

// A reading that this post gave to a track, and the term that it knew of then.
data Heard { reading: Reading, term: Term }

pub data Outbox { envelopes: List<Envelope> = [], events: List<Event> = [] }

pub fn Outbox.is_empty(self) -> Bool { @envelopes.is_empty() and @events.is_empty() }

pub type Post {
  pub readonly id: PostId,
  pub readonly outbox: Outbox = Outbox {},
  pub readonly is_battery_low: Bool = false,

  // The track that it gave its latest reading to, for the register.
  pub readonly last_choice: ProofOnly<TrackId?> = proof_only(none),

  // The tracks whose arrival it has filed itself.
  pub readonly followed_in: ProofOnly<List<TrackId>> = proof_only([]),

  // These are kept in flash memory.
  pub readonly card: Card = Card {},
  held: Map<TrackId, Held> = Map(),
  terms_taken: Map<TrackId, Term> = Map(),  // The last grant of each track that it has acted on.
  arrived: Set<TrackId> = Set(),            // The tracks that it knows have arrived.
  unavailable: Unavailable = Map(),

  // These are lost in a crash.
  watches: Map<TrackId, Watch> = Map(),
  last_heard: Map<TrackId, Heard> = Map(),
}
  // Nothing makes a post forget a grant that it has acted on.
  claim every method {
    every track, term in old @terms_taken { @terms_taken.get(track) is some(kept) and kept >= term }
  }

  // No late or repeated message sets it following a track that it knows has arrived.
  claim every method except [hear] {
    every track: TrackId {
      if (old self).is_done_with(track) { @is_done_with(track) }
    }
  }

  claim every method { @id == old @id }
  claim every envelope in @outbox.envelopes { envelope.from == @id }

  // Whatever else a post does, it makes up no right to a track, and no filing.
  claim every method except [send, send_grant, hear, file, follow_in, receive, take_over] {
    every register: Register {
      if (old self).keeps_to(register) { @keeps_to(register) }
    }
  }

  // Only a tick makes offers, and only a tick or a decline changes which posts are available.
  claim every method except [send, hand_over, tend, tick] {
    every envelope in @outbox.envelopes {
      envelope.message is not :offer(_, _) or (old @outbox.envelopes).has(envelope)
    }
  }

  claim every method except [receive, review_unavailable, hand_over, tend, tick] {
    identical(@unavailable, old @unavailable)
  }

  // It logs an arrival when it follows a track in, and at no other time.
  claim every event in @outbox.events {
    event.post == @id and if event.action is :arrived(track) { @followed_in.has(track) }
  }

  claim every method except [take_outbox] {
    (every event in old @outbox.events { @outbox.events.has(event) })
      and (every track in old @followed_in { @followed_in.has(track) })
      and every track in @followed_in {
        (old @followed_in).has(track) or logs_arrival(@outbox.events, track)
      }
  }

  claim every method except [hear, file, follow_in, receive] {
    @card.filed == old @card.filed and identical(@followed_in, old @followed_in)
  }

pub fn Post.new(id: PostId) -> Post { Post { id } }

pub fn Post.owns(self, track: TrackId) -> Bool {
  @held.get(track) is some(held) and held.custody.is_owner()
}

pub fn Post.held_tracks(self) -> List<TrackId> { @held.keys() }

// A sleeping post hears no birds, but its radio can still wake it.
pub fn Post.is_listening(self, briefing: Briefing) -> Bool {
  claim result == (briefing.coast.sites[@id].sentry or @held.size + @watches.size > 0)

  briefing.coast.sites[@id].sentry or not @held.is_empty() or not @watches.is_empty()
}

pub fn Post.gauge_battery(edit self, is_low: Bool) { @is_battery_low = is_low }

pub fn Post.take_outbox(edit self) -> Outbox {
  claim result == old @outbox and @outbox == Outbox {}
  claim every envelope in result.envelopes { envelope.from == @id }
  claim every register: Register {
    if (old self).keeps_to(register) {
      every envelope in result.envelopes { register.bears_out(envelope) }
    }
  }

  replace(edit @outbox, Outbox {})
}

pub fn Post.crash(edit self) {
  claim @card == old @card and @held == old @held and @terms_taken == old @terms_taken
  claim @followed_in == old @followed_in and @unavailable == old @unavailable

  @watches.clear()
  @last_heard.clear()
}

fn Post.send(edit self, to: PostId, take message: Message) {
  @outbox.envelopes.push(Envelope { from: @id, to, message })
}

fn Post.log(edit self, now: Time, take action: Action) {
  proved require if action is :arrived(track) { @followed_in.has(track) }

  @outbox.events.push(Event { time: now, post: @id, action })
}

// Gives a reading to the one track that it fits best, or else begins a track with it.
pub fn Post.hear(edit self, reading: Reading, briefing: Briefing) {
  claim @card.begun.size <= old @card.begun.size + 1

  claim @is_done_with_arrivals_since(old self)

  // A track that has gone unheard for too long gets no more readings.
  claim @has_filed_in_time_since(old self, briefing.assumptions.give_up_after)

  // A track that it knows has arrived gets no more readings. A new one is named after its reading.
  claim every track: TrackId {
    if (old self).is_done_with(track) and track != track_named_after(reading.id) {
      @is_done_with(track) and @last_choice != track
    }
  }

  claim if (old self).knows_its_arrivals(briefing.coast.colony) {
    @knows_its_arrivals(briefing.coast.colony)
  }

  claim every register: Register {
    if (old self).keeps_to(register) and register.is_new(reading) and reading.post == @id {
      @keeps_to(register.after_reading(reading, @last_choice))
    }
  }

  now = reading.time
  choice = @best_track(reading, briefing)
  @last_choice = proof_only(choice)
  if choice is some(track) {
    filing = Filing { track, reading }
    if @watches.get(track) is some(watch) {
      @last_heard[track] = Heard { reading, term: watch.term }
      @send(watch.owner, :heard(filing))
    } else {
      @last_heard[track] = Heard { reading, term: @held[track].custody.term }
      @file(filing, now, briefing)
    }
  } else if not briefing.coast.colony.may_hold(
    reading.position, briefing.assumptions.reading_error,
  ) {
    track = reading.new_track()
    @card.begun.push(track)
    @card.filed.push(Filing { track, reading })
    @held[track] = Held { trail: Trail(reading), custody: Custody(0, now) }
    @log(now, :began(track))
  }
}

// Whether the track has gone unheard for too long by that time, as far as this post knows. Having
// the track doesn't settle that, and by then any bird could be taken for its own.
fn Post.is_too_late(self, track: TrackId, time: Time, assumptions: Assumptions) -> Bool {
  // A track is only given up at a tick, and a post that has been down has had none.
  if @held.get(track) is some(held) { return held.trail.is_lost(time, assumptions) }

  // Only a post that holds a track gives it up, so a watch can outlast it. The new owner's notice
  // may lack the last readings that this post filed.
  watch = @watches.get(track) else return false
  watch.trail.is_lost(time, assumptions) and not @card.filed.any(filed => {
    filed.track == track and time - filed.reading.time <= assumptions.give_up_after
  })
}

fn Post.best_track(self, reading: Reading, briefing: Briefing) -> TrackId? {
  var fits = List<(Rank, TrackId)>()
  for track, held in @held {
    if @is_too_late(track, reading.time, briefing.assumptions) { continue }
    if held.trail.rank(reading, briefing.assumptions) is some(rank) { fits.push((rank, track)) }
  }

  for track, watch in @watches {
    if reading.time - watch.woken_at > briefing.lease() { continue }
    if watch.trail.rank(reading, briefing.assumptions) is some(rank) { fits.push((rank, track)) }
  }

  // A tie goes to the older track.
  (try fits.min()).1
}

fn Post.file(edit self, filing: Filing, now: Time, briefing: Briefing) {
  claim @card.begun == old @card.begun and @last_choice == old @last_choice
  claim @has_filed_in_time_since(old self, briefing.assumptions.give_up_after)
  claim if (old self).knows_its_arrivals(briefing.coast.colony) {
    @knows_its_arrivals(briefing.coast.colony)
  }

  claim every register: Register {
    if (old self).keeps_to(register) and register.has_filing(filing) { @keeps_to(register) }
  }

  // Of a track that it doesn't hold, it can only file the arrival. That test comes first, as
  // `is_too_late` may search the whole card for such a track.
  is_arrival = briefing.coast.colony.contains(filing.reading.position)
  if not is_arrival and not @held.has(filing.track) { return }
  if @is_too_late(filing.track, filing.reading.time, briefing.assumptions) { return }

  if is_arrival {
    @follow_in(filing, now, briefing)
  } else if @held[filing.track].trail.add(filing.reading, briefing.assumptions.max_speed) {
    @card.filed.push(filing)
  }
}

// A reading from inside the colony may be the only one, so the post that it was sent to files it,
// even if that post has handed the track over since.
fn Post.follow_in(edit self, filing: Filing, now: Time, briefing: Briefing) {
  proved require briefing.coast.colony.contains(filing.reading.position)
  claim if (old self).knows_its_arrivals(briefing.coast.colony) {
    @knows_its_arrivals(briefing.coast.colony)
  }

  claim every register: Register {
    if (old self).keeps_to(register) and register.has_filing(filing) { @keeps_to(register) }
  }

  track = filing.track
  if edit @held.get(track) is some(held) {
    if not held.trail.can_end_with(filing.reading, briefing.assumptions) { return }

    // The posts around the trail's latest reading get the news. The arrival is filed either way.
    _ = held.trail.add(filing.reading, briefing.assumptions.max_speed)
  } else {
    watch = @watches.get(track) else return
    if not watch.trail.can_end_with(filing.reading, briefing.assumptions) { return }
    @send(watch.owner, :arrived(track))
  }

  @note_arrival(track, now, briefing)
  @followed_in = proof_only(@followed_in + [track])
  @card.filed.push(filing)
  @log(now, :arrived(track))
}

// A track that went on after its arrival could take the next bird's readings, and they'd be cut off
// at dawn. So a post remembers each arrival for good, and tells any post that's still searching.
fn Post.note_arrival(edit self, track: TrackId, now: Time, briefing: Briefing) {
  @arrived.add(track)
  _ = @watches.swap_remove(track)
  if @held.has(track) { @stop_following(track, now, briefing) }
}

pub fn Post.receive(edit self, envelope: Envelope, now: Time, briefing: Briefing) {
  // No message adds a bird to the count, however often it comes.
  claim @card.begun.size <= old @card.begun.size
  claim every track in @card.begun { (old @card.begun).has(track) }

  claim if (old self).knows_its_arrivals(briefing.coast.colony) {
    @knows_its_arrivals(briefing.coast.colony)
  }

  claim every register: Register {
    if (old self).keeps_to(register) and register.bears_out(envelope) and envelope.to == @id {
      @keeps_to((old self).register_after(envelope, register))
    }
  }

  claim if envelope.message is :arrived(track) { @is_done_with(track) }
  claim @is_done_with_arrivals_since(old self)
  claim @has_filed_in_time_since(old self, briefing.assumptions.give_up_after)

  // A post that declines is unavailable for 30 seconds.
  claim every post: PostId {
    @unavailable.get(post)
      == if envelope.message is :decline(_, _) and post == envelope.from {
        some(now + 30)
      } else {
        (old @unavailable).get(post)
      }
  }

  from = envelope.from
  match envelope.message {
    :wake(notice) => @read_notice(from, notice, now, briefing)
    :heard(filing) => @file(filing, now, briefing)
    :missed(filing) => @catch_up(filing, briefing)
    :arrived(track) => @note_arrival(track, now, briefing)
    :ended(track, term) => @drop_outdated(track, term)
    :offer(track, term) =>
      @send(from, if @is_battery_low { :decline(track, term) } else { :accept(track, term) })
    :accept(track, term) => {
      if edit @held.get(track) is some(held)
          and held.custody.accepted(from, term, now, briefing.round_trip()) {
        @send_grant(track, from)
      }
    }
    :decline(track, term) => {
      pass_over(edit @unavailable, from, now)
      if edit @held.get(track) is some(held) { held.custody.declined(from, term, now) }
    }
    :grant(notice) => {
      @take_over(from, notice, now)
      if @missed_by(notice) is some(filing) { @catch_up(filing, briefing) }
    }
    :confirm(track, term) => @stand_down(from, track, term, now, briefing)
  }
}

pub fn Post.notice_of(self, track: TrackId) -> Notice {
  held = @held[track]
  Notice { track, term: held.custody.term, trail: held.trail }
}

fn Post.send_grant(edit self, track: TrackId, heir: PostId) {
  notice = @notice_of(track)
  @send(heir, :grant(Notice { ..notice, term: notice.term + 1 }))
}

fn Post.take_over(edit self, from: PostId, notice: Notice, now: Time) {
  // A grant is acted on once, even if it comes again after the track has been passed on or ended.
  claim if notice.term > ((old @terms_taken).get(notice.track) else 0) {
    (@owns(notice.track) or @arrived.has(notice.track))
      and @terms_taken.get(notice.track) == notice.term
  } else {
    @held == old @held and @terms_taken == old @terms_taken
  }

  claim @card == old @card
  claim every register: Register {
    if (old self).keeps_to(register)
        and register.has_issued(Deed { track: notice.track, term: notice.term, post: @id }) {
      @keeps_to(register)
    }
  }

  // The first confirmation may have been lost, so every copy gets one.
  @send(from, :confirm(notice.track, notice.term))
  if notice.term <= (@terms_taken.get(notice.track) else 0) { return }
  @terms_taken[notice.track] = notice.term
  if @arrived.has(notice.track) { return }
  @held[notice.track] = Held { trail: notice.trail, custody: Custody(notice.term, now) }
  _ = @watches.swap_remove(notice.track)
  @log(now, :took_over(notice.track, from))
}

// Readings go to the old owner until the new one's first notice comes, so the new one may lack the
// latest. Left at that, a few handovers in a row could lose a bird that's steadily heard.
fn Post.missed_by(self, notice: Notice) -> Filing? {
  heard = try @last_heard.get(notice.track)
  if heard.term >= notice.term or heard.reading.time <= notice.trail.last().time { return none }
  Filing { track: notice.track, reading: heard.reading }
}

// The reading only moves the search on. It isn't filed, since the old owner may have done that.
fn Post.catch_up(edit self, filing: Filing, briefing: Briefing) {
  if not @held.has(filing.track) { return }
  if @is_too_late(filing.track, filing.reading.time, briefing.assumptions) { return }
  _ = @held[filing.track].trail.add(filing.reading, briefing.assumptions.max_speed)
}

// Drops what this post has of a track if word from that term overtakes it. It tells no other post,
// and may help with the track again.
fn Post.drop_outdated(edit self, track: TrackId, term: Term) {
  if @watches.get(track) is some(watch) and watch.term <= term { _ = @watches.swap_remove(track) }
  if @held.get(track) is some(held) and held.custody.term < term { _ = @held.swap_remove(track) }
}

fn Post.read_notice(edit self, sender: PostId, notice: Notice, now: Time, briefing: Briefing) {
  claim @card.begun.size <= old @card.begun.size

  // Word from a later term ends a stand-in's job, even if the confirmation was lost.
  @drop_outdated(notice.track, notice.term)
  if @arrived.has(notice.track) {
    @send(sender, :arrived(notice.track))
  } else if @held.has(notice.track) {
    // The sender is a stand-in that's out of earshot by now, and so hasn't had that word.
    @send(sender, :wake(@notice_of(notice.track)))
  } else if not @watches.has(notice.track) {
    @start_watch(sender, notice, now)
    @withdraw_repeats(notice, now, briefing)
  }
}

// A stand-in whose grant is confirmed becomes the new owner's helper. If it waited for a notice, it
// could take the bird for a new one meanwhile, so its own trail serves as the first.
fn Post.stand_down(
  edit self,
  heir: PostId,
  track: TrackId,
  term: Term,
  now: Time,
  briefing: Briefing,
) {
  held = @held.get(track) else return
  if term <= held.custody.term { return }
  notice = Notice { track, term, trail: held.trail }
  @start_watch(heir, notice, now)
  _ = @held.swap_remove(track)
  @withdraw_repeats(notice, now, briefing)
}

fn Post.start_watch(edit self, owner: PostId, notice: Notice, now: Time) {
  proved require not @is_done_with(notice.track)

  if @missed_by(notice) is some(filing) { @send(owner, :missed(filing)) }
  @watches[notice.track] = Watch { owner, term: notice.term, trail: notice.trail, woken_at: now }
}

// Withdraws each of this post's tracks that only repeats the one in the notice.
fn Post.withdraw_repeats(edit self, notice: Notice, now: Time, briefing: Briefing) {
  claim @card.begun.size <= old @card.begun.size

  for track in @held_tracks() {
    if @is_too_late(track, now, briefing.assumptions) { continue }
    if gives_way(track, @held[track].trail, notice, briefing.assumptions) {
      @card.begun.retain(begun => begun != track)
      @log(now, :withdrew(track, notice.track))
      @stop_following(track, now, briefing)
    }
  }
}

// Posts that hear a new bird together each begin a track. A tentative track is withdrawn if it
// wouldn't have been begun had the notice come sooner, unless the readings show two birds. Of two
// tentative ones, the older stays.
fn gives_way(track: TrackId, trail: Trail, notice: Notice, assumptions: Assumptions) -> Bool {
  not trail.is_established()
    and (notice.trail.is_established() or notice.track.is_older_than(track))
    and notice.trail.covers(trail.last(), assumptions)
    and notice.trail.could_share_a_bird(trail, assumptions)
}

pub fn Post.tick(edit self, now: Time, briefing: Briefing) {
  // Nor does anything that a post does when it's tired of waiting.
  claim @card == old @card

  // A track is offered first to the available post nearest its predicted position.
  claim every envelope in @outbox.envelopes {
    (old @outbox.envelopes).has(envelope)
      or is_fair_offer(envelope, old self, self, now, briefing.coast)
  }

  // An owner that's free to choose sends that offer at once, unless it's the nearest itself.
  claim every track, _ in @held { has_chosen(track, old self, self, now, briefing.coast) }

  // Posts are unavailable for just the reasons that NOTES.md gives.
  claim every post: PostId {
    @unavailable.has(post)
      == ((old self).passes_over(post, now)
        or any track, _ in @held { (old self).gives_up_on(post, track, now) })
  }

  claim every post, until in @unavailable {
    post == @id
      or until
        == if any track, _ in @held { (old self).gives_up_on(post, track, now) } {
          some(now + 30)
        } else {
          (old @unavailable).get(post)
        }
  }

  // A helper listens on after its lease, so that if the owner has crashed, it finds the bird again.
  @watches.retain((_, watch) => now - watch.woken_at <= 2 * briefing.lease())
  @last_heard.retain((track, _) => @held.has(track) or @watches.has(track))
  @review_unavailable(now)

  spec start = old self
  tracks = @held_tracks()
  for done, track in tracks {
    invariant @card == start.card and @id == start.id
    invariant every other in tracks[done..] { @held.get(other) == start.held.get(other) }
    invariant every other, _ in @held { start.held.has(other) }
    invariant every envelope in @outbox.envelopes {
      start.outbox.envelopes.has(envelope)
        or is_fair_offer(envelope, start, self, now, briefing.coast)
    }

    invariant every other in tracks[..done] {
      not @held.has(other) or has_chosen(other, start, self, now, briefing.coast)
    }

    invariant every post: PostId {
      @unavailable.has(post)
        == (start.passes_over(post, now) or any other in tracks[..done] {
          @held.has(other) and start.gives_up_on(post, other, now)
        })
    }

    invariant every post, until in @unavailable {
      post == @id
        or until
          == if any other in tracks[..done] {
            @held.has(other) and start.gives_up_on(post, other, now)
          } {
            some(now + 30)
          } else {
            start.unavailable.get(post)
          }
    }

    @tend(track, now, briefing)
  }
}

fn Post.review_unavailable(edit self, now: Time) {
  claim identical(self, Post { ..old self, unavailable: @unavailable })
  claim every post: PostId { @unavailable.has(post) == (old self).passes_over(post, now) }
  claim every post, until in @unavailable { post == @id or until == (old @unavailable).get(post) }

  @unavailable.retain((_, until) => now < until)
  if @is_battery_low { @unavailable[@id] = now + 1 }
}

fn Post.tend(edit self, track: TrackId, now: Time, briefing: Briefing) {
  claim is_tended(track, old self, self, now, briefing.coast)

  if @held[track].trail.is_lost(now, briefing.assumptions) {
    @log(now, :lost(track))
    @stop_following(track, now, briefing)
  } else {
    @wake_helpers(track, now, briefing)
    @hand_over(track, now, briefing)
  }
}

fn Post.hand_over(edit self, track: TrackId, now: Time, briefing: Briefing) {
  claim is_tended(track, old self, self, now, briefing.coast)

  edit held = @held[track]

  // A tentative track stays where it began, so that only that post can withdraw it.
  if not held.trail.is_established() { return }

  predicted = held.trail.predict(now + offer_ahead)
  outlook = Outlook { now, me: @id, predicted, round_trip: briefing.round_trip() }
  term = held.custody.term
  move = held.custody.next_move(outlook, briefing.coast, edit @unavailable) else return
  match move {
    :offer(to) => {
      @send(to, :offer(track, term))
      @log(now, :offered(track, to))
    }
    :repeat_offer(to) => {
      @send(to, :offer(track, term))
      @log(now, :retried(track, to))
    }
    :repeat_grant(to) => {
      @send_grant(track, to)
      @log(now, :retried(track, to))
    }
  }
}

fn Post.helpers(self, trail: Trail, now: Time, briefing: Briefing) -> List<PostId> {
  var areas = [now, now + wake_ahead].map(time => trail.search_area(time, briefing.assumptions))

  // A sentry that heard the bird turn before the next notice came would take it for a new one.
  areas.push(trail.turning_area(now + wake_every + briefing.longest_delay, briefing.assumptions))
  briefing.coast.posts_in_earshot(areas).filter(post => post != @id)
}

fn Post.wake_helpers(edit self, track: TrackId, now: Time, briefing: Briefing) {
  claim leaves_the_rest(track, old self, self)
  claim @held.get(track) is some(held)
    and (old @held).get(track) is some(before)
    and held.trail == before.trail
    and held.custody == before.custody

  edit held = @held[track]
  if now < held.wake_due { return }
  held.wake_due = now + wake_every
  notice = @notice_of(track)
  helpers = @helpers(notice.trail, now, briefing)
  for helper in helpers { @send(helper, :wake(notice)) }
  @held[track].last_woken = helpers
}

// Lets go of a track that was lost, was withdrawn or has arrived, and tells its helpers to stop.
fn Post.stop_following(edit self, track: TrackId, now: Time, briefing: Briefing) {
  claim leaves_the_rest(track, old self, self) and not @held.has(track)

  held = @held.swap_remove(track) else panic("a post only stops following a track that it holds")

  // A helper that wasn't told would go on giving the bird's readings to a track that was withdrawn.
  var helpers = Set.of(@helpers(held.trail, now, briefing))
  helpers.extend(held.last_woken)
  if held.custody.role is :standing_in(heir) { helpers.add(heir) }
  news: Message = if @arrived.has(track) {
    :arrived(track)
  } else {
    :ended(track, held.custody.term)
  }

  for helper in helpers { @send(helper, news) }
}
