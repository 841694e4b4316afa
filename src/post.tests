import ./coast { Colony }
import ./samples { eastbound, point, reading, straight_coast }

const briefing = Briefing {
  coast: straight_coast(10),
  assumptions: Assumptions {},
  longest_delay: 2,
}

const bird = TrackId(0)

// Post 0 at 15 seconds, when it has just established the track of `eastbound(0, 0)`.
fn first_owner() -> Post {
  var post = Post(0)
  for time in [0, 5, 10, 15] { post.hear(reading(time, time, 15 * time), briefing) }
  _ = post.take_outbox()
  post
}

fn Post.deliver(edit self, from: PostId, message: Message, now: Time) {
  @receive(Envelope { from, to: @id, message }, now, briefing)
}

fn Post.sent(edit self) -> List<(PostId, Message)> {
  @take_outbox().envelopes.map(envelope => (envelope.to, envelope.message))
}

fn Post.woken_by_tick(edit self, now: Time) -> List<PostId> {
  @tick(now, briefing)
  @sent().filter(((_, message)) => message is :wake(_)).map(((to, _)) => to)
}

fn wake_for(track: Int, trail: Trail) -> Message {
  :wake(Notice { track: TrackId(track), term: 0, trail })
}

test "a post begins one track for a bird, and files its readings" {
  post = first_owner()
  expect post.owns(bird) and post.card.begun == [bird]
  expect post.card.filed.map(filing => filing.reading.time) == [0, 5, 10, 15]
}

test "posts are woken before the bird is in earshot, and more of them while it's unheard" {
  var post = first_owner()
  expect post.woken_by_tick(15) == [1, 2]  // Post 2 is 575 m from the bird, and hears 450 m.
  expect post.woken_by_tick(16).is_empty()
  expect post.woken_by_tick(90) == [1, 2, 3, 4, 5, 6, 7]
}

test "a helper reports a reading to the owner of the one track that it fits best" {
  var helper = Post(1)
  expect not helper.is_listening(briefing)
  helper.deliver(0, wake_for(0, eastbound(0, 0)), 16)
  helper.deliver(2, wake_for(1, eastbound(0, 40)), 16)
  expect helper.is_listening(briefing)

  heard = reading(20, 20, 330)
  helper.hear(heard, briefing)
  expect helper.sent() == [(2, :heard(Filing { track: TrackId(1), reading: heard }))]
  expect helper.card == Card {}
}

test "a reading is only taken for a sharp turn if it's in no track's search" {
  var helper = Post(1)
  heard = reading(25, 25, 150)
  helper.deliver(0, wake_for(0, eastbound(0, 0)), 16)
  helper.hear(heard, briefing)
  expect helper.sent() is [(0, :heard(_))]

  helper.deliver(2, wake_for(1, Trail(reading(1, 0, -400))), 16)
  helper.hear(heard, briefing)
  expect helper.sent() is [(2, :heard(_))]
}

test "a post behind the bird is woken while the bird could double back to it" {
  var post = Post(1)
  for time in [0, 5, 10, 15] { post.hear(reading(time, time, 350 + 15 * time), briefing) }
  expect post.woken_by_tick(15).has(0)  // It's 575 m from the bird, and hears 450 m.
}

test "an owner files a report once, and not if it breaks the speed limit" {
  var post = first_owner()
  for heard in [reading(20, 20, 351), reading(21, 20, 300), reading(21, 20, 300)] {
    post.deliver(1, :heard(Filing { track: bird, reading: heard }), 21)
  }

  expect post.card.filed[4..].map(filing => Int(filing.reading.id)) == [21]
}

test "of two posts that begin a track for one call, the later withdraws" {
  var first = Post(0), second = Post(1)
  ours = reading(0, 0, 200)
  theirs = reading(1, 0, 210)
  first.hear(ours, briefing)
  second.hear(theirs, briefing)
  first.deliver(1, wake_for(1, Trail(theirs)), 1)
  second.deliver(0, wake_for(0, Trail(ours)), 1)
  expect first.card.begun == [bird] and first.owns(bird)
  expect second.card.begun.is_empty() and not second.owns(TrackId(1))
}

test "every post that was woken for a withdrawn track is told, though its search has moved on" {
  var post = Post(2)
  post.hear(reading(1, 0, 800), briefing)
  woken = post.woken_by_tick(0)
  post.hear(reading(3, 1, 825), briefing)
  post.deliver(1, wake_for(0, Trail(reading(0, 0, 810))), 2)
  told = post.sent().filter(((_, message)) => message is :ended(_, _)).map(((to, _)) => to)
  expect woken.has(0) and woken.all(helper => told.has(helper))
}

test "a tentative track isn't withdrawn for one whose bird was heard elsewhere at the time" {
  var post = Post(1)
  post.hear(reading(6, 6, 170), briefing)  // The other was at 75 m a second before.
  expect eastbound(0, 0).covers(reading(6, 6, 170), briefing.assumptions)
  post.deliver(0, wake_for(0, eastbound(0, 0)), 16)
  expect post.card.begun == [TrackId(6)]
}

test "a tentative track whose owner was down isn't withdrawn for a bird that comes long after" {
  var post = Post(1)
  post.hear(reading(1, 1, 0), briefing)
  post.crash()
  post.deliver(0, wake_for(0, eastbound(100, 1000)), 116)
  expect post.card.begun == [TrackId(1)]
}

test "an established track is never withdrawn" {
  var post = first_owner()
  post.deliver(1, wake_for(-1, eastbound(0, 0)), 16)
  expect post.card.begun == [bird] and post.owns(bird)
}

test "a helper whose owner has gone quiet begins a new track, or else goes back to sleep" {
  var helper = Post(1)
  helper.deliver(0, wake_for(0, eastbound(0, 0)), 16)
  var idle = copy helper
  helper.hear(reading(35, 35, 525), briefing)
  expect helper.card.begun == [TrackId(35)]

  idle.tick(52, briefing)
  expect idle.is_listening(briefing)
  idle.tick(53, briefing)
  expect not idle.is_listening(briefing)
}

test "a track ends at the colony, where calls begin no other" {
  var post = Post(9)
  for time in [0, 5, 10, 15] { post.hear(reading(time, time, 3360 + 15 * time), briefing) }
  expect post.card.begun == [bird] and not post.is_listening(briefing)
  expect post.take_outbox().events.map(event => event.action) == [:began(bird), :arrived(bird)]
}

test "a track that stays unheard is lost, and its helpers may sleep" {
  var post = first_owner(), helper = Post(3)
  helper.deliver(0, wake_for(0, eastbound(0, 0)), 104)
  post.tick(106, briefing)
  expect not post.owns(bird) and post.card.begun == [bird]
  for (to, message) in post.sent() {
    if to == 3 { helper.deliver(0, message, 107) }
  }

  expect not helper.is_listening(briefing)
}

test "an owner takes a reading after 90 seconds of silence, and no later, however it comes" {
  var post = first_owner()
  silence = each(90, 91)
  filing = Filing { track: bird, reading: reading(99, 15 + silence, 1500) }
  match each(0..3) {
    0 => post.hear(filing.reading, briefing)
    1 => post.deliver(1, :heard(filing), filing.reading.time + 1)
    else => post.deliver(1, :missed(filing), filing.reading.time + 1)
  }

  expect (post.notice_of(bird).trail.last() == filing.reading) == (silence == 90)
}

test "a crash loses what a post was helping with, but not its own tracks" {
  var post = first_owner(), helper = Post(1)
  helper.deliver(0, wake_for(0, eastbound(0, 0)), 16)
  post.crash()
  helper.crash()
  expect post.owns(bird) and not helper.is_listening(briefing)
}

// Delivers the handover messages that `from` has for `to`, and returns them. The rest are lost.
fn relay(edit from: Post, edit to: Post, now: Time) -> List<Message> {
  messages = from.sent().filter_map(((post, message)) => {
    if post == to.id and message.is_handover() { some(message) } else { none }
  })

  for message in messages { to.deliver(from.id, message, now) }
  messages
}

// Posts 0 and 1 at 17 seconds, when the grant is waiting in post 0's outbox.
fn about_to_grant() -> (Post, Post) {
  var owner = first_owner(), heir = Post(1)
  owner.tick(15, briefing)
  expect relay(edit owner, edit heir, 16) == [:offer(bird, 0)]
  expect owner.owns(bird) and not heir.owns(bird)
  expect relay(edit heir, edit owner, 17) == [:accept(bird, 0)]
  (owner, heir)
}

test "a track is handed over by offer, accept, grant and confirm" {
  var (owner, heir) = about_to_grant()
  expect not owner.owns(bird) and not heir.owns(bird)
  expect relay(edit owner, edit heir, 18) is [:grant(_)]
  expect relay(edit heir, edit owner, 19) == [:confirm(bird, 1)]
  expect heir.owns(bird) and heir.card.begun.is_empty()

  heard = reading(20, 20, 300)
  owner.hear(heard, briefing)
  expect owner.sent() == [(1, :heard(Filing { track: bird, reading: heard }))]
}

test "while a grant is lost, the old owner follows the bird, and sends the grant again" {
  var (owner, heir) = about_to_grant()
  _ = owner.sent()
  owner.hear(reading(20, 20, 300), briefing)
  owner.crash()
  owner.tick(22, briefing)
  expect relay(edit owner, edit heir, 23) is [:grant(notice)] and notice.trail.last().time == 20
  expect heir.owns(bird) and not owner.owns(bird)
  expect owner.card.begun == [bird] and owner.card.filed.size == 5
}

test "a new owner is told of a reading that went to the old one, and doesn't file it again" {
  var (owner, heir) = about_to_grant()
  var helper = Post(2)
  helper.deliver(0, wake_for(0, eastbound(0, 0)), 16)
  filing = Filing { track: bird, reading: reading(19, 19, 285) }
  helper.hear(filing.reading, briefing)
  expect helper.sent() == [(0, :heard(filing))]

  _ = relay(edit owner, edit heir, 19)
  helper.deliver(1, :wake(heir.notice_of(bird)), 20)
  expect helper.sent() == [(1, :missed(filing))]
  heir.deliver(2, :missed(filing), 21)
  expect heir.notice_of(bird).trail.last() == filing.reading and heir.card.filed.is_empty()
  helper.deliver(1, :wake(heir.notice_of(bird)), 24)
  expect helper.sent().is_empty()
}

test "a new owner is told of a reading that the stand-in heard after it sent the grant" {
  var (owner, heir) = about_to_grant()
  filing = Filing { track: bird, reading: reading(19, 19, 285) }
  owner.hear(filing.reading, briefing)
  _ = relay(edit owner, edit heir, 19)
  _ = relay(edit heir, edit owner, 20)
  owner.deliver(1, :wake(heir.notice_of(bird)), 20)
  expect owner.sent() == [(1, :missed(filing))]
}

test "a new owner remembers what it heard itself while the grant was on its way" {
  var (owner, heir) = about_to_grant()
  heir.deliver(0, wake_for(0, eastbound(0, 0)), 17)
  heir.hear(reading(18, 18, 270), briefing)
  _ = relay(edit owner, edit heir, 19)
  expect heir.notice_of(bird).trail.last().time == 18
}

// Posts 0 and 1 at 19 seconds, when the grant has been confirmed.
fn handed_over() -> (Post, Post) {
  var (owner, heir) = about_to_grant()
  _ = relay(edit owner, edit heir, 18)
  _ = relay(edit heir, edit owner, 19)
  _ = owner.take_outbox()
  (owner, heir)
}

// The briefing, with a colony whose edge is 300 m along the coast.
const near_colony = Briefing {
  ..briefing,
  coast: Coast { ..briefing.coast, colony: Colony { position: point(450, 0) } },
}

fn Post.report_near_colony(edit self, heard: Reading) {
  message: Message = :heard(Filing { track: bird, reading: heard })
  @receive(Envelope { from: 2, to: @id, message }, heard.time + 1, near_colony)
}

test "an old owner files the arrival that was sent to it, once, and the new owner stops" {
  var (owner, heir) = handed_over()
  arrival = reading(19, 19, 310)
  for _ in 0..2 { owner.report_near_colony(arrival) }
  expect owner.card.filed[4..] == [Filing { track: bird, reading: arrival }]

  outbox = owner.take_outbox()
  expect outbox.events.map(event => event.action) == [:arrived(bird)]
  for envelope in outbox.envelopes { heir.receive(envelope, 21, near_colony) }
  expect not heir.owns(bird) and heir.take_outbox().events.is_empty()
}

test "an old owner files an arrival even if the new owner's notice has it already" {
  var (owner, heir) = handed_over()
  arrival = reading(19, 19, 310)
  heir.deliver(2, :missed(Filing { track: bird, reading: arrival }), 20)
  owner.deliver(1, :wake(heir.notice_of(bird)), 20)
  owner.report_near_colony(arrival)
  expect owner.card.filed.last()?.reading == arrival
}

test "an old owner files no reading from outside the colony, or that its bird couldn't have made" {
  var (owner, _) = handed_over()
  owner.report_near_colony(reading(19, 19, each(299, 400)))
  expect owner.card.filed.size == 4 and owner.take_outbox() == Outbox {}
}

test "an old owner files an arrival after 90 seconds of silence, and no later" {
  var (owner, _) = handed_over()
  silence = each(90, 91)
  owner.report_near_colony(reading(99, 15 + silence, 450))
  expect owner.card.filed.size == if silence == 90 { 5 } else { 4 }
  expect (owner.take_outbox() == Outbox {}) == (silence == 91)
}

test "an old owner times a silence from its own last filing, even if the new owner lacks that" {
  var (owner, heir) = about_to_grant()
  owner.hear(reading(18, 18, 270), briefing)
  _ = relay(edit owner, edit heir, 19)
  owner.deliver(1, :wake(heir.notice_of(bird)), 20)
  silence = each(90, 91)
  owner.report_near_colony(reading(99, 18 + silence, 450))
  expect owner.card.filed.size == if silence == 90 { 6 } else { 5 }
}

test "a stand-in that follows a track in stops the new owner, even if that overtakes the grant" {
  var (owner, heir) = about_to_grant()
  owner.report_near_colony(reading(18, 18, 300))
  var envelopes = owner.take_outbox().envelopes.filter(envelope => envelope.to == 1)
  expect envelopes.map(envelope => envelope.message) is [:grant(_), :arrived(_)]
  if each(false, true) { envelopes.reverse() }
  for envelope in envelopes { heir.receive(envelope, 20, near_colony) }
  expect not heir.is_listening(near_colony)
}

test "an owner that missed the news of an arrival gets it from a post that it wakes" {
  var owner = first_owner(), helper = Post(1)
  helper.deliver(2, :arrived(bird), 16)
  helper.crash()
  helper.deliver(0, :wake(owner.notice_of(bird)), 17)
  expect not helper.is_listening(briefing) and helper.sent() == [(0, :arrived(bird))]
  owner.deliver(1, :arrived(bird), 18)
  expect owner.held_tracks().is_empty()
}

test "a grant that comes again, after a crash and after the track has ended, is only confirmed" {
  var (owner, heir) = about_to_grant()
  [grant] = relay(edit owner, edit heir, 18) else panic("one grant is sent")
  heir.crash()
  heir.tick(200, briefing)
  _ = heir.sent()
  heir.deliver(0, grant, 201)
  expect not heir.owns(bird) and heir.sent() == [(0, :confirm(bird, 1))]
}

test "a stand-in that missed the confirmation stops when the new owner wakes it" {
  var (owner, _) = about_to_grant()
  _ = owner.sent()
  owner.deliver(1, :wake(Notice { track: bird, term: 1, trail: eastbound(0, 0) }), 19)
  owner.tick(30, briefing)
  expect owner.sent().is_empty()
}

test "an owner that's woken by a stand-in tells it of the newer term" {
  var (owner, heir) = about_to_grant()
  _ = relay(edit owner, edit heir, 18)
  _ = heir.sent()
  heir.deliver(0, wake_for(0, eastbound(0, 0)), 20)
  expect heir.owns(bird) and heir.sent() is [(0, :wake(notice))] and notice.term == 1
}

test "a helper keeps to the newer owner when an older one's notices come late" {
  var helper = Post(2)
  helper.deliver(1, :wake(Notice { track: bird, term: 1, trail: eastbound(0, 0) }), 19)
  helper.deliver(0, wake_for(0, eastbound(0, 0)), 20)
  helper.deliver(0, :ended(bird, 0), 20)
  helper.hear(reading(25, 25, 375), briefing)
  expect helper.sent() is [(1, :heard(_))]
}

test "a post with a low battery declines, and the next nearest is asked" {
  var owner = first_owner(), weak = Post(1), next = Post(2)
  weak.is_battery_low = true
  owner.tick(15, briefing)
  _ = relay(edit owner, edit weak, 16)
  expect relay(edit weak, edit owner, 17) == [:decline(bird, 0)]
  owner.tick(17, briefing)
  expect relay(edit owner, edit next, 18) == [:offer(bird, 0)]
}

test "an owner with a low battery offers a track that it's nearest to itself" {
  var owner = Post(0), next = Post(1)
  for time in [0, 5, 10, 15] { owner.hear(reading(time, time, time), briefing) }
  owner.tick(15, briefing)
  expect relay(edit owner, edit next, 16).is_empty()
  owner.is_battery_low = true
  owner.tick(16, briefing)
  expect relay(edit owner, edit next, 17) == [:offer(bird, 0)]
}

fn Post.offered_by_tick(edit self, now: Time) -> List<PostId> {
  @tick(now, briefing)
  @sent().filter(((_, message)) => message is :offer(_, _)).map(((to, _)) => to)
}

test "a track is offered by where its bird is heading, and not where it was heard" {
  var owner = Post(0)
  for time in [0, 5, 10, 15] { owner.hear(reading(time, time, 10 * time), briefing) }
  expect owner.offered_by_tick(15) == [1]  // It was heard at 150 m, and is expected at 250 m.
}

// Post 0 at 15 seconds, when it has offered post 1 the track of a bird that hovers near that post.
fn offering_owner() -> Post {
  var owner = Post(0)
  for time in [0, 5, 10, 15] { owner.hear(reading(time, time, 300), briefing) }
  expect owner.offered_by_tick(15) == [1]
  owner
}

test "a post that declined is asked again after half a minute" {
  var owner = offering_owner()
  owner.deliver(1, :decline(bird, 0), 17)
  expect owner.offered_by_tick(46).is_empty()
  expect owner.offered_by_tick(47) == [1]
}

test "a post that declined isn't asked any sooner because the owner has crashed" {
  var owner = offering_owner()
  owner.deliver(1, :decline(bird, 0), 17)
  owner.crash()
  expect owner.offered_by_tick(46).is_empty()
  expect owner.offered_by_tick(47) == [1]
}

test "a post that declined a track which has since ended isn't offered the next" {
  var owner = offering_owner()
  owner.deliver(2, :arrived(bird), 16)
  owner.deliver(1, :decline(bird, 0), 17)
  for time in [20, 25, 30, 35] { owner.hear(reading(time, time, 300), briefing) }
  expect owner.offered_by_tick(46).is_empty()
  expect owner.offered_by_tick(47) == [1]
}

test "a post is unavailable for half a minute from the latest of its declines to come" {
  var owner = offering_owner()
  for time in [17, 18] { owner.deliver(1, :decline(bird, 0), time) }
  expect owner.offered_by_tick(47).is_empty()
  expect owner.offered_by_tick(48) == [1]
}
