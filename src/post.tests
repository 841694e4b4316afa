import ./samples { eastbound, reading, straight_coast }

const briefing = Briefing {
  coast: straight_coast(10),
  assumptions: Assumptions {},
  longest_delay: 2,
}

const bird = TrackId(0)

// Post 0 at 15 seconds, when it has just established the track of `eastbound(0, 0)`.
fn first_owner() -> Post {
  var post = Post(0)
  for time in [0, 5, 10, 15] { post.hear(reading(time, time, 15 * time), briefing) }
  _ = post.take_outbox()
  post
}

fn Post.deliver(edit self, from: PostId, message: Message, now: Time) {
  @receive(Envelope { from, to: @id, message }, now, briefing)
}

fn Post.sent(edit self) -> List<(PostId, Message)> {
  @take_outbox().envelopes.map(envelope => (envelope.to, envelope.message))
}

fn Post.woken_by_tick(edit self, now: Time) -> List<PostId> {
  @tick(now, briefing)
  @sent().filter(((_, message)) => message is :wake(_)).map(((to, _)) => to)
}

fn wake_for(track: Int, trail: Trail) -> Message { :wake(Notice { track: TrackId(track), trail }) }

test "a post begins one track for a bird, and files its readings" {
  post = first_owner()
  expect post.owns(bird) and post.card.begun == [bird]
  expect post.card.filed.map(filing => filing.reading.time) == [0, 5, 10, 15]
}

test "posts are woken before the bird is in earshot, and more of them while it's unheard" {
  var post = first_owner()
  expect post.woken_by_tick(15) == [1, 2]  // Post 2 is 575 m from the bird, and hears 450 m.
  expect post.woken_by_tick(16).is_empty()
  expect post.woken_by_tick(90) == [1, 2, 3, 4, 5, 6]
}

test "a helper reports a reading to the owner of the one track that it fits best" {
  var helper = Post(1)
  expect not helper.is_listening(briefing)
  helper.deliver(0, wake_for(0, eastbound(0, 0)), 16)
  helper.deliver(2, wake_for(1, eastbound(0, 40)), 16)
  expect helper.is_listening(briefing)

  heard = reading(20, 20, 330)
  helper.hear(heard, briefing)
  expect helper.sent() == [(2, :heard(Filing { track: TrackId(1), reading: heard }))]
  expect helper.card == Card {}
}

test "an owner files a report once, and not if it breaks the speed limit" {
  var post = first_owner()
  for heard in [reading(20, 20, 351), reading(21, 20, 300), reading(21, 20, 300)] {
    post.deliver(1, :heard(Filing { track: bird, reading: heard }), 21)
  }

  expect post.card.filed[4..].map(filing => Int(filing.reading.id)) == [21]
}

test "of two posts that begin a track for one call, the later withdraws" {
  var first = Post(0), second = Post(1)
  ours = reading(0, 0, 200)
  theirs = reading(1, 0, 210)
  first.hear(ours, briefing)
  second.hear(theirs, briefing)
  first.deliver(1, wake_for(1, Trail(theirs)), 1)
  second.deliver(0, wake_for(0, Trail(ours)), 1)
  expect first.card.begun == [bird] and first.owns(bird)
  expect second.card.begun.is_empty() and not second.owns(TrackId(1))
}

test "an established track is never withdrawn" {
  var post = first_owner()
  post.deliver(1, wake_for(-1, eastbound(0, 0)), 16)
  expect post.card.begun == [bird] and post.owns(bird)
}

test "a helper whose owner has gone quiet begins a new track, or else goes back to sleep" {
  var helper = Post(1)
  helper.deliver(0, wake_for(0, eastbound(0, 0)), 16)
  var idle = copy helper
  helper.hear(reading(35, 35, 525), briefing)
  expect helper.card.begun == [TrackId(35)]

  idle.tick(52, briefing)
  expect idle.is_listening(briefing)
  idle.tick(53, briefing)
  expect not idle.is_listening(briefing)
}

test "a track ends at the colony, where calls begin no other" {
  var post = Post(9)
  for time in [0, 5, 10, 15] { post.hear(reading(time, time, 3360 + 15 * time), briefing) }
  expect post.card.begun == [bird] and not post.is_listening(briefing)
  expect post.take_outbox().events.map(event => event.action) == [:began(bird), :arrived(bird)]
}

test "a track that stays unheard is lost, and its helpers may sleep" {
  var post = first_owner(), helper = Post(3)
  helper.deliver(0, wake_for(0, eastbound(0, 0)), 104)
  post.tick(106, briefing)
  expect not post.owns(bird) and post.card.begun == [bird]
  for (to, message) in post.sent() {
    if to == 3 { helper.deliver(0, message, 107) }
  }

  expect not helper.is_listening(briefing)
}

test "a crash loses what a post was helping with, but not its own tracks" {
  var post = first_owner(), helper = Post(1)
  helper.deliver(0, wake_for(0, eastbound(0, 0)), 16)
  post.crash()
  helper.crash()
  expect post.owns(bird) and not helper.is_listening(briefing)
}
