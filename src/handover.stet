// How a post passes a track on: offer, accept, grant, confirm.
//
// An offer commits nobody, so an unanswered one can go to the next nearest post. A grant is final,
// and is only ever repeated to the same post, so a track can't get two owners. Until the grant is
// confirmed, the old owner stands in and goes on following the bird, so that no helper takes it for
// a new one.
import ./coast { Coast, is_nearest }
import ./geometry { Point }
import ./readings { PostId, Time }

// How many times a track has been granted. It tells a late or repeated message from a new one.
pub type Term = Size

const offer_tries = 3

// A new owner waits this long, so that a track doesn't bounce at a boundary.
const settling_time = 8
const pass_over_for = 30  // How long a post that declined or didn't answer counts as unavailable.

// The posts that count as unavailable, each with the time when it's worth asking again.
pub type Unavailable = Map<PostId, Int>

pub fn pass_over(edit unavailable: Unavailable, post: PostId, now: Time) {
  unavailable[post] = now + pass_over_for
}

pub type Role = owning | offering(to: PostId, tries: Int) | standing_in(heir: PostId)

pub type Move = offer(to: PostId) | repeat_offer(to: PostId) | repeat_grant(to: PostId)

// A post's hold on one track.
pub type Custody {
  pub readonly term: Term,
  pub readonly role: Role = :owning,
  pub readonly due: Int,
}

// What the next move depends on.
pub data Outlook { now: Time, me: PostId, predicted: Point, round_trip: Int }

pub fn Custody.new(term: Term, now: Time) -> Custody { Custody { term, due: now + settling_time } }

pub fn Custody.is_owner(self) -> Bool { @role is not :standing_in(_) }

// Its third offer to that post has gone unanswered.
pub spec fn Custody.gives_up_on(self, post: PostId, now: Time) -> Bool {
  now >= @due and @role is :offering(to, tries) and to == post and tries >= 3
}

pub spec fn Custody.is_free_to_choose(self, now: Time) -> Bool {
  now >= @due and (@role is :owning or @role is :offering(to, _) and @gives_up_on(to, now))
}

// Returns what to send this second, if anything.
pub fn Custody.next_move(
  edit self,
  outlook: Outlook,
  coast: Coast,
  edit unavailable: Unavailable,
) -> Move? {
  // A track is offered first to the available post nearest its predicted position.
  claim if result is some(:offer(to)) {
    is_nearest(coast, to, outlook.predicted, unavailable) and @role == :offering(to, 1)
  }

  // An owner keeps a track only if it's the nearest itself, or no post is available.
  claim if result is none and outlook.now >= old @due {
    is_nearest(coast, outlook.me, outlook.predicted, unavailable)
      or every post in 0..coast.sites.size { unavailable.has(post) }
  }

  claim if result is some(:repeat_offer(to)) {
    (old @role) is :offering(before, _) and to == before
  }

  // A track that has been granted is never taken back, or sent to anyone else.
  claim if (old @role) is :standing_in(heir) {
    @role == old @role and (result is none or result == :repeat_grant(heir))
  }

  // A post is passed over for 30 seconds once its third offer has had its time and gone unanswered.
  // Nothing else changes the list.
  claim every post: PostId {
    unavailable.get(post)
      == if (old self).gives_up_on(post, outlook.now) {
        some(outlook.now + 30)
      } else {
        (old unavailable).get(post)
      }
  }

  // Once an owner is free to choose, it doesn't put that off.
  claim (result is none | some(:offer(_)) and outlook.now >= old @due)
    == (old self).is_free_to_choose(outlook.now)

  claim if result is some(:repeat_grant(to)) { (old @role) == :standing_in(to) }
  claim @is_owner() == (old self).is_owner() and @term == old @term

  if outlook.now < @due { return none }
  answer_due = outlook.now + outlook.round_trip + 1
  match @role {
    :owning => {}
    :offering(to, tries) if tries < offer_tries => {
      @role = :offering(to, tries + 1)
      @due = answer_due
      return :repeat_offer(to)
    }
    :offering(to, _) => {
      pass_over(edit unavailable, to, outlook.now)
      @role = :owning
    }
    :standing_in(heir) => {
      @due = answer_due
      return :repeat_grant(heir)
    }
  }

  nearest = try coast.nearest_available(outlook.predicted, unavailable)
  if nearest == outlook.me { return none }
  @role = :offering(nearest, 1)
  @due = answer_due
  :offer(nearest)
}

fn Custody.awaits(self, post: PostId, term: Term) -> Bool {
  term == @term and @role is :offering(to, _) and to == post
}

// Returns whether the track is now granted to that post.
pub fn Custody.accepted(edit self, from: PostId, term: Term, now: Time, round_trip: Int) -> Bool {
  // Only an owner grants a track, and it stops being the owner as it does so.
  claim result == (term == old @term and (old @role) is :offering(to, _) and to == from)
  claim if result { @role == :standing_in(from) and @term == term } else { self == old self }

  if not @awaits(from, term) { return false }
  @role = :standing_in(from)
  @due = now + round_trip + 1
  true
}

pub fn Custody.declined(edit self, from: PostId, term: Term, now: Time) {
  claim @is_owner() == (old self).is_owner() and @term == old @term
  claim @is_owner() or @role == old @role

  if not @awaits(from, term) { return }
  @role = :owning
  @due = now
}
