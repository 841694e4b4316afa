// Groups the tracks that may be one bird's, as each possible duplicate is marked.
part proofs/groups

import ./readings { TrackId }
import ./tracks { has_no_repeats }

// `track` may be a second track for the bird of `earlier`.
pub data Duplicate { track: TrackId, earlier: TrackId }

// One track that stands for all those which these marks link to this one, however indirectly.
pub spec fn bird_of(track: TrackId, marks: [Duplicate]) -> TrackId {
  mark = marks.last() else return track
  before = marks[..marks.size - 1]
  bird = bird_of(track, before)
  if bird == bird_of(mark.track, before) { bird_of(mark.earlier, before) } else { bird }
}

// How many birds these tracks are, if every mark is right.
pub spec fn count_birds(tracks: [TrackId], marks: [Duplicate]) -> Int {
  claim min(tracks.size, 1) <= result <= tracks.size

  last = tracks.last() else return 0
  before = tracks[..tracks.size - 1]
  count_birds(before, marks) + if has_bird(before, bird_of(last, marks), marks) { 0 } else { 1 }
}

pub spec fn has_bird(tracks: [TrackId], bird: TrackId, marks: [Duplicate]) -> Bool {
  any track in tracks { bird_of(track, marks) == bird }
}

// Tracks with the same leader may all be one bird. Leaders and members are places in `tracks`.
pub type Groups {
  pub readonly tracks: List<TrackId>,
  pub readonly leaders: List<Size>,
  members: List<List<Size>>,
  pub readonly duplicates: List<Duplicate> = [],
}
  claim has_no_repeats(@tracks) and @leaders.size == @tracks.size and @members.size == @tracks.size

  // The groups are just what the marks make them.
  claim every at, track in @tracks {
    @leaders.get(at) is some(leader) and @tracks.get(leader) == bird_of(track, @duplicates)
  }
  claim every at, leader in @leaders { @members.get(leader) is some(group) and group.has(at) }
  claim every leader, group in @members {
    every at in group { @leaders.get(at) == leader }
  }

  // No mark links tracks that were linked already.
  claim count_birds(@tracks, @duplicates) == @tracks.size - @duplicates.size

pub fn Groups.new(take tracks: List<TrackId>) -> Groups {
  proved require has_no_repeats(tracks)
  claim result.tracks == tracks

  Groups {
    leaders: List.filled_by(tracks.size, at => at),
    members: List.filled_by(tracks.size, at => [at]),
    tracks,
  }
}

pub fn Groups.members_with(self, at: Int) -> [Size] { @members[@leaders[at]] }

// How many birds these tracks are. The others still link them.
pub fn Groups.birds_among(self, part: [TrackId]) -> Int {
  proved require has_no_repeats(part) and every track in part { @tracks.has(track) }
  claim result == count_birds(part, @duplicates)
  claim part.size - @duplicates.size <= result <= @tracks.size - @duplicates.size

  var leader_of = Map<TrackId, Size>()
  for at, track in @tracks {
    invariant every earlier in @tracks[..at] { leader_of.has(earlier) }
    invariant every known, leader in leader_of {
      @tracks.get(leader) == bird_of(known, @duplicates)
    }

    leader_of[track] = @leaders[at]
  }

  var leaders = Set<Size>()
  for at, track in part {
    invariant leaders.size == count_birds(part[..at], @duplicates)
    invariant every leader, bird in @tracks {
      leaders.has(leader) == has_bird(part[..at], bird, @duplicates)
    }

    leaders.add(leader_of[track])
  }

  proof a_mark_takes_off_one_at_most(part, @duplicates)
  proof some_are_no_more_than_all(part, @tracks, @duplicates)
  leaders.size
}

pub fn Groups.join(edit self, earlier: Int, later: Int) {
  claim @tracks == old @tracks

  leader = @leaders[earlier]
  former = @leaders[later]
  if leader == former { return }
  moved = replace(edit @members[former], [])
  for member in moved { @leaders[member] = leader }

  prove every at, now in @leaders {
    now == if (old @leaders)[at] == former { leader } else { (old @leaders)[at] }
  }

  @members[leader].append(moved)
  mark = Duplicate { track: @tracks[later], earlier: @tracks[earlier] }
  proof one_more_mark(@tracks, @duplicates, mark)
  @duplicates.push(mark)
}
