// The lemmas about counting birds.
part of groups

// A mark takes one off if it links two birds that are both among the tracks, and otherwise none.
proof fn one_more_mark(tracks: [TrackId], marks: [Duplicate], mark: Duplicate) {
  spec one = bird_of(mark.track, marks)
  spec other = bird_of(mark.earlier, marks)
  spec links_two = one != other and has_bird(tracks, one, marks) and has_bird(tracks, other, marks)
  claim count_birds(tracks, marks + [mark])
    == count_birds(tracks, marks) - if links_two { 1 } else { 0 }

  last = tracks.last() else return
  before = tracks[..tracks.size - 1]
  one_more_mark(before, marks, mark)
  prove every track: TrackId {
    bird_of(track, marks + [mark])
      == if bird_of(track, marks) == one { other } else { bird_of(track, marks) }
  }

  prove has_bird(tracks, one, marks)
    == (has_bird(before, one, marks) or bird_of(last, marks) == one)
  prove has_bird(tracks, other, marks)
    == (has_bird(before, other, marks) or bird_of(last, marks) == other)
  prove has_bird(before, bird_of(last, marks + [mark]), marks + [mark])
    == if bird_of(last, marks) == one or bird_of(last, marks) == other {
      has_bird(before, one, marks) or has_bird(before, other, marks)
    } else {
      has_bird(before, bird_of(last, marks), marks)
    }
}

proof fn unmarked_tracks_all_count(tracks: [TrackId]) {
  require has_no_repeats(tracks)
  claim count_birds(tracks, []) == tracks.size

  if tracks.size > 0 { unmarked_tracks_all_count(tracks[..tracks.size - 1]) }
}

proof fn a_mark_takes_off_one_at_most(tracks: [TrackId], marks: [Duplicate]) {
  require has_no_repeats(tracks)
  claim count_birds(tracks, marks) >= tracks.size - marks.size

  unmarked_tracks_all_count(tracks)
  mark = marks.last() else return
  before = marks[..marks.size - 1]
  a_mark_takes_off_one_at_most(tracks, before)
  one_more_mark(tracks, before, mark)
}

proof fn each_mark_links(marks: [Duplicate]) {
  claim every mark in marks { bird_of(mark.track, marks) == bird_of(mark.earlier, marks) }

  if marks.size > 0 { each_mark_links(marks[..marks.size - 1]) }
}

// Marks link nothing that others don't, if those link each one's two tracks.
proof fn links_no_more(marks: [Duplicate], others: [Duplicate], track: TrackId) {
  require every mark in marks { bird_of(mark.track, others) == bird_of(mark.earlier, others) }
  claim bird_of(bird_of(track, marks), others) == bird_of(track, others)

  mark = marks.last() else return
  before = marks[..marks.size - 1]
  links_no_more(before, others, track)
  links_no_more(before, others, mark.track)
  links_no_more(before, others, mark.earlier)
}

pub proof fn marks_can_be_sorted(tracks: [TrackId], marks: [Duplicate], sorted: [Duplicate]) {
  require is_permutation(marks, sorted)
  claim count_birds(tracks, marks) == count_birds(tracks, sorted)

  last = tracks.last() else return
  before = tracks[..tracks.size - 1]
  marks_can_be_sorted(before, marks, sorted)
  each_mark_links(marks)
  each_mark_links(sorted)
  links_no_more(marks, sorted, last)
  links_no_more(sorted, marks, last)
  prove every track in before {
    (bird_of(track, marks) == bird_of(last, marks))
      == (bird_of(track, sorted) == bird_of(last, sorted))
  } by {
    links_no_more(marks, sorted, track)
    links_no_more(sorted, marks, track)
  }
}

spec fn birds_of(tracks: [TrackId], marks: [Duplicate]) -> SpecSet<TrackId> {
  claim result.size() == count_birds(tracks, marks)
  claim every bird: TrackId { result.has(bird) == has_bird(tracks, bird, marks) }

  last = tracks.last() else return SpecSet<TrackId>()
  birds_of(tracks[..tracks.size - 1], marks).with_key(bird_of(last, marks))
}

pub proof fn some_are_no_more_than_all(part: [TrackId], whole: [TrackId], marks: [Duplicate]) {
  require every track in part { whole.has(track) }
  claim count_birds(part, marks) <= count_birds(whole, marks)

  prove birds_of(whole, marks).has_all(birds_of(part, marks))
}
