// The lemmas behind the claims in tracks.stet.
part of tracks

pub proof fn none_is_begun_twice(cards: [Card]) {
  require every card in cards { has_no_repeats(card.begun) }
  require every a in 0..cards.size {
    every b in 0..a {
      every track in cards[a].begun { not cards[b].begun.has(track) }
    }
  }

  claim has_no_repeats(cards.flat_map(card => card.begun))

  if cards.size > 0 { none_is_begun_twice(cards[..cards.size - 1]) }
}

// What a track's readings may become when it's given one more.
spec fn is_added(
  reading: Reading,
  before: [Reading],
  after: [Reading],
  max_speed: Int,
  colony: Colony,
) -> Bool {
  if ends_inside(before, colony) { return after == before }
  last = after.last() else return false
  if last != reading {
    return after == before
      and is_outside(colony, reading.position)
      and not is_flyable(last, reading, max_speed)
  }

  (every kept in after { kept == reading or before.has(kept) })
    and every kept in before { is_kept_or_cut_off(kept, after, max_speed, colony) }
}

spec fn is_gathered_up_to(
  done: Int,
  track: Track,
  filings: [Filing],
  max_speed: Int,
  colony: Colony,
) -> Bool {
  opaque
  0 <= done <= filings.size
    and (every reading in track.readings {
      filings[..done].has(Filing { track: track.id, reading })
    })
    and every filing in filings[..done] {
      if filing.track == track.id {
        is_settled(filing.reading, track, filings, max_speed, colony)
      }
    }
}

proof fn one_more_is_gathered(
  done: Size,
  before: Track,
  after: Track,
  filings: [Filing],
  max_speed: Int,
  colony: Colony,
) {
  require done < filings.size and before.id == after.id
  require every earlier in filings[..done] { earlier.reading.time <= filings[done].reading.time }
  require is_gathered_up_to(done, before, filings, max_speed, colony)
  require if filings[done].track != before.id
      or filings[..done].has(filings[done]) and after == before {
    after == before
  } else {
    is_added(filings[done].reading, before.readings, after.readings, max_speed, colony)
  }

  claim is_gathered_up_to(done + 1, after, filings, max_speed, colony)
}

proof fn order_is_ignored(
  track: Track,
  one: [Filing],
  other: [Filing],
  max_speed: Int,
  colony: Colony,
) {
  require is_permutation(one, other) and is_gathered_from(track, one, max_speed, colony)
  claim is_gathered_from(track, other, max_speed, colony)
}

proof fn begun_adds_up(cards: [Card]) {
  claim cards.flat_map(card => card.begun).size == cards.sum(card => card.begun.size)
}

pub proof fn is_never_empty(track: Track, filed: [Filing], max_speed: Int, colony: Colony) {
  require is_gathered_from(track, filed, max_speed, colony)
  require any filing in filed { filing.track == track.id }
  claim track.readings.size > 0
}

proof fn the_rest_have_no_repeats(tracks: [Track], fewest_readings: Int, colony: Colony) {
  spec rest = tracks.filter(track => not is_left_out(track, fewest_readings, colony))
  claim if has_no_repeats(tracks.map(track => track.id)) {
    has_no_repeats(rest.map(track => track.id))
  }

  if tracks.size > 0 {
    the_rest_have_no_repeats(tracks[..tracks.size - 1], fewest_readings, colony)
  }
}
