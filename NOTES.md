# Notes

## Rules that must always hold
1. Each reading belongs to at most one final track.
2. No track exceeds the stated flight speed. Each scenario states its own, and it applies to readings
   as they were heard, errors included.
3. A track is offered first to the available post nearest to where its latest four readings say that
   the bird should be in 10 seconds. Available means that in the last 30 seconds the post hasn't
   declined this owner's offer or left it unanswered three times. An owner whose battery is low isn't
   available itself. There are no heartbeats, so an offer can go to a crashed post first.
4. No two posts own the same track at once, whatever is lost or crashes.
5. Retrying a handover never adds another bird to the count: no handover or retry begins a track.
6. Whatever happens to its handovers, a lone bird that's steadily heard counts once, and if it's heard
   in the colony, it's exactly 1 arrival with no mark. Its track then ends at every post, so the next
   bird gets one of its own. README.md has the conditions.
7. A track that has gone unheard for longer than `give_up_after` gets no more readings, at any post,
   whatever is lost or late. So it never arrives, in the report or the log. Exactly that long is allowed.
8. A flight ends with its first reading inside the colony. What's cut off belongs to no track, and
   adds nothing to the count.
9. The tracks that reach the colony in the report are exactly those that the log says were followed
   in, whatever the faults. Their number is the arrivals' high end, and the low end is never above it.
10. The count marks its doubts: flights that may have been mixed up, and tracks that may be one bird.
    It marks a doubtful arrival or a possible resident exactly when README.md's rule for it says so. A
    doubtful arrival never adds to the arrivals' low end, nor a possible resident to either low end.
11. A final track is left out of the list and the count exactly when it has fewer than
    `fewest_readings` readings and didn't reach the colony. The rest keep their names, readings and
    owners, and the marks are worked out from them. The setting changes nothing that the posts do.
12. No post spends energy that it doesn't have, or holds more than a full battery. At every dawn of a
    season, what it has left is exactly a full battery, plus all that it gained, less all that it used.
13. Running out of energy is a post's last line in the night's log.
14. Every rule of a night holds throughout a season, and a night that begins with every battery full is
    exactly what `run` gives. The totals are exactly the nights' sums, and only whole nights enter the
    average.

## Other rules
These are the ones that neither SPEC.md nor README.md gives.

### Following a bird
- A track has one reading a second at most. Other posts' readings of the same call are on no track.
- A track is tentative until it has four readings. Until then it isn't handed over, it's given up in
  a third of the usual time, and it's withdrawn, uncounted, if another track's search covers it and
  one bird could have made the latest readings of both.
- Notices that are still in the air at dawn are delivered, so that such a track can still be withdrawn.
- A reading that's in no track's search is taken for a sharp turn, and begins no track, if a bird that
  was heard in the last 24 seconds could have got there at two thirds of the stated speed (17 m/s).
- Helpers are woken for where the bird may be now and in 15 seconds, and wherever a sharp turn could
  take it before the next notice.
- A helper's notice may be out of date, so it reports a reading however long the track seems to have gone
  unheard. If that was too long, the reading is on no track.

### Handovers
- A new owner keeps a track for at least 8 seconds. Of two posts that are equally near, it's offered to
  the one that's listed first.
- A post's 30 seconds of being unavailable run from when its latest decline reaches the owner, or from
  when the owner gives up on a third offer. An offer of a track that ends first doesn't count as
  unanswered. An owner deals with its tracks in turn, so it may offer one to a post in the very second
  that it gives up on that post for another.
- A new owner is told of the latest readings that went to the old one. They steer its search, but are
  only on the track if the old owner filed them.

### Arrivals
- A post files a reading from inside the colony even if it can't follow the track's latest at the
  stated speed, so long as a bird at 17 m/s could have made both, errors allowed for, and it can
  follow one of the three before.
- A reading inside the colony, or within twice the reading error of its edge, begins no track. A bird that
  flies out from there gets one once it's read further off, even if it has arrived before.
- An old owner still files a reading from inside the colony that was sent to it, and tells the new owner
  to stop. It goes by the latest reading that it knows of, so it refuses one if it can't tell that the
  track was heard within `give_up_after`. The log shows each post that followed the track in, once.
- A post that takes a track over just as it arrives is still among its owners. One that already knows of
  the arrival confirms the grant, but doesn't take the track over.
- A post that knows of an arrival tells any post that wakes it for that track. If lost messages or crashes
  keep the news from an owner, the log has it give up on the track, which has still reached the colony.

### Radio, energy and crashes
- Every post's radio reaches every other, and receiving costs no energy.
- A post with a low battery declines tracks and offers its own, from dusk if it begins the night that way.
- A post goes flat when it can't pay for something, and not when it reaches 0. It keeps what it couldn't
  spend, and is down for the rest of the night. If it goes flat on a message, it has already listened or
  slept in that second, and hasn't missed it.
- "Listening all night" in the energy report leaves out messages and the batteries' limit.
- A crash keeps a post's own tracks, what it has filed, which tracks have arrived and which posts are
  unavailable, and loses what it was helping with. Nobody takes over from a crashed owner: a helper
  begins a new track if it hears the bird.
- Time that an owner spends down counts towards `give_up_after`. Once that's up, the track isn't withdrawn.

### The count
- Two tracks are an ambiguous crossing if a reading of one was inside the search for the other, or
  if one began in a search that the other left by a sharp turn or before it had a heading.
- A track is a possible duplicate if one bird could have made both it and an earlier track, if it
  begins at a crossing that may have left a bird behind, or if one of two crossing tracks stayed tentative.
- A doubtful arrival or a possible resident still links its possible duplicates, so two sure tracks that
  may each be its bird are one in a low end. One sure track that may be its bird still counts.
- For `fewest_readings`, a track's readings are counted as the report would list them, so those that are
  cut off don't make it long enough. A withdrawn track isn't among the short tracks left out. The
  handovers of one that's left out are still in the total, and its bird still counts as heard.

### Seasons and input
- A post may be swapped twice in a day, and gains nothing the second time.
- A night of no seconds is whole, and each whole night weighs the same in the average, however long it is.
- Invented birds set off from dusk, about two minutes apart.
- An invented season has `--birds` birds and `--crashes` crashes on each night, and full sun. The crashes
  come at any time of the night. A longer season from the same options begins with the same nights.
- Positions are within 10,000 km of 0 on each axis, the stated speed is at most 1,000 m/s, a reading's
  error at most 1,000 m, a battery at most 10^9 J and a cost at most 1,000 J, so that arithmetic is exact.
