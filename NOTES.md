# Notes

## Open questions about the spec
1. **Has a track gone unheard if the reading that was heard isn't on it?** Today it hasn't. A reading that
   only steered a new owner's search, or that's cut off at dawn, still restarts `give_up_after`, as the
   posts did hear the bird. So two readings in the report can, rarely, be further apart than that, with
   rule 20 kept. To rule that out, a new owner would have to file such readings, or give up sooner.

## Rules that must always hold
1. Each reading belongs to at most one final track.
2. No track exceeds the stated flight speed. Each scenario states its own, and it applies to readings
   as they were heard, errors included.
3. A track is offered first to the available post nearest its predicted position. Available means
   that in the last 30 seconds it hasn't declined this owner's offer or left it unanswered three times.
   There are no heartbeats, so an offer can go to a crashed post first.
4. Retrying a handover never adds another bird to the count: no handover or retry begins a track, and
   a lone bird that's steadily heard counts once, whatever happens to its handovers. README.md has the
   conditions.
5. No two posts own the same track at once, whatever is lost or crashes.
6. The count marks its doubts: flights that may have been mixed up, tracks that may be one bird, and
   tracks that may be of a bird that lives at the colony.
7. No post spends energy that it doesn't have, or holds more than a full battery. At every dawn of a
   season, what it has left is exactly a full battery, plus all that it gained, less all that it used.
8. A flight ends with its first reading inside the colony. What's cut off belongs to no track, and
   adds nothing to the count.
9. A track in the report reaches the colony exactly when the log says that a post followed it in,
   whatever the faults.
10. A lone bird that's heard in the colony is reported as exactly 1 arrival, with no mark, whatever
    happens to its handovers. README.md has the conditions.
11. Once such a bird has arrived, its track ends at every post, so the next bird gets one of its own.
12. Arrivals are a range. Its high end is exactly the number of tracks that the log says were followed
    in, and its low end is never above that.
13. An arrival is marked doubtful exactly when README.md's rule says so, and a doubtful one never adds
    to the low end.
14. Every rule of a night holds throughout a season, and a night that begins with every battery full is
    exactly what `run` gives.
15. A season's totals are exactly its nights' sums, and only whole nights enter the average.
16. A final track with fewer than `fewest_readings` readings is left out of the list and the count,
    unless it reached the colony (rule 12). Marks are worked out from the tracks that remain.
17. A track with enough readings is never left out, and its name, readings and owners don't change. So
    with `fewest_readings` at 1, none is left out.
18. `fewest_readings` changes nothing that the posts do: the log, the messages and the energy are the
    same at any value.
19. Running out of energy is a post's last line in the night's log.
20. A track that has gone unheard for longer than `give_up_after` gets no more readings, at any post,
    whatever is lost or late. So it never arrives, in the report or the log. Exactly that long is allowed.
21. A track is a possible resident exactly when README.md's rule says so, and never adds to either low
    end, of a night or a season.

## Other rules
- Every post's radio reaches every other. Receiving costs no energy, and nor does being down.
- A bird is only found by a post that's listening, so a coast needs a sentry.
- A track has one reading a second at most. Other posts' readings of the same call are on no track.
- A post files a reading from inside the colony even if it can't follow the track's latest at the
  stated speed, so long as a bird at 17 m/s could have made both, errors allowed for, and it can
  follow one of the three before.
- If a track's last readings share a second with its arrival, or are too far from it for the stated
  speed, the arrival is kept and they're on no track.
- A reading inside the colony, or within twice the reading error of its edge, begins no track. A bird that
  flies out from there gets one once it's read further off, even if it has arrived before.
- A post that takes a track over just as it arrives is still among its owners, and the log shows
  each post that followed it into the colony, once. A post that already knows of the arrival confirms
  the grant, but doesn't take the track over.
- A post that learns of an arrival stops following the track for good, and tells any post that wakes it
  for that track. If lost messages or crashes keep the news from an owner, the log has it give up on
  the track, which has still reached the colony.
- A track is tentative until it has four readings. Until then it isn't handed over, it's given up in
  a third of the usual time, and it's withdrawn, uncounted, if another track's search covers it and
  one bird could have made the latest readings of both.
- Notices that are still in the air at dawn are delivered, so that such a track can still be withdrawn.
- A reading that's in no track's search is taken for a sharp turn, and begins no track, if a bird that
  was heard in the last 24 seconds could have got there at two thirds of the stated speed (17 m/s).
- Helpers are woken for where the bird may be now and in 15 seconds, and wherever a sharp turn could
  take it before the next notice. A track is offered by where it should be in 10 seconds, and a new
  owner keeps it for at least 8.
- A post's 30 seconds of being unavailable run from when its latest decline reaches the owner, or from
  when the owner gives up on a third offer. An offer of a track that ends first doesn't count as
  unanswered. An owner deals with its tracks in turn, so it may offer one to a post in the very second
  that it gives up on that post for another.
- An owner keeps a track if it's the nearest itself. A tie goes to the post that's listed first.
- Once a track is granted, the old owner stands in and follows the bird until the grant is confirmed.
- A new owner is told of the latest readings that went to the old one. They steer its search, but are
  only on the track if the old owner filed them.
- An old owner still files a reading from inside the colony that was sent to it. The log says that it
  followed the track in, and it tells the new owner to stop. It goes by the latest reading that it knows
  of, so it refuses one if it can't tell that the track was heard within `give_up_after`.
- A helper's notice may be out of date, so it reports a reading however long the track seems to have gone
  unheard. If that was too long, the reading is on no track.
- A post with under a tenth of a full battery declines tracks and offers its own, from dusk if it begins
  the night that way. A flat one stays down until the next dusk.
- A post goes flat when it can't pay for something, and not when it reaches 0. It keeps what it couldn't
  spend. If it goes flat on a message, it has already listened or slept in that second, and hasn't missed it.
- A crash keeps a post's own tracks, what it has filed, which tracks have arrived and which posts are
  unavailable, and loses what it was helping with. Nobody takes over from a crashed owner: a helper
  begins a new track if it hears the bird.
- Time that an owner spends down counts towards `give_up_after`. Once that's up, the track gets no more
  readings, and isn't withdrawn.
- Two tracks are an ambiguous crossing if a reading of one was inside the search for the other, or
  if one began in a search that the other left by a sharp turn or before it had a heading.
- A track is a possible duplicate if one bird could have made both it and an earlier track, if it
  begins at a crossing that may have left a bird behind, or if one of two crossing tracks stayed tentative.
- Posts don't ignore a landed bird's calls, so one can end another bird's track.
- A doubtful arrival or a possible resident still links its possible duplicates, so two sure tracks that
  may each be its bird are one in a low end. One sure track that may be its bird still counts.
- A track's readings are counted as the report would list them, so those that are cut off don't make it
  long enough. A withdrawn track isn't among the short tracks left out.
- The handovers of a track that's left out are still in the total, and its bird still counts as heard.
- There's no warning for birds that are too close together to count.
- "Listening all night" in the energy report leaves out messages and the batteries' limit.
- A post may be swapped twice in a day, and gains nothing the second time.
- A night of no seconds is whole, and each whole night weighs the same in the average, however long it is.
- An invented season has `--birds` birds and `--crashes` crashes on each night, and full sun. The crashes
  come at any time of the night. A longer season from the same options begins with the same nights.
- An invented season's birds set off from dusk, about two minutes apart, as in an invented scenario.
- Positions are within 10,000 km of 0 on each axis, the stated speed is at most 1,000 m/s, a reading's
  error at most 1,000 m, a battery at most 10^9 J and a cost at most 1,000 J, so that arithmetic is exact.
