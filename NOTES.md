# Notes

## Open questions about the spec
- **What makes a post "available"?** An owner can't see that another post has crashed. Here a post
  counts as available unless it has lately declined an offer from this owner, or left one unanswered.
  So an offer can go to a crashed post first, and then moves on to the next nearest.
- **What is "the stated flight speed"?** The spec gives no number, so each scenario states its own.

## Rules that must always hold
1. Each reading belongs to at most one final track.
2. No track exceeds the stated flight speed.
3. A track is offered first to the available post nearest its predicted position.
4. Retrying a handover never adds another bird to the count.
5. No two posts own the same track at once, whatever is lost or crashes.
6. The count marks its doubts: flights that may have been mixed up, and tracks that may be one bird.
7. No post spends more energy than its battery holds.
