# seabirds

Simulates battery-powered listening posts that hand seabirds' tracks along a coast. One post owns
each track, wakes the posts ahead of the bird, and passes the track on, over a radio that loses
messages and among posts that crash. At dawn it prints the tracks, the energy used, and a count that
marks ambiguous crossings and possible duplicates.

    stet build                                       # writes tmp/main
    tmp/main run examples/crossing.json              # two birds cross, and an owner crashes
    tmp/main run examples/crossing.json --format log # what each post did
    tmp/main invent --seed 2 --birds 20 | tmp/main run --format json

The first report begins like this, and examples/crossing.txt has the rest:

    Flights counted: 3 to 4 (3 heard reaching the colony)
      possible duplicate: T165 may be the bird of T134
      ambiguous crossing: T0 and T1, 0:00:40 to 0:00:45, near (491, 9)
    Birds simulated: 3 (3 heard)

The high end of the count is the number of tracks, and the low end takes off one for each possible
duplicate. The JSON has every reading of each track. The exit code is 1 for a bad scenario, 2 for a
bad option or an unreadable file, and 3 if output was lost.

## When one bird counts as one
No handover or retry ever begins a track. A bird that flies alone counts as exactly 1, with one track
and no mark, however it turns and however many handover messages are lost or repeated, if:
- the `assumptions` and the radio's `longest_delay` are the defaults, no post is down, and no other
  messages are lost;
- it flies at 17 m/s at most, and some listening post hears it at least every 10 seconds;
- it comes within 200 m of the colony's centre (with the default radius) only on its last approach. It
  has to be heard before that, and mustn't fly away again.

Outside those conditions, lost handovers may still change what's heard, and so the count, up or down.
That includes any night on which birds fly close together. Two birds whose calls could all be one
bird's, such as a pair a few seconds apart, can count as one with no mark.

## A scenario
It's JSON, in whole metres, seconds since dusk and millijoules. `invent` prints one with every field.
The same scenario always gives the same night.

| Field | What it says, with defaults |
|-|-|
| `duration` | How long the night is, up to 86,400 |
| `colony` | Its `position` and `radius` (150) |
| `posts` | Each one's `position`, hearing `range` (450), and whether it's a `sentry` (false), which never sleeps. They're numbered from 0 |
| `birds` | Each one's `route` of timed positions, `calls_every` (5), and `silences` (none) |
| `crashes` | A `post`, and the period for which it's `down` (none) |
| `radio` | Percentages of `loss`, further `handover_loss` and `repeats` (0), and the `longest_delay` (2) |
| `assumptions` | `max_speed` (25), `reading_error` (15), how long a track may go unheard, `give_up_after` (90), and how much later a new track may be its bird, `same_bird_within` (600) |
| `power` | Each `battery` (10,000,000), and the cost of a second of `sleeping` (1) or `listening` (60) and of `sending` a message (20) |
| `seed` | For the readings' errors and the radio's faults (1) |

## The code
src/post.stet has the rules that each post follows, with src/handover.stet and src/search.stet.
src/night.stet simulates the world around them. src/tracks.stet and src/count.stet work out the
results at dawn.

## What's proved
- Whatever the posts have written down, each reading belongs to at most one final track, no track
  exceeds the stated speed from one reading to the next, and only a track's last reading can be
  inside the colony. That the good readings are all gathered, and that the report prints them, is
  only tested.
- When an owner chooses whom to offer a track to, it picks the post nearest the predicted position
  among those that it counts as available. Making the prediction, keeping the list of unavailable
  posts and sending the offer are only tested.
- No message, however often it's repeated, and no retry or timeout begins a track. The count's high
  end is the number of tracks that posts began and didn't withdraw, however many posts held each.
- An owner that has granted a track never chooses another post for it, and a post acts on each grant
  at most once, even after a crash.
- The search's radius grows with every second that a bird goes unheard.
- A battery never supplies more than it holds. That each post is charged for what it does is only tested.

## What's only tested
- On whole nights with generated faults, layouts and flights, no track ever has two owners.
- A lone bird counts as exactly 1 under the conditions above, at a headland and on nights with
  generated posts, turns, calls and handover faults.
- The marks, and whether the count's range holds the truth. Neither is guaranteed, since readings
  don't say which bird called. On `invent`'s seeds 0 to 999, the range held the number of birds heard
  on 994 nights, and 12 of 8,599 tracks mixed two birds with no mark.
- Large nights: 1,000 posts, or 3,000 birds, take a few seconds.
