# seabirds

Simulates battery-powered listening posts that hand seabirds' tracks along a coast. One post owns
each track, wakes the posts ahead of the bird, and passes the track on, over a radio that loses
messages and among posts that crash. At dawn it prints the tracks, the energy used, and a count that
marks ambiguous crossings and possible duplicates.

    stet build                                       # writes tmp/main
    tmp/main run examples/crossing.json              # two birds cross, and an owner crashes
    tmp/main run examples/crossing.json --format log # what each post did
    tmp/main invent --seed 2 --birds 20 | tmp/main run --format json

The first report begins like this, and examples/crossing.txt has the rest:

    Flights counted: 3 to 4 (3 heard reaching the colony)
      possible duplicate: T165 may be the bird of T134
      ambiguous crossing: T0 and T1, 0:00:40 to 0:00:45, near (491, 9)
    Birds simulated: 3 (3 heard)

The high end of the count is the number of tracks, and the low end takes off one for each possible
duplicate. The JSON has every reading of each track. The exit code is 1 for a bad scenario, 2 for a
bad option or an unreadable file, and 3 if output was lost.

## When one bird counts as one
No handover or retry ever begins a track. A bird that flies alone counts as exactly 1, with one track
and no mark, however it turns and however many handover messages are lost or repeated, if:
- the `assumptions` and the radio's `longest_delay` are the defaults, no post is down, and no other
  messages are lost;
- it flies at 17 m/s at most, and some listening post hears it at least every 10 seconds;
- it comes within 200 m of the colony's centre (with the default radius) only on its last approach. It
  has to be heard before that, and mustn't fly away again.

Outside those conditions, lost handovers may still change what's heard, and so the count, up or down.
That includes any night on which birds fly close together. Two birds whose calls could all be one
bird's, such as a pair a few seconds apart, can count as one with no mark.

## When a bird counts as reaching the colony
A track is shown as reaching the colony exactly when the log says that a post followed it in, on any
night and with any faults. Its last reading is then inside the colony, and no earlier one is.

A lone bird is reported as reaching it, however many handover messages are lost or repeated, if:
- it meets the conditions above for counting as exactly 1;
- it calls at a regular interval, and flies on to the colony's centre;
- a listening post hears one of its calls from within 130 m of the centre (with the default radius),
  at least 30 seconds before dawn.

Outside those conditions, an arrival can be missed when:
- no reading falls inside the colony, because the bird is silent there, no post in earshot is
  listening, or it's only heard near the edge and the error puts it outside;
- the reading doesn't get to the post that the track's helpers report to, because the message is
  lost, that post is down, or dawn comes first;
- the bird has no track by then, or the post that hears it has no recent notice of the track;
- the reading is too far from the track's latest ones for the stated speed;
- birds come in close together, and the reading goes to another's track. That track may then be shown
  as arriving by a call that wasn't its bird's.

## A scenario
It's JSON, in whole metres, seconds since dusk and millijoules. `invent` prints one with every field.
The same scenario always gives the same night.

| Field | What it says, with defaults |
|-|-|
| `duration` | How long the night is, up to 86,400 |
| `colony` | Its `position` and `radius` (150) |
| `posts` | Each one's `position`, hearing `range` (450), and whether it's a `sentry` (false), which never sleeps. They're numbered from 0 |
| `birds` | Each one's `route` of timed positions, `calls_every` (5), and `silences` (none) |
| `crashes` | A `post`, and the period for which it's `down` (none) |
| `radio` | Percentages of `loss`, further `handover_loss` and `repeats` (0), and the `longest_delay` (2) |
| `assumptions` | `max_speed` (25), `reading_error` (15), how long a track may go unheard, `give_up_after` (90), and how much later a new track may be its bird, `same_bird_within` (600) |
| `power` | Each `battery` (10,000,000), and the cost of a second of `sleeping` (1) or `listening` (60) and of `sending` a message (20) |
| `seed` | For the readings' errors and the radio's faults (1) |

## The code
src/post.stet has the rules that each post follows, with src/handover.stet and src/search.stet.
src/night.stet simulates the world around them. src/tracks.stet and src/count.stet work out the
results at dawn.

## What's proved
- Whatever the posts have written down, each reading belongs to at most one final track, no track
  exceeds the stated speed from one reading to the next, and only a track's last reading can be
  inside the colony. That the good readings are all gathered, and that the report prints them, is
  only tested.
- A final track reaches the colony exactly when some post filed a reading from inside it under that
  track, provided that no track was begun twice and no reading was filed under two. That the posts
  keep to that, and log each arrival that they file, is only tested.
- When an owner chooses whom to offer a track to, it picks the post nearest the predicted position
  among those that it counts as available. Making the prediction, keeping the list of unavailable
  posts and sending the offer are only tested.
- No message, however often it's repeated, and no retry or timeout begins a track. The count's high
  end is the number of tracks that posts began and didn't withdraw, however many posts held each.
- An owner that has granted a track never chooses another post for it, and a post acts on each grant
  at most once, even after a crash.
- The search's radius grows with every second that a bird goes unheard.
- A battery never supplies more than it holds. That each post is charged for what it does is only tested.

## What's only tested
- On whole nights with generated faults, layouts and flights, no track ever has two owners.
- The report's arrivals are the log's, on those nights and on `invent`'s seeds 0 to 999.
- A lone bird counts as exactly 1, and reaches the colony, under the conditions above, at a headland
  and on nights with generated posts, turns, calls and handover faults.
- The marks, and whether the count's range holds the truth. Neither is guaranteed, since readings
  don't say which bird called. On `invent`'s seeds 0 to 999, the range held the number of birds heard
  on 994 nights, and 12 of 8,589 tracks mixed two birds with no mark. The reports counted 7,608
  arrivals, where 7,778 birds had a reading inside the colony.
- Large nights: 1,000 posts, or 3,000 birds, take a few seconds.
