# seabirds

This program simulates how battery-powered listening posts would count the seabirds that fly to a
colony at night. You describe a coast, its posts and some birds. It tells you what the posts would
have counted, where that count is in doubt, and how much energy they used.

A post that hears a call gets a *reading*, which says roughly where the call came from, but not which
bird made it. The posts join readings into a *track* for each flight. One post owns each track. It
wakes the posts ahead of the bird, and hands the track on, over a radio that loses messages and among
posts that crash. Only a listening post can find a bird, so a coast needs a *sentry*, which is a post
that never sleeps.

## Running a night
A *scenario* describes one night in JSON, in whole metres and seconds since dusk. In this one, which is
examples/one_bird.json, a bird flies past three posts to the colony:

    {"duration": 120,
     "colony": {"position": {"x": 800, "y": 0}},
     "posts": [{"position": {"x": 0, "y": 0}, "sentry": true},
               {"position": {"x": 400, "y": 0}},
               {"position": {"x": 800, "y": 0}}],
     "birds": [{"route": [{"time": 0, "position": {"x": 0, "y": 0}},
                          {"time": 60, "position": {"x": 800, "y": 0}}]}]}

Build the program, which writes tmp/main, and run the scenario:

    stet build
    tmp/main run examples/one_bird.json

It prints this:

    Flights counted: 1 (1 heard reaching the colony)
    Birds simulated: 1 (1 heard)

    Track  First heard       Last heard        Readings  Colony  Marks  Owners
    T0     0:00:00 (-7, 10)  0:00:50 (668, 9)        11  yes     -      0>1>2

    Energy used: 14.281 J (listening all night would take 21.600 J)
    Post  Sleeping  Listening  Sending
    0      0.000 J    7.200 J  0.300 J
    1      0.070 J    3.000 J  0.460 J
    2      0.071 J    2.940 J  0.240 J

    Handovers: 2 completed, 0 retried
    Messages: 50 sent, 0 lost, 0 delivered twice

The first line is the answer: one flight, which was also an *arrival* at the colony. The second says
how many birds there really were. The table follows the track T0 from its first reading to its last,
and shows that posts 0, 1 and 2 owned it in turn.

When the posts can't be sure, a figure is a range, and the lines below it say why. In
examples/crossing.json, two birds cross, and a post crashes while it owns a third bird's track. That
report begins like this:

    Flights counted: 3 to 4 (3 heard reaching the colony)
      possible duplicate: T165 may be the bird of T134
      ambiguous crossing: T0 and T1, 0:00:40 to 0:00:45, near (491, 9)
    Birds simulated: 3 (3 heard)

A range's high end counts every track, or every track that reached the colony. There are four marks,
and three of them can lower the low end.

| Mark | What it means | What it does to the low ends |
|-|-|-|
| possible duplicate | Two tracks may be one bird's. | They count as one. |
| ambiguous crossing | Two tracks may have swapped birds. | It changes neither. |
| doubtful arrival | The track may have ended on a landed bird's call. | It counts as a flight, but not as an arrival. |
| possible resident | The bird may live at the colony. | It counts in neither. |

Add `--format log` to see what each post did, or `--format json` to get every reading of each track. There
the flights are `fewest` to `most`, and the arrivals `reached_colony` to `reached_colony_most`.

`invent` makes up a scenario, and `run` reads standard input if it's given no file:

    tmp/main invent --seed 2 --birds 20 | tmp/main run

## Running a season
A *season* is many nights on the same batteries. This runs a made-up week:

    tmp/main invent --nights 7 | tmp/main season

Its report begins like this:

    Season's flights: 36 to 44 (35 to 39 heard reaching the colony)
    Whole nights: 4 of 7 (7.0 to 7.8 arrivals a night)

The first line adds up all the nights. The second averages the arrivals of the *whole* nights, on
which no post was down for more than a tenth of the time. Here the sentries' batteries go flat on the
fifth night. A table of nights follows, and names the posts that were down too long. A table of posts
then shows what each used, gained and has left, and the first night that it went flat.

`--night N` prints only that night, as `run` would, on the batteries that the season left it.
`--format log` needs that option. `--format json` gives the totals, the whole nights' totals, and each
night's figures for every post.

The exit code is 1 for a bad scenario or season, and 3 if output was lost. It's 2 for an unreadable
file or a bad option, such as a night that doesn't exist.

## What's proved
The proofs show that the report is true to what the posts recorded. They don't show that the posts find
the birds. They hold for every night that runs to its end, alone or in a season, whatever is lost, late
or repeated, and whichever posts crash. A post *files* a reading when it writes it down for the morning.

**Tracks**
- In the report, each reading belongs to at most one track, and no track exceeds the scenario's speed
  from one reading to the next. Only a track's last reading can be inside the colony.
- No track is begun twice, and no reading is filed under two. The report has just the tracks that the
  posts have on record at dawn, less the short ones. Each has a reading or more, all of them heard by a
  post and filed under that track.
- A track is left out as short exactly when its rule below says so. The rest keep their names and readings.
- A post only files a reading that begins a track, or comes at most `give_up_after` after another that
  the post has for it. That one may have come in a message, and needn't be in the report.
- A track reaches the colony exactly when a post filed a reading there, and exactly when the log says
  that a post followed it in. Its arrival is the earliest such reading.
- A filed reading is dropped from its track for just two reasons. Either it clashes with the arrival, by
  coming no earlier or being too far off for the stated speed. Or it can't follow, at that speed, a
  reading that was kept or that clashed in that way.

**Handovers**

An owner offers a track to another post, and grants it once that post accepts. It's then no longer the
owner, though it follows the bird until the grant is confirmed.
- No two posts own a track at once.
- No message, however often it's repeated, and no retry or timeout begins a track.
- Each new offer goes to the available post nearest to where the bird should be in 10 seconds, by its
  latest four readings. A repeated offer goes to the same post.
- Once a track has four readings and its owner's wait is over, the owner makes that offer at once, unless
  it's the nearest itself or no post is available.
- A post is unavailable to an owner for 30 seconds after it declines that owner's offer or leaves it
  unanswered three times, and to itself while its battery is low. Any other post counts as available,
  **even one that has crashed or gone flat**.
- An owner that has granted a track never chooses another post for it, and a post acts on each grant at
  most once, even after a crash.
- A post that has filed a track's arrival, or been told of it, never follows that track again, even after
  a crash.
- The radio is given each message that a post sends before dawn, unless the post is down or goes flat.
- The search's radius grows with every second that a bird goes unheard.

**The count**
- The high ends are the numbers of the report's tracks, and of those that reach the colony. The low ends
  follow from the marks as the table above says.
- Each possible duplicate takes at most one off the flights' low end, and exactly one on a night with no
  possible resident.
- The arrivals' low end is never above their high end or the flights' low end. It's 0 only if every
  arrival is doubtful or a possible resident. With no marks, its two ends are equal.
- An arrival is listed as doubtful, and a track as a possible resident, exactly when its rule below says
  so, in the tracks' order.

**Energy**
- Each second, a post that's up pays to listen if it's a sentry or has a track to follow or help with, and
  otherwise to sleep. It hears nothing unless it has paid to listen. One that's down pays nothing.
- Each post has paid for just the messages that it gave the radio, including those that were lost.
- A battery never supplies more than it had at dusk, and only goes flat when it can't supply a load. The
  report has each battery's figures, and their total.

**A season**
- No post spends energy that it doesn't have, or holds more than a full battery. At every dawn, what it
  has left is exactly a full battery, plus all that it gained, less all that it used.
- Each dusk, every battery has what the rule below for panels and swaps gives it.
- A night that begins with every battery full is exactly what `run` gives for its scenario.
- Each night's count is that of its own report, and what a post used is what its battery supplied.
- A post misses just the seconds in which it neither listens nor sleeps, and none unless it crashes or
  goes flat. A night is whole exactly when no post misses more than a tenth of it.
- The totals are exactly the nights' sums, and the whole nights' totals have those nights alone.

**What's printed**
- A `run` or a `season` that exits with 0 has printed the output for the input that it parsed, and nothing
  else. Its JSON is exactly the report above, and its text begins with that report's own figures.

## What's only tested
Everything else is only tested, including that the program never panics.
- **The world.** A slow, plain version agrees each second on what's heard, sent, paid and missed, on nights
  with drawn faults, layouts and batteries. Tests also cover reading the input, and the log's order.
- **Following birds.** Tests cover which posts wake, where they search, what they file, and when they begin,
  give up or withdraw a track. No drawn track outlasts `give_up_after`, or arrives once it's withdrawn.
- **Handovers.** An audit expects each offer and repeat to the second. Tests also cover ties, low batteries,
  and that a handover gets finished.
- **A lone bird.** Under the conditions below, it counts as exactly 1 and arrives with no mark. Half a minute
  later no post follows its track, and the next bird gets its own.
- **Duplicates and crossings.** A plain version finds the same tracks that fit one bird, and two tracks are
  marked or linked if a reading of one was in the search for the other.
- **Birds at the colony.** With no faults, a passer-by is never a sure arrival if the landed bird calls at
  least every 5 seconds. Birds that stay within 330 m of the centre, once one is calling inside, add to
  neither low end. Nor does one that's steadily heard flying out.
- **Short tracks.** `fewest_readings` changes no track's owners, and nothing that the posts do.
- **Seasons.** A plain version agrees on every figure, on each night's scenario, and on what `--night` prints.
- **The rest of the output.** That's the log's wording, the text after its first line, each track's owners,
  the cost of listening all night, and the numbers of birds, handovers and lost or repeated messages.

How near the figures are to the real birds is only measured. See "Limits".

## The input
Energy is in whole millijoules. The same input always gives the same answer, and `invent` prints a
scenario with every field.

| A scenario's field | What it says, with defaults |
|-|-|
| `duration` | How long the night is, up to 86,400 |
| `colony` | Its `position` and `radius` (150) |
| `posts` | Each one's `position`, hearing `range` (450), and whether it's a `sentry` (false). They're numbered from 0 |
| `birds` | Each one's `route` of timed positions, `calls_every` (5), and `silences` (none) |
| `crashes` | A `post`, and the period for which it's `down` (none) |
| `radio` | Percentages of `loss`, further `handover_loss` and `repeats` (0), and the `longest_delay` (2) |
| `assumptions` | `max_speed` (25), `reading_error` (15), how long a track may go unheard, `give_up_after` (90), how much later a new track may be its bird, `same_bird_within` (600), and the `fewest_readings` that a track needs, from 1 to 100 (1) |
| `power` | Each `battery` (10,000,000), and the cost of a second of `sleeping` (1) or `listening` (60) and of `sending` a message (20) |
| `seed` | For the readings' errors and the radio's faults (1) |

A season has a scenario's `colony`, `posts`, `assumptions`, `power` and `radio`, and two more fields.

| A season's field | What it says, with defaults |
|-|-|
| `panels` | Each one's `post`, and the millijoules that it `gives` on a sunny day, up to 10^12 (none). A post has one at most |
| `nights` | For each of 1 to 366 nights, its `duration`, `birds`, `crashes` and `seed` (its number, counting from 1). For the day before it, the percentage of `sun` (100), and the posts whose battery someone `swaps` (none) |

`invent --nights N` prints a season on the seed's usual coast, with no panels or swaps. Each night has its
own seed, birds and crashes, and lasts ten hours, or longer if its birds need.

## The rules
NOTES.md lists the rules that must always hold, and the finer ones that aren't here. In the rules for the
two marks below, each limit includes its edge, and every call that a post heard counts, on a track or not.

### When one bird counts as one
A bird that flies alone counts as exactly 1, with one track and no mark, however it turns and however many
handover messages are lost or repeated, if:
- the `assumptions` and the radio's `longest_delay` are the defaults, no post is down, and no other
  messages are lost;
- it flies at 17 m/s at most, and some listening post hears it at least every 10 seconds;
- it comes within 200 m of the colony's centre (with the default radius) only on its last approach. It
  has to be heard before that, and mustn't fly away again.

Otherwise, lost handovers may change what's heard, and so the count, up or down. That includes any night
on which birds fly close together. Two birds can count as one with no mark if they stay within about 50 m
of each other, or if their calls could all be one bird's, as when one falls silent and the other then
flies into its search.

### When a bird arrives
A lone bird that meets those conditions is also exactly 1 arrival, with no mark, if:
- it calls at a regular interval, and flies on to the colony's centre;
- a listening post hears one of its calls from within 130 m of the centre (with the default radius), at
  least 30 seconds before dawn.

Otherwise, an arrival can be missed when:
- no reading falls inside the colony, because the bird is silent there, no post in earshot is
  listening, or it's only heard near the edge and the error puts it outside;
- the reading doesn't get to the post that the track's helpers report to, because the message is
  lost, that post is down, or dawn comes first;
- the bird has no track by then, or the post that hears it has no recent notice of the track;
- the reading is too far from the track's latest ones for the stated speed;
- the track has gone unheard for longer than `give_up_after`, as far as the post that gets the reading
  knows;
- birds come in close together, and the reading goes to another's track.

### When an arrival is doubtful
A bird that has landed and goes on calling can end the track of one that has fallen silent, or that only
flies past. So an arrival is doubtful when posts heard two calls such that:
- both came 1 to 30 seconds before the track's last reading, and at least 10 seconds apart;
- each was read within twice the reading error of that last reading;
- the track's own bird can't have made either, as each is further from some reading of the track than the
  stated speed allows, plus twice the reading error.

Its line comes before the other marks, and its Colony column says `yes?`. In the JSON, the count's
`doubtful_arrivals` lists it, and its own `reached_colony` is still true.

### When a track is a possible resident
A bird that lives at the colony can sit beside it or fly out of it. So a track is a possible resident when:
- its first reading is within the colony's radius plus 200 m of the centre; and
- 1 to `same_bird_within` seconds before that reading, a post heard a call that was read within the radius
  plus twice the reading error of the centre.

The track keeps its other marks and its Colony column, and its Marks column ends with `resident?`. It has
a line after the crossings, and the JSON lists it in the count's `possible_residents`.

### When a short track is left out
A track with fewer readings than `fewest_readings` is left out of the list and the count, **unless it
reached the colony**. Possible duplicates and crossings are worked out from the tracks that remain. A
left-out track's readings go to no other track, but can still put an arrival in doubt, or make a track a
possible resident. The log, the messages and the energy are the same at any value.

If any is left out, a night's text has a line such as `Short tracks left out: 2` just before "Birds
simulated". The JSON and a season's own text don't say how many.

### Between a season's nights
Batteries begin full, and keep what's left at dawn. Daytime costs nothing. Each day a panel adds `gives`
times `sun` percent, rounded down, stopping at full, and then each swap fills its post's battery. Both
count as gained, by what they really add. A post is low when it has under a tenth of a full battery. A
flat post starts again at the next dusk with whatever it has. Nothing else carries over.

Each end of the whole nights' average is printed to one decimal, with halves rounded up.

## Limits
**Neither range is a guarantee.** These figures are for `invent`'s seeds 0 to 999, where no bird lives at
the colony.
- The flights' range held the number of birds heard on 998 nights. Of 8,610 tracks, 12 mixed two birds with
  no mark, and 32 were possible residents.
- The arrivals' range held the number of birds with a reading in the colony on 919 nights. It was too high
  on 45, and too low on 36. It added up to 7,567 to 7,834, for 7,778 such birds.

**Some birds are missed.**
- `max_speed` needs room above the birds' real speed. With the defaults, a bird at 25 m/s along a line of
  posts had its arrival missed on 100 of 100 nights.
- With the defaults, a bird that calls less often than every 30 seconds isn't followed in.
- Crowds are undercounted, with no warning. With `invent`'s 13 posts and seeds 0 to 3, the flights' range
  holds 4,000 birds, but is too low for 6,000.
- A whole night can miss birds too. A sentry can be down for an hour of ten, and that may be when they fly.

**The marks can be wrong either way.**
- A track that ends on the call of a bird that's still flying in may be a sure arrival (T197 of
  `invent --seed 10`), and a bird that really lands beside a calling one is doubtful.
- A passer-by can be a sure arrival too, if the landed bird seldom calls or was only just heard, or if the
  track is too short to rule out the earlier calls and begins too far out to be a possible resident.
- A resident's first track can go unmarked, if no call from the colony was heard before it. A bird that
  sits 200 m from the centre for an hour, and calls every 20 seconds just before one inside does, gives 1 to
  180 flights and as many arrivals.
- So can any track that begins further out. With that bird at 400 m, there are 180 sure flights, though all
  but one of their arrivals are doubtful.
- A real arrival that's first heard close in can be marked, as any call from the colony counts. If the only
  post is at the centre and hears 300 m, ten birds that land 5 minutes apart are 1 to 10 arrivals.
- Residents still swell the high ends. Twenty that sit within 200 m of the centre for ten hours make
  `invent --birds 100` into 98 to 5,452 flights, and 84 to 5,449 arrivals.

**A track can have a long gap.** A reading that the posts heard restarts `give_up_after`, even if it isn't
on the final track. So two of a track's readings can, rarely, be further apart than that.

**Large nights take time.** Memory was measured by hand.
- A year of `invent`'s nights takes a few seconds. So do 1,000 posts with 20 birds, 3,000 birds with 13
  posts, and a day of calls that begin 2,000 tracks. One night of 3,000 birds takes 122 MB, and 20 take 157 MB.
- Many posts and many birds together are slow. `invent --posts 100 --birds 3000` takes about a minute and
  1 GB to run.
- The time grows with the number of tracks that begin within `same_bird_within` of each other, though the
  rules stay the same. With `give_up_after` at 10, `invent --birds 3000` breaks into 104,039 tracks, and
  takes about 5 seconds and 210 MB.

## The code
In src/, post.stet has the rules that each post follows, and night.stet simulates the world around them.
At dawn, tracks.stet puts the tracks together, and count.stet works out the figures from the marks that
duplicates.stet, crossings.stet, doubts.stet and residents.stet find. ledger.stet runs a season.
register.stet, offer_rules.stet, record_rules.stet and proofs/ are only there for the proofs.

`stet prove --thorough` checks the proofs. `stet test --thorough --scripts` runs the tests, with the scripts
in test/, which try the built program on large inputs.
