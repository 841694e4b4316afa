# seabirds

Simulates battery-powered listening posts that hand seabirds' tracks along a coast. One post owns
each track, wakes the posts ahead of the bird, and passes the track on, over a radio that loses
messages and among posts that crash. At dawn it prints the tracks, the energy used, and a count that
marks ambiguous crossings, possible duplicates and possible residents.

    stet build                                       # writes tmp/main
    tmp/main run examples/crossing.json              # two birds cross, and an owner crashes
    tmp/main run examples/crossing.json --format log # what each post did
    tmp/main invent --seed 2 --birds 20 | tmp/main run --format json
    tmp/main invent --nights 7 | tmp/main season     # a week on the same batteries

The first report begins like this, and examples/crossing.txt has the rest:

    Flights counted: 3 to 4 (3 heard reaching the colony)
      possible duplicate: T165 may be the bird of T134
      ambiguous crossing: T0 and T1, 0:00:40 to 0:00:45, near (491, 9)
    Birds simulated: 3 (3 heard)

The high end of the count is the number of tracks. The low end leaves out the possible residents, and
takes tracks that may be one bird as one. Arrivals are a range too, of the tracks that reach the colony,
and its low end also leaves out the doubtful ones. A range whose ends are equal is printed as one
number. The JSON has every reading of each track.
The exit code is 1 for a bad scenario or season, 2 for a bad option or an unreadable file, and 3 if
output was lost.

## Leaving out short tracks
At dawn, a track with fewer readings than the `assumptions`' `fewest_readings` is left out of the list
and the count, **unless it reached the colony**, so that the arrivals are still those in the log.
Possible duplicates and crossings are worked out from the tracks that remain, which keep their names.
A left-out track's readings go to no other track, but can still put an arrival in doubt, or make
a track a possible resident. The log, the messages and the energy are the same at any value.

If any is left out, a night's text has a line such as `Short tracks left out: 2` just before
"Birds simulated". The JSON and a season's own text don't say how many.

## When one bird counts as one
No handover or retry ever begins a track. A bird that flies alone counts as exactly 1, with one track
and no mark, however it turns and however many handover messages are lost or repeated, if:
- the `assumptions` and the radio's `longest_delay` are the defaults, no post is down, and no other
  messages are lost;
- it flies at 17 m/s at most, and some listening post hears it at least every 10 seconds;
- it comes within 200 m of the colony's centre (with the default radius) only on its last approach. It
  has to be heard before that, and mustn't fly away again.

Outside those conditions, lost handovers may still change what's heard, and so the count, up or down.
That includes any night on which birds fly close together. Two birds can count as one with no mark
if they stay within about 50 m of each other, or if their calls could all be one bird's, as when one
falls silent and the other then flies into its search.

## When a bird counts as reaching the colony
A track is shown as reaching the colony exactly when the log says that a post followed it in, on any
night and with any faults. Its last reading is then inside the colony, and no earlier one is.

A lone bird is reported as reaching it, as exactly 1 arrival with no mark, however many handover
messages are lost or repeated, if:
- it meets the conditions above for counting as exactly 1;
- it calls at a regular interval, and flies on to the colony's centre;
- a listening post hears one of its calls from within 130 m of the centre (with the default radius),
  at least 30 seconds before dawn.

Outside those conditions, an arrival can be missed when:
- no reading falls inside the colony, because the bird is silent there, no post in earshot is
  listening, or it's only heard near the edge and the error puts it outside;
- the reading doesn't get to the post that the track's helpers report to, because the message is
  lost, that post is down, or dawn comes first;
- the bird has no track by then, or the post that hears it has no recent notice of the track;
- the reading is too far from the track's latest ones for the stated speed;
- the track has gone unheard for longer than `give_up_after`, as far as the post that gets the reading
  knows;
- birds come in close together, and the reading goes to another's track.

## When an arrival is doubtful
A bird that has landed and goes on calling can end the track of one that has fallen silent, or that
only flies past the colony. So an arrival is marked as doubtful when posts heard two calls such that:
- both came 1 to 30 seconds before the track's last reading, and at least 10 seconds apart;
- each was read within twice the reading error of that last reading;
- the track's own bird can't have made either: each is further from some reading of the track than the
  stated speed allows, plus twice the reading error.

Each limit includes its edge, so a call at the very limit of the bird's reach may be its own. Every
reading that a post heard counts, whether or not it's on a track or was passed on. The track's Colony
column says `yes?`, and the report begins like this:

    Flights counted: 1 (0 to 1 heard reaching the colony)
      doubtful arrival: T0 at 0:01:55, near (1590, 104), where another bird was calling

In the JSON, the count's `reached_colony` is the low end, `reached_colony_most` is the high end, and
`doubtful_arrivals` lists the tracks. A doubtful track's own `reached_colony` is true.

## When a track is a possible resident
A bird that lives at the colony can sit beside it or fly out of it, and readings don't say which bird
called. So a track in the report is marked as a possible resident when:
- its first reading is within the colony's radius plus 200 m of the centre; and
- 1 to `same_bird_within` seconds before that reading, a post heard a call that was read within the
  radius plus twice the reading error of the centre.

Each limit includes its edge. Every reading that a post heard counts, whether or not it's on a track.
The track stays in the list and in both high ends, but adds to neither low end, in a season too. It keeps
its other marks and its Colony column, and its Marks column ends with `resident?`. It has a line after
the crossings:

    Flights counted: 0 to 1 (0 heard reaching the colony)
      possible resident: T3

In a night's JSON, the count's `possible_residents` lists the tracks.

## The limits of the figures
- A track that ends on the call of a bird that's still flying in may be a sure arrival (T197 of
  `invent --seed 10`), and a bird that really lands beside a calling one is doubtful.
- A passer-by can be a sure arrival too, if the landed bird seldom calls or was only just heard, or if the
  track is too short to rule out the earlier calls and begins too far out to be a possible resident.
- A resident's first track can go unmarked, if no call from the colony was heard before it. A bird that
  sits 200 m from the centre for an hour, and calls every 20 seconds just before one inside does, gives 1 to
  180 flights and as many arrivals.
- So can any track that begins further out. With that bird at 400 m, there are 180 sure flights, though all
  but one of their arrivals are doubtful.
- A real arrival that's first heard close in can be marked, as any call from the colony counts. If the only
  post is at the centre and hears 300 m, ten birds that land 5 minutes apart are 1 to 10 arrivals.
- Residents still swell the high ends. Twenty that sit within 200 m of the centre for ten hours make
  `invent --birds 100` into 98 to 5,452 flights, and 84 to 5,449 arrivals.
- Neither end of the arrivals' range is a guarantee. On `invent`'s seeds 0 to 999, it holds the number
  of birds with a reading in the colony on 919 nights. It's too high on 45, and too low on 36.
- A reading that the posts heard restarts `give_up_after`, even if it isn't on the final track. So two of a
  track's readings can, rarely, be further apart than that.
- Crowds are undercounted, with no warning. With `invent`'s 13 posts and seeds 0 to 3, the flights' range
  holds 4,000 birds, but is too low for 6,000.
- `max_speed` needs room above the birds' real speed. With the defaults, a bird at 25 m/s along a line of
  posts had its arrival missed on 100 of 100 nights.
- With the defaults, a bird that calls less often than every 30 seconds isn't followed in.
- Many posts and many birds together are slow. `invent --posts 100 --birds 3000` takes about a minute and
  1 GB to run.

## A scenario
It's JSON, in whole metres, seconds since dusk and millijoules. `invent` prints one with every field.
The same scenario always gives the same night.

| Field | What it says, with defaults |
|-|-|
| `duration` | How long the night is, up to 86,400 |
| `colony` | Its `position` and `radius` (150) |
| `posts` | Each one's `position`, hearing `range` (450), and whether it's a `sentry` (false), which never sleeps. They're numbered from 0 |
| `birds` | Each one's `route` of timed positions, `calls_every` (5), and `silences` (none) |
| `crashes` | A `post`, and the period for which it's `down` (none) |
| `radio` | Percentages of `loss`, further `handover_loss` and `repeats` (0), and the `longest_delay` (2) |
| `assumptions` | `max_speed` (25), `reading_error` (15), how long a track may go unheard, `give_up_after` (90), how much later a new track may be its bird, `same_bird_within` (600), and the `fewest_readings` that a track needs, from 1 to 100 (1) |
| `power` | Each `battery` (10,000,000), and the cost of a second of `sleeping` (1) or `listening` (60) and of `sending` a message (20) |
| `seed` | For the readings' errors and the radio's faults (1) |

## A season
`season` runs 1 to 366 nights on the same batteries. Its input has a scenario's `colony`, `posts`,
`assumptions`, `power` and `radio`, and:

| Field | What it says, with defaults |
|-|-|
| `panels` | Each one's `post`, and the millijoules that it `gives` on a sunny day, up to 10^12 (none). A post has one at most |
| `nights` | Each one's `duration`, `birds`, `crashes` and `seed` (its number, counting from 1). For the day before it, the percentage of `sun` (100), and the posts whose battery someone `swaps` (none) |

Batteries begin full, and keep what's left at dawn. Daytime costs nothing. Each day a panel adds `gives`
times `sun` percent, rounded down, stopping at full, and then each swap fills its post's battery. Both
count as gained, by what they really add. A post is low when it has under a tenth of a full battery. A
flat post starts again at the next dusk with whatever it has. Nothing else carries over.

A post misses each second that it spends neither listening nor sleeping, because it's crashed or flat.
A night is whole unless some post misses more than a tenth of it. The week above begins like this:

    Season's flights: 36 to 44 (35 to 39 heard reaching the colony)
    Whole nights: 4 of 7 (7.0 to 7.8 arrivals a night)

The first line adds up every night's figures, and the second averages the whole nights' arrivals, each
end to one decimal, halves up. A table of nights names the posts that missed over a tenth, and a table
of posts has what each used, gained and has left, and the first night that it went flat.
- `--format json` has the totals, the whole nights' totals, and each night's figures for every post.
- `--night N` prints only that night, as `run` would, on the batteries that the season left it.
  `--format log` needs it. A night that doesn't exist is a bad option.
- `invent --nights N` prints a season on the seed's usual coast, with no panels or swaps. Each night has
  its own seed, birds and crashes, and lasts ten hours, or longer if its birds need.

Whole doesn't mean that no bird was missed. A sentry can be down for an hour of a whole ten-hour night,
and that may be when the birds fly.

## The code
src/post.stet has the rules that each post follows, with src/handover.stet and src/search.stet.
src/night.stet simulates the world around them. src/tracks.stet, src/count.stet, src/groups.stet,
src/shortlist.stet, src/doubts.stet and src/residents.stet work out the results at dawn. src/ledger.stet runs
a season's nights in turn, with src/daytime.stet between them. src/register.stet, src/offer_rules.stet,
src/record_rules.stet and src/proofs/ are only there for the proofs.

## What's proved
These hold for any scenario, and any night of a season, whatever is lost, late, repeated or crashes.
They're about runs that finish: that the program as a whole never panics is only tested.

The proofs say that the report is true to what the posts recorded, and not that the posts find the
birds. So these are only tested:
- reading the input, and the simulated world: which calls a listening post hears, where it places them,
  and that each post gets its messages, and its turn every second;
- which posts are woken ahead of a bird, and where they search;
- when a post begins a track, gives it up, or withdraws it as a repeat of another;
- which readings a post files (writes down for the morning), and under which track.

**Tracks**
- In the report, each reading belongs to at most one track, no track exceeds the scenario's speed
  from one reading to the next, and only a track's last reading can be inside the colony.
- No track is begun twice, and no reading is filed under two. The report has just the tracks that
  the posts have on record at dawn, less the short ones. Each has a reading or more, all of them heard
  by a post and filed under that track.
- A track is left out as short exactly when it has fewer readings than `fewest_readings` and doesn't
  reach the colony. With the setting at 1, none is left out. The rest keep their names and readings.
  It's only tested that they keep their owners, and that the setting changes nothing that the posts do.
- A post only files a reading under a track if it begins the track, or comes at most `give_up_after` after
  another that the post has for it. That one may have come in a message, and needn't be in the report.
- A track's arrival is the earliest reading that was filed under it from inside the colony.
- A filed reading is dropped from its track for just two reasons. Either it clashes with the arrival,
  by coming no earlier or being too far off for the stated speed. Or it can't follow, at that speed, a
  reading that was kept or that clashed in that way.
- A track reaches the colony exactly when a post filed a reading there, and exactly when the log
  says that a post followed it in.

**Handovers**

An owner offers a track to another post, and grants it once that post accepts. It's then no longer the
owner, though it goes on following the bird until the grant is confirmed.
- No two posts own a track at once. That a handover gets finished is only tested.
- Each new offer goes to the available post nearest to where the bird should be in 10 seconds, by its
  latest four readings. A repeated offer goes to the same post. How a tie is settled is only tested.
- Once a track has four readings and its owner's wait is over, the owner makes that offer at once, unless
  it's the nearest itself or no post is available. How long it waits, at first and between tries, is
  only tested.
- A post is unavailable to an owner for 30 seconds after it declines that owner's offer, or leaves it
  unanswered three times, and to itself while its battery is low. Any other post counts as available,
  **even one that has crashed or gone flat**. When a battery is low, and that its post then declines,
  are only tested.
- The radio is given each message that a post sends before dawn, unless the post is down or goes flat.
- No message, however often it's repeated, and no retry or timeout begins a track. Lost handovers can
  still change what's heard, and so the count. That a lone bird counts as 1 despite them is only tested.
- An owner that has granted a track never chooses another post for it, and a post acts on each grant
  at most once, even after a crash.
- A post that has filed a track's arrival, or been told of it, never follows that track again, even
  after a crash. That the news gets to every post is only tested.
- The search's radius grows with every second that a bird goes unheard.

**The count**
- Its high end is the number of the report's tracks. Its low end leaves out the possible residents, and
  takes tracks that are marked as possibly the same bird as one. Each mark takes off one at most, and on a
  night with no possible resident, each possible duplicate takes off exactly one.
- An arrival is listed as doubtful, and a track as a possible resident, exactly when its rule above says
  so, in the tracks' order.
- The arrivals' high end is the number of the report's tracks that reach the colony, which are those
  that the log says were followed in. That the log never follows in a track that was withdrawn, and so
  isn't in the report, is only tested.
- The arrivals' low end leaves out the doubtful ones and the possible residents, and takes those that may
  be the same bird as one. It's never above their high end or the count's low end. It's 0 only if that
  leaves no arrival. With no marks, the two ends are equal.
- Which tracks are marked as duplicates or crossings is only tested, and so is how near the figures are
  to the real birds.

**Energy**
- Each second, a post that's up pays to listen if it's a sentry or has a track to follow or help with,
  and otherwise to sleep. It hears nothing unless it has paid to listen. One that's down pays nothing.
- Each post has paid for just the messages that it gave the radio, including those that were lost.
- A battery never supplies more than it had at dusk, and only goes flat when it can't supply a load. The
  report has each battery's figures, and their total.

**A season**
- No post spends energy that it doesn't have, or holds more than a full battery. At every dawn, what it
  has left is exactly a full battery, plus all that it gained, less all that it used.
- Each dusk, a swapped battery is full, and any other has what it had left plus its panel's share of the
  sun, rounded down, up to full.
- A night that begins with every battery full is exactly what `run` gives for its scenario. That the
  scenario has the season's fields and the right seed is only tested.
- Each night's count is that of its own report, and what a post used is what its battery supplied.
- A post misses just the seconds in which it neither listens nor sleeps, and none unless it crashes or
  goes flat. A night is whole exactly when no post misses more than a tenth of it.
- The totals are exactly the nights' sums, and the whole nights' totals have those nights alone. The
  average that's printed from them is only tested.

**What's printed**
- A `run` that exits with 0 has printed the output for the scenario that it parsed, and nothing else.
  The JSON is exactly the report above, and the text begins with the count's own figures. The rest of
  the text, the log's wording, each track's owners, the cost of listening all night, and the numbers of
  birds, handovers and lost or repeated messages are only tested.
- The same goes for `season`, whose JSON is exactly the figures above, and whose text begins with the
  totals. The rest of its text is only tested, and so is that `--night` prints the very night that the
  season counted.

## What's only tested
- On nights with generated faults, layouts, flights, costs and charges, a plain version of the world
  (src/plain_night.tests) agrees with the simulation each second on what's heard, how much is sent,
  what's paid and what's missed. An audit (src/offers.tests) expects each offer and each repeat, to the
  second.
- On those nights, two of the report's tracks are marked or linked if a reading of one was in the search
  for the other. No post carries a track on after a longer silence than `give_up_after`, even if it has
  been down. Running out of energy is a post's last line in the log.
- On 3,000 drawn nights on which a lone bird falls silent, no track spans a time of over `give_up_after` in
  which no post heard it, or is followed in after one.
- On drawn nights, any `fewest_readings` gives the same log, messages, energy and doubtful arrivals as 1,
  and the same tracks and owners but for those left out.
- A lone bird counts as exactly 1, and reaches the colony, under the conditions above, at a headland
  and on nights with generated posts, turns, calls and handover faults. Of up to 8 birds that round the
  headland one after another, the arrivals figure has just those that arrive. Half a minute after a
  lone bird arrives, no post follows its track, and the next bird gets one of its own. That a lone
  bird is never a doubtful arrival or a possible resident is tested on the same nights.
- On 1,000 drawn nights with no faults, and a landed bird that calls at least every 5 seconds, the track
  that follows a passer-by up the coast is never a sure arrival.
- On drawn nights, birds that stay within 330 m of the centre, after one has begun calling inside the
  colony, add nothing to either low end. Nor does a bird that's steadily heard as it flies out.
- The marks, and whether the count's figures hold the truth. Neither is guaranteed, since readings
  don't say which bird called. On `invent`'s seeds 0 to 999, the range held the number of birds heard
  on 998 nights, and 12 of 8,610 tracks mixed two birds with no mark. No bird lives at those
  colonies, but 32 tracks were possible residents. The arrivals added up to 7,567 to 7,834, where 7,778
  birds had a reading inside the colony.
- Drawn seasons, with any costs, sun, panels, swaps and crashes, agree with a plain version
  (src/plain_season.tests) on every figure, and on each night by itself.
- A year of `invent`'s nights takes a few seconds. Memory was measured by hand: 20 nights of 3,000 birds
  take 157 MB, with their input, where one takes 122 MB.
- Large nights: 1,000 posts with 20 birds, 3,000 birds with 13 posts, or a day of calls that begin 2,000
  tracks, take a few seconds.
- With `give_up_after` at 10, `invent --birds 3000` breaks into 104,039 tracks, and takes about 5 seconds and,
  measured by hand, 210 MB. Duplicates and crossings follow the same rules however many tracks there are,
  and on small nights a plain version (src/count.tests) groups the tracks that fit one bird the same way.
  The time still grows with the number of tracks that begin within `same_bird_within` of each other.
