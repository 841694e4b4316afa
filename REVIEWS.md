# Reviews

## 2027-01-09, at d562ad5
I found three bugs. None is in the latest ticket's `fewest_readings`.

**What I tried**, all through the built program:
- Over 90,000 lone birds, with my own routes, posts, low batteries and handover faults. All counted as 1,
  and arrived where README.md says that they must.
- 30,000 small nights with extreme settings, crashes and flat batteries. I held each report against its
  log, and against the same night with `fewest_readings` raised. The ticket's "Must hold" 2 and 3 held.
- 60,000 pairs of birds side by side, and 30,000 birds that fall silent for about `give_up_after`.
- 300 seasons against a model of the batteries, and each night against `--night`.
- Nights of up to 20,000 birds or 1,000 posts, and 3,000 birds with one setting changed at a time.
- Values at and past their limits, input that's cut short, doubled or of the wrong kind, a link, a full
  disk, and the program's own output. The given cases all match.

### Bugs
**1. A busy night with a short `give_up_after` takes minutes and many gigabytes.**

    tmp/main invent --birds 3000 | sed 's/"give_up_after": 90/"give_up_after": 10/' | tmp/main run

It should take seconds. Ten seconds is a fair value to try for birds that call every 4 to 7, the same
night takes about 1 second at 90, and `--format log` simulates this one in 1 second and 76 MB.
It took about 100 seconds and 15.7 GB, more than many laptops have, to print 16 MB about 104,039 tracks.
`--format json` took 23 seconds and 12.3 GB. With `--birds 1000`, either takes about 18 seconds and 3.7 GB.

**2. A track that was given up can still get a reading, and reach the colony.**

    {"seed": 1406, "duration": 260, "radio": {"loss": 10, "handover_loss": 20},
     "colony": {"position": {"x": 2400, "y": 0}},
     "posts": [{"position": {"x": 0, "y": 0}, "sentry": true}, {"position": {"x": 400, "y": 0}},
       {"position": {"x": 800, "y": 0}}, {"position": {"x": 1200, "y": 0}}, {"position": {"x": 1600, "y": 0}},
       {"position": {"x": 2000, "y": 0}}, {"position": {"x": 2400, "y": 0}}],
     "birds": [{"route": [{"time": 0, "position": {"x": 0, "y": 0}}, {"time": 200, "position": {"x": 2400, "y": 0}}],
       "silences": [{"from": 90, "until": 193}]}]}

T0 should end with its reading at 85 seconds, and not arrive. The bird then goes unheard for 110 seconds,
and `give_up_after` is 90. NOTES.md says "Once that's up, the track gets no more readings", and README.md
says "No post carries a track on after a longer silence than `give_up_after`". Instead T0 has a reading
at 195 seconds, `run` prints `Flights counted: 1 (1 heard reaching the colony)`, and the log ends:

    0:02:56 post 6 gives up on T0
    0:03:17 post 6 follows T0 into the colony

So the arrivals figure takes in a track that the rules had ended. It's rare: 6 of the 30,000 nights that
were aimed at it had a silence of over 90 seconds in a track.

**3. The log has a post acting after it has run out of energy.** This one is small.

    {"duration": 100, "power": {"battery": 1320}, "colony": {"position": {"x": 800, "y": 0}},
     "posts": [{"position": {"x": 0, "y": 0}, "sentry": true}, {"position": {"x": 400, "y": 0}, "sentry": true},
       {"position": {"x": 800, "y": 0}, "sentry": true}],
     "birds": [{"route": [{"time": 0, "position": {"x": 0, "y": 0}}, {"time": 60, "position": {"x": 800, "y": 0}}]}]}

Running out should be a post's last line, since NOTES.md says that a flat post "stays down until the next
dusk". `run --format log` prints these two in this order, and the report lists post 1 as an owner:

    0:00:19 post 1 runs out of energy
    0:00:19 post 1 takes T0 over from post 0

"Withdraws" and "follows … into the colony" can come after it too, always in the same second.

### For the owner to decide
README.md or NOTES.md names each of these gaps. I tried them, and each could mislead a survey.
1. **A short track that reaches the colony is never left out**, though the ticket makes no exception
   (NOTES.md's open question). With `fewest_readings` at 100, `invent`'s default night still counts 8
   flights, of 50 to 87 readings. At 4, `invent --seed 896` keeps T314, which has 2 readings, and so
   reports 9 flights and 9 arrivals for 8 birds. That's the kind of track that you strike out by hand.
2. **A wrong figure can look certain.** With the defaults too, seed 896's 9 arrivals for 8 birds are
   printed as one number, with no arrival in doubt.
3. **Flocks and crowds are undercounted with no warning.** Ten birds that fly 2 m apart, with no faults,
   gave `Flights counted: 2` and one crossing. Two birds 82 m apart, calling every 10 seconds, gave 1 with
   no mark. `invent --birds 6000` gives 2,740 to 5,725.
4. **A bird that flies at the stated speed is nearly always lost.** At 25 m/s, straight along a line of
   posts with the defaults and no faults, its arrival was missed on 802 of 814 nights. At 24 m/s it was
   missed on 48 of 810, and at 22 on none. Nothing warns that `max_speed` needs that room.
5. **A night on which nothing could be heard can be whole, and lower the average.** Take
   `invent --nights 1`, and have its three sentries down for the first hour. The season prints
   `Whole nights: 1 of 1 (0.0 arrivals a night)`, where with no crashes it prints 7.0. A night of no seconds
   does the same.
6. **Leaving out a short track removes the doubt that it raised.** On `invent --seed 9`, T26 is marked as
   crossing T38. With `fewest_readings` at 4, T26 has no mark, though it has the same readings. The
   ticket asks for this, but SPEC.md asks that crossing flights stay uncertain.

## 2027-01-09, second review, at 259c12b
I found two more bugs, both about birds that are at the colony already. The code is the same as above,
so that review's bugs and gaps still stand.

**What I tried**, all through the built program:
- Birds that leave the colony or circle in it, and up to 200 that call from the ground in and around it.
- About 30,000 lone birds that hover or call irregularly, among stacked posts and ranges of 0 to 20 km,
  some near the map's edge. All counted as 1, and arrived where README.md says that they must.
- 20,000 lone birds with crashes, up to 100% loss and delays of up to 30 seconds. No low end was above 1.
- 30,000 pairs that cross at any angle, with no faults. On 25 nights a track mixed the two with no mark.
  Each of those pairs set off within 175 m of each other, which is gap 3 above.
- The ticket's "Must hold" 1: 1,000 nights and seasons print the same bytes as a build of 101433c.
- Many posts and many birds together, dense grids, long seasons, no posts, and `invent`'s options at
  their limits. Nothing panicked.

### Bugs
**1. Two birds that never move are counted as 180 sure arrivals.** One sits 50 m outside the colony, and
the other inside it, for an hour:

    {"duration": 3600, "colony": {"position": {"x": 0, "y": 0}},
     "posts": [{"position": {"x": 0, "y": 0}, "sentry": true}],
     "birds": [
       {"calls_every": 20, "route": [{"time": 0, "position": {"x": 200, "y": 0}},
         {"time": 3600, "position": {"x": 200, "y": 0}}]},
       {"route": [{"time": 2, "position": {"x": 100, "y": 0}}, {"time": 3600, "position": {"x": 100, "y": 0}}]}]}

Nothing arrived, and alone the birds count as 1 flight and 0. So the flights' low end should be 1 at
most, and the arrivals' 0, or at least the report should show its doubt: NOTES.md's rule 6 says that the
count marks "tracks that may be one bird". On each of seeds 1 to 100, `run` prints this, with no mark:

    Flights counted: 180 (180 heard reaching the colony)
    Birds simulated: 2 (2 heard)

Each call of the outer bird gives another flight and another arrival. `fewest_readings` at 4 changes
nothing, and `season` prints `Whole nights: 1 of 1 (180.0 arrivals a night)`.

README.md does say that a passer-by can go unmarked, but not that one bird can add arrivals all night.
The ticket at aac407b calls birds on the ground "an ordinary night", and it takes few to swamp the
published figure. I made `invent --birds 100` ten hours long, and added 20 that sit at random within 200 m
of the centre and call every 10 to 30 seconds. It gave 3,418 to 5,142 arrivals, where 100 birds flew in.

**2. A bird that leaves the colony is counted as a flight.**

    {"duration": 100, "colony": {"position": {"x": 0, "y": 0}},
     "posts": [{"position": {"x": 0, "y": 0}, "sentry": true}],
     "birds": [{"route": [{"time": 0, "position": {"x": 0, "y": 0}}, {"time": 30, "position": {"x": 400, "y": 0}}]}]}

The count should be 0. The sentry first hears this bird at the colony's centre, and NOTES.md says "A bird
that's first heard inside the colony … isn't counted", which the ticket at 926bbc5 confirms. Their
exception is for a bird that arrives first, and this one never did. On each of seeds 1 to 100, `run`
prints `Flights counted: 1 (0 heard reaching the colony)`, with no mark. So birds that go to sea before
dawn add to the "flights to a seabird colony".

It can add an arrival too. With a second bird sitting at (140, 0) from second 2 to 30, 10 of those 100
seeds print `(1 heard reaching the colony)`, though both birds began inside it.

### For the owner to decide
1. **A busy colony makes nearly every arrival doubtful.** I added 200 birds that sit inside the colony and
   call every 4 to 7 seconds to `invent --birds 100`. The arrivals were `2 to 104`. That follows the rule,
   and README.md names it, but the low end is then of no use.
2. **A bird that calls less often than every 30 seconds isn't followed in**, though `give_up_after` is 90.
   A tentative track gets a third of that (NOTES.md). With every post a sentry and no faults, a lone bird
   that flies in and goes on calling arrived on 195 of 200 nights at `calls_every` 30, and on none at 31.
   With `fewest_readings` at 2, it was then no flight at all.
3. **Many posts and many birds together are slow.** README.md only promises seconds for one or the other.
   `invent --posts 100 --birds 3000` took 68 seconds and 1 GB to `run`, and its log took 12 seconds.
