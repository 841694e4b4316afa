#!/usr/bin/env python3
# Runs the built program, $PROGRAM, on large nights and on the ends of every range.
import random

from program import invent, report_of


def run_and_check(scenario):
    report = report_of("run", scenario)
    ids = [reading["id"] for track in report["tracks"] for reading in track["readings"]]
    assert ids and len(ids) == len(set(ids))
    for track in report["tracks"]:
        for a, b in zip(track["readings"], track["readings"][1:]):
            squared = sum((a["position"][axis] - b["position"][axis]) ** 2 for axis in "xy")
            reach = scenario["assumptions"]["max_speed"] * (b["time"] - a["time"])
            assert reach > 0 and squared <= reach**2
    return report


for options in ["--posts 1000 --birds 20 --crashes 500", "--birds 3000 --crashes 100"]:
    report = run_and_check(invent(*options.split()))
    assert report["count"]["fewest"] <= report["truth"]["birds_heard"] <= report["count"]["most"]

# A bird at top speed heads off the corner of the map, and is searched for until the day is out.
edge, day = 10_000_000, 86_400
corners = [{"x": edge, "y": edge}, {"x": -edge, "y": -edge}]
extreme = {
    "duration": day,
    "assumptions": {"max_speed": 1000, "reading_error": 1000, "give_up_after": day, "same_bird_within": day},
    "power": {"battery": 10**12, "sleeping": 10**6, "listening": 10**6, "sending": 10**6},
    "radio": {"repeats": 100, "longest_delay": day},
    "colony": {"position": corners[1], "radius": edge},
    "posts": [{"position": corner, "range": edge, "sentry": True} for corner in corners],
    "birds": [{"calls_every": 1, "route": [
        {"time": 0, "position": {"x": edge - 30_000, "y": edge}},
        {"time": 30, "position": corners[0]},
    ]}],
}
run_and_check(extreme)
extreme["assumptions"]["reading_error"] = 0
run_and_check(extreme)


def point(x, y):
    return {"x": x, "y": y}


def flight(calls_every, *route):
    return {"calls_every": calls_every, "route": [{"time": t, "position": point(x, y)} for t, x, y in route]}


# The colony is out of earshot, so any track may be a piece of a longer flight.
def count_pieces(birds):
    scenario = {
        "duration": day,
        "assumptions": {"max_speed": 25},
        "colony": {"position": point(5000, 0)},
        "posts": [{"position": point(0, 0), "range": 1000, "sentry": True}],
        "birds": birds,
    }
    count = run_and_check(scenario)["count"]
    return count["fewest"], count["most"]


# A bird sits by a sentry all day, and calls so seldom that each call begins a track.
assert count_pieces([flight(40, (0, 100, 0), (day, 100, 0))]) == (1, day // 40)

# Drawn days with over 1,000 pieces, which make large groups. Birds sit and call in turn, or pass
# by, and a late visitor may be all that shows two groups to be two birds.
for seed in range(12):
    draw = random.Random(seed)
    spots = [(450, 0), (-450, 0), (0, 450)][: draw.randint(1, 3)]
    gap = draw.randint(40, 60)
    birds = [flight(gap * len(spots), (gap * at, *spot), (day, *spot)) for at, spot in enumerate(spots)]
    visit = gap * draw.randrange(day // gap - 50, day // gap)
    birds += [flight(5, (visit, *spot)) for spot in spots]
    for start in draw.sample(range(day - 100), draw.choice([0, 0, 300])):
        birds.append(flight(5, (start, -700, -600), (start + 100, 700, -600)))
    fewest, most = count_pieces(birds)
    assert len(spots) <= fewest <= len(birds) and most > 1000

# A bird takes all day to arrive, and a flock sits beside it for its last half minute, among 100
# posts. Each of those calls may be the bird's own, so they all have to be held against its track.
count = run_and_check({
    "duration": day,
    "assumptions": {"max_speed": 25, "reading_error": 5},
    "colony": {"position": point(1000, 0)},
    "posts": [{"position": point(400, 0), "range": 600, "sentry": True}]
    + [{"position": point(844, 0), "range": 0, "sentry": True}] * 99,
    "birds": [flight(1, (0, 0, 0), (day - 100, 843, 0), (day - 21, 843, 0), (day - 10, 931, 0))]
    + [flight(1, (day - 50, 844, 0), (day - 21, 844, 0))] * 1000,
})["count"]
assert (count["reached_colony"], count["reached_colony_most"]) == (1, 1)
