#!/usr/bin/env python3
# Runs the built program, $PROGRAM, on large nights and on the ends of every range.
import json
import os
import subprocess


def seabirds(*arguments, scenario=None):
    text = None if scenario is None else json.dumps(scenario)
    command = [os.environ["PROGRAM"], *arguments]
    return json.loads(subprocess.run(command, input=text, text=True, stdout=subprocess.PIPE, check=True).stdout)


def run_and_check(scenario):
    report = seabirds("run", "--format", "json", scenario=scenario)
    ids = [reading["id"] for track in report["tracks"] for reading in track["readings"]]
    assert ids and len(ids) == len(set(ids))
    for track in report["tracks"]:
        for a, b in zip(track["readings"], track["readings"][1:]):
            squared = sum((a["position"][axis] - b["position"][axis]) ** 2 for axis in "xy")
            reach = scenario["assumptions"]["max_speed"] * (b["time"] - a["time"])
            assert reach > 0 and squared <= reach**2
    return report


for options in ["--posts 1000 --birds 20 --crashes 500", "--birds 3000 --crashes 100"]:
    report = run_and_check(seabirds("invent", *options.split()))
    assert report["count"]["fewest"] <= report["truth"]["birds_heard"] <= report["count"]["most"]

# A bird at top speed heads off the corner of the map, and is searched for until the day is out.
edge, day = 10_000_000, 86_400
corners = [{"x": edge, "y": edge}, {"x": -edge, "y": -edge}]
extreme = {
    "duration": day,
    "assumptions": {"max_speed": 1000, "reading_error": 1000, "give_up_after": day, "same_bird_within": day},
    "power": {"battery": 10**12, "sleeping": 10**6, "listening": 10**6, "sending": 10**6},
    "radio": {"repeats": 100, "longest_delay": day},
    "colony": {"position": corners[1], "radius": edge},
    "posts": [{"position": corner, "range": edge, "sentry": True} for corner in corners],
    "birds": [{"calls_every": 1, "route": [
        {"time": 0, "position": {"x": edge - 30_000, "y": edge}},
        {"time": 30, "position": corners[0]},
    ]}],
}
run_and_check(extreme)
extreme["assumptions"]["reading_error"] = 0
run_and_check(extreme)
