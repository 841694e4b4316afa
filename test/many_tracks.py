#!/usr/bin/env python3
# Runs the built program, $PROGRAM, on nights that break into tens of thousands of tracks.
import json
import random
import resource

from program import invent, seabirds


# Returns what `run` printed, and the processor time that it took.
def timed_run(scenario, *options):
    before = resource.getrusage(resource.RUSAGE_CHILDREN)
    printed = seabirds("run", *options, given=scenario, time_limit=120)
    after = resource.getrusage(resource.RUSAGE_CHILDREN)
    return printed, after.ru_utime + after.ru_stime - before.ru_utime - before.ru_stime


def crowd(birds, **assumptions):
    scenario = invent("--birds", str(birds))
    scenario["assumptions"].update(assumptions)
    return scenario


# Time is measured in ordinary crowded nights, of about a second, so that it suits any machine.
ordinary = timed_run(crowd(3000))[1]


# A night may take as long as two ordinary ones, and one more for every 8,000 tracks.
def check(scenario):
    printed, json_seconds = timed_run(scenario, "--format", "json")
    count = json.loads(printed)["count"]
    assert count["fewest"] <= len(scenario["birds"]) and count["most"] > 10_000

    printed, text_seconds = timed_run(scenario)
    assert printed.startswith(f"Flights counted: {count['fewest']} to {count['most']} ")

    taken = max(json_seconds, text_seconds) / ordinary
    assert taken < 2 + count["most"] / 8000, f"{count['most']} tracks took {taken:.0f} ordinary nights"


# Flights break up if posts give up between calls, or if the birds are faster than the stated speed.
for seed in range(4):
    draw = random.Random(seed)
    cause = {"max_speed": draw.randint(3, 6)} if seed % 2 else {"give_up_after": draw.randint(0, 11)}
    scenario = crowd(draw.randint(700, 1000), same_bird_within=draw.randint(600, 1200), **cause)
    check({**scenario, "seed": seed})

# Five birds sit by a sentry all day, and each call begins a track.
check({
    "duration": 86_400,
    "assumptions": {"give_up_after": 0},
    "colony": {"position": {"x": 5000, "y": 0}},
    "posts": [{"position": {"x": 0, "y": 0}, "sentry": True}],
    "birds": [
        {"calls_every": 10, "route": [{"time": t, "position": {"x": 100 * at, "y": 0}} for t in (at, 86_400)]}
        for at in range(5)
    ],
})

check(crowd(3000, give_up_after=10))
