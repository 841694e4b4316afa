#!/usr/bin/env python3
# Runs the built program, $PROGRAM, on nights that break into tens of thousands of tracks.
import json
import os
import random
import resource
import subprocess


# Returns what it printed, and the processor time that it took.
def seabirds(*arguments, given=None):
    text = None if given is None else json.dumps(given)
    command = [os.environ["PROGRAM"], *arguments]
    before = resource.getrusage(resource.RUSAGE_CHILDREN)
    done = subprocess.run(command, input=text, text=True, stdout=subprocess.PIPE, check=True, timeout=120)
    after = resource.getrusage(resource.RUSAGE_CHILDREN)
    return done.stdout, after.ru_utime + after.ru_stime - before.ru_utime - before.ru_stime


def invent(birds, **assumptions):
    scenario = json.loads(seabirds("invent", "--birds", str(birds))[0])
    scenario["assumptions"].update(assumptions)
    return scenario


# Time is measured in ordinary crowded nights, of about a second, so that it suits any machine.
ordinary = seabirds("run", given=invent(3000))[1]


# A night may take as long as two ordinary ones, and one more for every 8,000 tracks.
def check(scenario):
    printed, json_seconds = seabirds("run", "--format", "json", given=scenario)
    count = json.loads(printed)["count"]
    assert count["fewest"] <= len(scenario["birds"]) and count["most"] > 10_000

    printed, text_seconds = seabirds("run", given=scenario)
    assert printed.startswith(f"Flights counted: {count['fewest']} to {count['most']} ")

    taken = max(json_seconds, text_seconds) / ordinary
    assert taken < 2 + count["most"] / 8000, f"{count['most']} tracks took {taken:.0f} ordinary nights"


# Flights break up if posts give up between calls, or if the birds are faster than the stated speed.
for seed in range(4):
    draw = random.Random(seed)
    cause = {"max_speed": draw.randint(3, 6)} if seed % 2 else {"give_up_after": draw.randint(0, 11)}
    scenario = invent(draw.randint(700, 1000), same_bird_within=draw.randint(600, 1200), **cause)
    check({**scenario, "seed": seed})

# Five birds sit by a sentry all day, and each call begins a track.
check({
    "duration": 86_400,
    "assumptions": {"give_up_after": 0},
    "colony": {"position": {"x": 5000, "y": 0}},
    "posts": [{"position": {"x": 0, "y": 0}, "sentry": True}],
    "birds": [
        {"calls_every": 10, "route": [{"time": t, "position": {"x": 100 * at, "y": 0}} for t in (at, 86_400)]}
        for at in range(5)
    ],
})

check(invent(3000, give_up_after=10))
