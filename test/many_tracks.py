#!/usr/bin/env python3
# Runs the built program, $PROGRAM, on nights that break into tens of thousands of tracks.
import json
import os
import resource
import subprocess


# Returns what it printed, and the processor time that it took.
def seabirds(*arguments, given=None):
    text = None if given is None else json.dumps(given)
    command = [os.environ["PROGRAM"], *arguments]
    before = resource.getrusage(resource.RUSAGE_CHILDREN)
    done = subprocess.run(command, input=text, text=True, stdout=subprocess.PIPE, check=True, timeout=120)
    after = resource.getrusage(resource.RUSAGE_CHILDREN)
    return done.stdout, after.ru_utime + after.ru_stime - before.ru_utime - before.ru_stime


def invent(birds, **assumptions):
    scenario = json.loads(seabirds("invent", "--birds", str(birds))[0])
    scenario["assumptions"].update(assumptions)
    return scenario


# Time is measured in ordinary crowded nights, of about a second, so that it suits any machine.
ordinary = seabirds("run", given=invent(3000))[1]


def check(scenario):
    printed, seconds = seabirds("run", "--format", "json", given=scenario)
    assert seconds < 15 * ordinary, f"the JSON took {seconds / ordinary:.0f} ordinary nights"
    count = json.loads(printed)["count"]
    assert count["fewest"] <= len(scenario["birds"]) and count["most"] > max(len(scenario["birds"]), 9000)

    printed, seconds = seabirds("run", given=scenario)
    assert seconds < 15 * ordinary, f"the text took {seconds / ordinary:.0f} ordinary nights"
    assert printed.startswith(f"Flights counted: {count['fewest']} to {count['most']} ")


check(invent(3000, give_up_after=10))
