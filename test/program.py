# Runs the built program, $PROGRAM, for the scripts beside it. With no #! line, it isn't one itself.
import json
import os
import subprocess


# Returns what the program printed. `given` goes to its standard input as JSON. Most runs take a few
# seconds, so the usual time limit leaves room for a slow machine.
def seabirds(*arguments, given=None, time_limit=60):
    text = None if given is None else json.dumps(given)
    command = [os.environ["PROGRAM"], *arguments]
    done = subprocess.run(command, input=text, text=True, stdout=subprocess.PIPE, check=True, timeout=time_limit)
    return done.stdout


def invent(*options):
    return json.loads(seabirds("invent", *options))


# The JSON report of `run` or `season`.
def report_of(command, given):
    return json.loads(seabirds(command, "--format", "json", given=given))
