#!/usr/bin/env python3
# README.md says that the flights' range holds 4,000 birds, and is too low for 6,000.
import json
import os
import subprocess


def seabirds(*arguments, text=None):
    command = [os.environ["PROGRAM"], *arguments]
    return subprocess.run(command, input=text, stdout=subprocess.PIPE, check=True, timeout=60).stdout


def flights(birds, seed):
    scenario = seabirds("invent", "--birds", str(birds), "--seed", str(seed))
    count = json.loads(seabirds("run", "--format", "json", text=scenario))["count"]
    return count["fewest"], count["most"]


for seed in range(4):
    fewest, most = flights(4000, seed)
    assert fewest <= 4000 <= most
    fewest, most = flights(6000, seed)
    assert most < 6000
