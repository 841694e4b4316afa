#!/usr/bin/env python3
# README.md says that the flights' range holds 4,000 birds, and is too low for 6,000.
from program import invent, report_of


def flights(birds, seed):
    count = report_of("run", invent("--birds", str(birds), "--seed", str(seed)))["count"]
    return count["fewest"], count["most"]


for seed in range(4):
    fewest, most = flights(4000, seed)
    assert fewest <= 4000 <= most
    fewest, most = flights(6000, seed)
    assert most < 6000
