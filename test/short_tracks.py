#!/usr/bin/env python3
# Runs the built program, $PROGRAM, on a crowded night and a whole year, with short tracks left out.
from program import invent, report_of


def report(command, given, fewest_readings):
    given["assumptions"]["fewest_readings"] = fewest_readings
    return report_of(command, given)


crowd = invent("--birds", "3000", "--crashes", "100")
usual = report("run", crowd, 1)
for fewest_readings in [4, 100]:
    night = report("run", crowd, fewest_readings)
    assert night["tracks"] == [
        track for track in usual["tracks"] if len(track["readings"]) >= fewest_readings or track["reached_colony"]
    ]
    assert night["count"]["most"] == len(night["tracks"]) < len(usual["tracks"])
    assert night["count"]["reached_colony_most"] == usual["count"]["reached_colony_most"]
    assert all(night[name] == usual[name] for name in ["truth", "handovers", "messages", "energy"])

# The panels keep the sentries going all year.
year = invent("--nights", "366")
year["panels"] = [{"post": post, "gives": 3_000_000} for post in range(13)]
usual, season = report("season", year, 1), report("season", year, 100)
assert season["count"]["most"] == sum(night["count"]["most"] for night in season["nights"]) < usual["count"]["most"]
assert season["count"]["reached_colony_most"] == usual["count"]["reached_colony_most"]
assert [night["posts"] for night in season["nights"]] == [night["posts"] for night in usual["nights"]]
