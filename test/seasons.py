#!/usr/bin/env python3
# Runs the built program, $PROGRAM, on the longest seasons and on the ends of a season's ranges.
from program import invent, report_of, seabirds


def run_and_check(season):
    report = report_of("season", season)
    assert len(report["nights"]) == len(season["nights"])
    full = season["power"]["battery"]
    left = [full] * len(season["posts"])
    for night in report["nights"]:
        for post in night["posts"]:
            at_dusk = left[post["post"]] + post["gained"]
            left[post["post"]] = at_dusk - post["used"]
            assert 0 <= post["left"] == left[post["post"]] <= at_dusk <= full

    whole = [night for night in report["nights"] if night["is_whole"]]
    assert report["whole_nights"] == len(whole)
    for total, nights in [(report["count"], report["nights"]), (report["whole_count"], whole)]:
        assert total == {name: sum(night["count"][name] for night in nights) for name in total}
    return report


# Left alone, the sentries die in their fifth night, and nothing is heard for the rest of the year.
year = invent("--nights", "366")
report = run_and_check(year)
assert [night["is_whole"] for night in report["nights"]] == [True] * 4 + [False] * 362
assert all(night["count"]["most"] == 0 for night in report["nights"][5:])

# README.md quotes these lines.
assert seabirds("season", given={**year, "nights": year["nights"][:7]}).splitlines()[:2] == [
    "Season's flights: 36 to 44 (35 to 39 heard reaching the colony)",
    "Whole nights: 4 of 7 (7.0 to 7.8 arrivals a night)",
]

# With panels and a visit every 30 days, every night is whole. The last is then just what run gives.
year["panels"] = [{"post": post, "gives": 3_000_000} for post in (0, 6, 12)]
for night in year["nights"][5::30]:
    night["swaps"] = list(range(13))
assert run_and_check(year)["whole_nights"] == 366
last = {name: year[name] for name in ["colony", "posts", "radio"]}
last.update({name: year["nights"][-1][name] for name in ["seed", "duration", "birds", "crashes"]})
assert seabirds("season", "--night", "366", given=year) == seabirds("run", given=last)

# Every night lasts a day, at the highest costs, on the largest battery and panel.
most = 10**12
extreme = {
    "power": {"battery": most, "sleeping": 10**6, "listening": 10**6, "sending": 10**6},
    "colony": year["colony"],
    "posts": year["posts"][:2],
    "panels": [{"post": 0, "gives": most}],
    "nights": [{"duration": 86_400, "birds": []}] * 366,
}
assert seabirds("season", given=extreme).splitlines()[-2:] == [
    "0     31622400000.000 J  31536000000.000 J  913600000.000 J  -",
    "1      1000000000.000 J            0.000 J          0.000 J  night 12",
]

# A long coast, with a panel on every post.
wide = invent("--nights", "366", "--posts", "1000", "--birds", "0")
wide["panels"] = [{"post": post, "gives": post} for post in range(1000)]
for night in wide["nights"]:
    night["duration"] = 100
run_and_check(wide)
