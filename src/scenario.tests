const sample = """
  \{"duration": 100, "colony": \{"position": \{"x": 900, "y": 0}},
   "posts": [\{"position": \{"x": 0, "y": 0}, "sentry": true}],
   "birds": [\{"route": [\{"time": 0, "position": \{"x": 1, "y": 2}},
                        \{"time": 9, "position": \{"x": 3, "y": 4}}]}],
   "crashes": [\{"post": 0, "down": \{"from": 5, "until": 6}}]}
  """

fn complaint(before: Str, after: Str) -> Text {
  _ = parse(sample.replace(before, after)) catch e { return "{e}" }
  "accepted"
}

test "what a scenario leaves out has its default" {
  scenario = parse(sample)
  expect scenario.assumptions.max_speed == 25 and scenario.radio.loss == 0
  expect scenario.posts[0].range == 450 and scenario.birds[0].calls_every == 5
}

test "a scenario that makes no sense is refused, with where and why" {
  expect complaint(`"duration": 100`, `"duration": 86401`) == `"duration": must be 0 to 86400`
  expect complaint(`"sentry"`, `"sentri"`)
    == `"posts[0]": line 2: sentri isn't allowed here. Did you mean sentry?`
  expect complaint(`"x": 900`, `"x": -10000001`)
    == `"colony.position": must be within 10,000 km of 0`
  expect complaint(`"time": 9`, `"time": 0`)
    == `"birds[0].route": must have a waypoint or more, each later than the last`
  expect complaint(`"until": 6`, `"until": 5`) == `"crashes[0].down": must end after it begins`
  expect complaint(`"post": 0`, `"post": 1`) == `a crash names a post that doesn't exist`
}

test "fewest_readings is 1 to 100, and 1 by default" {
  expect parse(sample).assumptions.fewest_readings == 1
  for value in [0, 1, 100, 101] {
    expect complaint(`"duration"`, "\"assumptions\": \{\"fewest_readings\": {value}}, \"duration\"")
      == if value is 1 | 100 {
        "accepted"
      } else {
        `"assumptions.fewest_readings": must be 1 to 100`
      }
  }
}
