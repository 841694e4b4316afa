import ./scenario

const setting = `"colony": {"position": {"x": 900, "y": 0}}, "power": {"battery": 1000},`
  + `"radio": {"loss": 5}, "assumptions": {"max_speed": 30},`
  + `"posts": [{"position": {"x": 0, "y": 0}}, {"position": {"x": 400, "y": 0}}]`

const busy = `"duration": 100, "birds": [{"route": [{"time": 0, "position": {"x": 1, "y": 2}}]}],`
  + `"crashes": [{"post": 0, "down": {"from": 5, "until": 6}}]`

const quiet = `{"duration": 9, "birds": []}`

fn sample() -> Text {
  `{`
    + setting
    + `, "panels": [{"post": 1, "gives": 333}], "nights": [`
    + "\{{busy}, \"seed\": 7, \"sun\": 50, \"swaps\": [0]}, \{{busy}}, {quiet}]}"
}

fn complaint(before: Str, after: Str) -> Text {
  _ = parse(sample().replace(before, after)) catch e { return "{e}" }
  "accepted"
}

test "each night is a scenario on the season's coast, whose seed is its number unless it says" {
  season = parse(sample())
  expect season.scenario(0) == scenario.parse("\{{setting}, {busy}, \"seed\": 7}")
  expect season.scenario(1) == scenario.parse("\{{setting}, {busy}, \"seed\": 2}")
}

test "a day is sunny, with no swaps, unless it says" {
  plan = parse(sample()).nights[2]
  expect plan.sun == 100 and plan.swaps.is_empty() and plan.crashes.is_empty()
}

test "a season names only posts that exist, and gives each one panel at most" {
  expect complaint(`"post": 1`, `"post": 2`) == "a panel names a post that doesn't exist"
  expect complaint(`[0]`, `[0, 2]`) == "a swap names a post that doesn't exist"
  expect complaint(`"post": 0`, `"post": 2`) == "a crash names a post that doesn't exist"
  expect complaint(`333}`, `333}, {"post": 1, "gives": 0}`) == "a post has two panels"
  expect complaint(`333}`, `333}, {"post": 0, "gives": 333}`) == "accepted"
}

test "a value that's out of range is refused" {
  expect complaint(`333`, `1000000000000`) == "accepted"
  expect complaint(`333`, each(`-1`, `1000000000001`))
    == `"panels[0].gives": must be 0 to 1000000000000`
  expect complaint(`"sun": 50`, each(`"sun": -1`, `"sun": 101`))
    == `"nights[0].sun": must be 0 to 100`
  expect complaint(`"duration": 9`, `"duration": 86401`)
    == `"nights[2].duration": must be 0 to 86400`
  expect complaint(`"seed": 7`, `"seed": null`).starts_with(`"nights[0].seed": `)
}

test "a season has 1 to 366 nights" {
  expect complaint(quiet, "{quiet}, ".repeat(363) + quiet) == "accepted"
  expect complaint(quiet, "{quiet}, ".repeat(364) + quiet) == `"nights": must have 1 to 366 nights`
  expect parse("\{{setting}, \"nights\": []}") fails json.Error { path: "nights", .. }
}

test "a field is refused if it's misspelt, or if it's in the wrong place" {
  expect complaint(`"swaps"`, `"swap"`).contains("swap isn't allowed here")
  expect complaint(`"panels"`, `"seed": 1, "panels"`)
    == "line 1: the name at column 205 isn't allowed here"
  expect complaint(`"sun": 50`, `"radio": {}`).ends_with("isn't allowed here")
}
