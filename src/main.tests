// These tests run the real main on a simulated machine.
import server/scenarios { CommandResult, run_command, write_file }

const readme: [u8] = embed "../README.md"
const one_bird: [u8] = embed "../examples/one_bird.json"
const crossing: [u8] = embed "../examples/crossing.json"
const crossing_report: [u8] = embed "../examples/crossing.txt"

// One post, which hears two calls in a night of ten seconds.
const tiny =
  `{"duration":10,"assumptions":{"reading_error":0},"colony":{"position":{"x":250,"y":0}},`
    + `"posts":[{"position":{"x":0,"y":0},"sentry":true}],"birds":[{"route":[`
    + `{"time":0,"position":{"x":0,"y":0}},{"time":5,"position":{"x":100,"y":0}}]}]}`

fn with_tool(scene: fn()) { scenarios.run(main, autostart: false, scene) }

fn is_shown_in_readme(lines: [Str]) -> Bool {
  readme.contains(lines.map(line => if line.is_empty() { "\n" } else { "    {line}\n" }).join(""))
}

test "README.md's examples of a night run as they're shown" with scenarios {
  with_tool(() => {
    input = one_bird.utf8_lossy()
    result = run_command("run", input: input)
    expect result.exit_code == 0
    expect is_shown_in_readme(input.lines()) and is_shown_in_readme(result.stdout.lines())
    expect is_shown_in_readme(crossing_report.utf8_lossy().lines()[..4])
  })
}

test "the example's report marks its crossing and its possible duplicate" with scenarios {
  with_tool(() => {
    expect run_command("run", input: crossing.utf8_lossy())
      == CommandResult { stdout: crossing_report.utf8_lossy() }
  })
}

test "the JSON has the count, the energy and every reading of each track" with scenarios {
  with_tool(() => {
    expect run_command("run - --format json", input: tiny).stdout
      == `{"count":{"fewest":1,"most":1,"reached_colony":1,"reached_colony_most":1,`
        + `"doubtful_arrivals":[],"possible_duplicates":[],"ambiguous_crossings":[],`
        + `"possible_residents":[]},"truth":{"birds_flown":1,"birds_heard":1},`
        + `"handovers":{"completed":0,"retries":0},"messages":{"sent":0,"lost":0,"repeated":0},`
        + `"energy":{"total":600,"if_always_listening":600,"posts":[`
        + `{"post":0,"sleeping":0,"listening":600,"sending":0,"is_flat":false}]},`
        + `"tracks":[{"id":0,"reached_colony":true,"owners":[0],"readings":[`
        + `{"id":0,"post":0,"time":0,"position":{"x":0,"y":0}},`
        + `{"id":1,"post":0,"time":5,"position":{"x":100,"y":0}}]}]}`
        + "\n"
  })
}

test "the log says what each post did" with scenarios {
  with_tool(() => {
    expect run_command("run --format log", input: tiny).stdout
      == "0:00:00 post 0 begins T0\n0:00:05 post 0 follows T0 into the colony\n"
  })
}

test "a scenario is read from a file, and its log shows a crashed post being passed over"
    with scenarios {
  input = `{"duration":120,"assumptions":{"reading_error":0},"radio":{"longest_delay":1},`
    + `"colony":{"position":{"x":1200,"y":0}},"posts":[{"position":{"x":0,"y":0},"sentry":true},`
    + `{"position":{"x":400,"y":0},"sentry":false},{"position":{"x":800,"y":0},"sentry":false},`
    + `{"position":{"x":1200,"y":0},"sentry":false}],"birds":[{"route":[{"time":0,`
    + `"position":{"x":0,"y":0}},{"time":80,"position":{"x":1200,"y":0}}]}],"crashes":[{"post":1,`
    + `"down":{"from":10,"until":100}}]}`
  with_tool(() => {
    write_file("night.json", input)
    expect run_command("run night.json --format log").stdout == """
      0:00:00 post 0 begins T0
      0:00:10 post 1 crashes
      0:00:15 post 0 offers T0 to post 1
      0:00:18 post 0 retries handing T0 to post 1
      0:00:21 post 0 retries handing T0 to post 1
      0:00:24 post 0 offers T0 to post 2
      0:00:27 post 2 takes T0 over from post 0
      0:00:57 post 2 offers T0 to post 3
      0:01:00 post 3 takes T0 over from post 2
      0:01:10 post 3 follows T0 into the colony
      0:01:40 post 1 restarts

      """
  })
}

test "the JSON has an ambiguous crossing, and each track's own readings" with scenarios {
  input = `{"duration":30,"assumptions":{"reading_error":0},"colony":{"position":{"x":5000,"y":0}},`
    + `"posts":[{"position":{"x":0,"y":0},"sentry":true}],"birds":[{"route":[{"time":0,`
    + `"position":{"x":-300,"y":0}},{"time":25,"position":{"x":75,"y":0}}]},{"route":[{"time":0,`
    + `"position":{"x":0,"y":-300}},{"time":25,"position":{"x":0,"y":75}}]}]}`
  with_tool(() => {
    expect run_command("run --format json", input: input).stdout
      == `{"count":{"fewest":2,"most":2,"reached_colony":0,"reached_colony_most":0,`
        + `"doubtful_arrivals":[],"possible_duplicates":[],"ambiguous_crossings":[{"one":0,"other":1,`
        + `"from":20,"to":20,"near":{"x":0,"y":0}}],"possible_residents":[]},`
        + `"truth":{"birds_flown":2,"birds_heard":2},"handovers":{"completed":0,"retries":0},`
        + `"messages":{"sent":0,"lost":0,"repeated":0},"energy":{"total":1800,`
        + `"if_always_listening":1800,"posts":[{"post":0,"sleeping":0,"listening":1800,"sending":0,`
        + `"is_flat":false}]},"tracks":[{"id":0,"reached_colony":false,"owners":[0],`
        + `"readings":[{"id":0,"post":0,"time":0,"position":{"x":-300,"y":0}},{"id":2,"post":0,`
        + `"time":5,"position":{"x":-225,"y":0}},{"id":4,"post":0,"time":10,"position":{"x":-150,`
        + `"y":0}},{"id":6,"post":0,"time":15,"position":{"x":-75,"y":0}},{"id":8,"post":0,"time":20,`
        + `"position":{"x":0,"y":0}},{"id":10,"post":0,"time":25,"position":{"x":75,"y":0}}]},`
        + `{"id":1,"reached_colony":false,"owners":[0],"readings":[{"id":1,"post":0,"time":0,`
        + `"position":{"x":0,"y":-300}},{"id":3,"post":0,"time":5,"position":{"x":0,"y":-225}},`
        + `{"id":5,"post":0,"time":10,"position":{"x":0,"y":-150}},{"id":7,"post":0,"time":15,`
        + `"position":{"x":0,"y":-75}},{"id":11,"post":0,"time":25,"position":{"x":0,"y":75}}]}]}`
        + "\n"
  })
}

test "the energy table says which post went flat" with scenarios {
  input = `{"duration":100,"power":{"battery":3030},"colony":{"position":{"x":400,"y":0}},`
    + `"posts":[{"position":{"x":0,"y":0},"sentry":true},{"position":{"x":400,"y":0},`
    + `"sentry":false}],"birds":[]}`
  with_tool(() => {
    expect run_command("run", input: input).stdout == """
      Flights counted: 0 (0 heard reaching the colony)
      Birds simulated: 0 (0 heard)

      Energy used: 3.100 J (listening all night would take 12.000 J)
      Post  Sleeping  Listening  Sending
      0      0.000 J    3.000 J  0.000 J  flat
      1      0.100 J    0.000 J  0.000 J

      Handovers: 0 completed, 0 retried
      Messages: 0 sent, 0 lost, 0 delivered twice

      """
  })
}

test "of posts that run out together, one that has just done something is logged last"
    with scenarios {
  input = `{"duration":100,"power":{"battery":1080,"sending":0},"colony":{"position":{"x":800,`
    + `"y":0}},"posts":[{"position":{"x":0,"y":0},"sentry":true},{"position":{"x":400,"y":0},`
    + `"sentry":true},{"position":{"x":800,"y":0},"sentry":true}],"birds":[{"route":[{"time":0,`
    + `"position":{"x":0,"y":0}},{"time":60,"position":{"x":800,"y":0}}]}],`
    + `"assumptions":{"reading_error":0},"radio":{"longest_delay":1}}`
  with_tool(() => {
    expect run_command("run --format log", input: input).stdout == """
      0:00:00 post 0 begins T0
      0:00:00 post 1 begins T1
      0:00:01 post 1 withdraws T1, which repeats T0
      0:00:15 post 0 offers T0 to post 1
      0:00:18 post 0 runs out of energy
      0:00:18 post 2 runs out of energy
      0:00:18 post 1 takes T0 over from post 0
      0:00:18 post 1 runs out of energy

      """
  })
}

test "a tentative track takes a reading after 30 seconds, and not after 31" with scenarios {
  input =
    `{"duration":100,"assumptions":{"reading_error":0},"colony":{"position":{"x":5000,"y":0}},`
      + `"posts":[{"position":{"x":0,"y":0},"sentry":true}],"birds":[{"route":[{"time":0,`
      + `"position":{"x":0,"y":0}},{"time":61,"position":{"x":0,"y":0}}],"calls_every":1,`
      + `"silences":[{"from":1,"until":30},{"from":31,"until":61}]}]}`
  with_tool(() => {
    expect run_command("run", input: input).stdout == """
      Flights counted: 1 to 2 (0 heard reaching the colony)
        possible duplicate: T2 may be the bird of T0
      Birds simulated: 1 (1 heard)

      Track  First heard     Last heard      Readings  Colony  Marks       Owners
      T0     0:00:00 (0, 0)  0:00:30 (0, 0)         2  no      -           0
      T2     0:01:01 (0, 0)  0:01:01 (0, 0)         1  no      duplicate?  0

      Energy used: 6.000 J (listening all night would take 6.000 J)
      Post  Sleeping  Listening  Sending
      0      0.000 J    6.000 J  0.000 J

      Handovers: 0 completed, 0 retried
      Messages: 0 sent, 0 lost, 0 delivered twice

      """
  })
}

test "invent prints every field of its scenario" with scenarios {
  made = `{"seed":3,"duration":175,"assumptions":{"max_speed":25,"reading_error":15,`
    + `"give_up_after":90,"same_bird_within":600,"fewest_readings":1},`
    + `"power":{"battery":10000000,"sleeping":1,"listening":60,"sending":20},"radio":{"loss":10,`
    + `"handover_loss":20,"repeats":5,"longest_delay":2},"colony":{"position":{"x":400,"y":38},`
    + `"radius":150},"posts":[{"position":{"x":0,"y":0},"range":450,"sentry":true},`
    + `{"position":{"x":400,"y":38},"range":450,"sentry":false}],"birds":[{"route":[{"time":26,`
    + `"position":{"x":0,"y":-23}},{"time":55,"position":{"x":400,"y":38}}],"calls_every":4,`
    + `"silences":[]}],"crashes":[{"post":1,"down":{"from":125,"until":207}}]}`
  with_tool(() => {
    expect run_command("invent --seed 3 --posts 2 --birds 1 --crashes 1").stdout
      == json.pretty(made) + "\n"
  })
}

test "a made-up scenario can be run, with birds or without" with scenarios {
  with_tool(() => {
    for birds in [0, 1] {
      made = run_command("invent --birds {birds} --posts 4 --crashes 0").stdout
      expect run_command("run", input: made).stdout
        .starts_with("Flights counted: {birds} ({birds} heard")
    }
  })
}

test "each kind of mistake has its message and its exit code" with scenarios {
  with_tool(() => {
    expect run_command("run", input: "\{") == CommandResult {
      exit_code: 1,
      stderr: "seabirds: bad scenario: must be JSON, but ends too soon\n",
    }

    misspelt = run_command("run", input: tiny.replace("sentry", "sentri"))
    expect (misspelt.exit_code, misspelt.stdout) == (1, "") and misspelt.stderr.contains("sentri")

    expect run_command("run x")
      == CommandResult { exit_code: 2, stderr: "seabirds: \"x\": no such file or folder\n" }
    expect run_command("invent --posts 1") == CommandResult {
      exit_code: 2,
      stderr: "seabirds: --posts must be 2 to 1000 (see --help)\n",
    }
  })
}

// Posts 400 m apart, with the colony at the last. The first few are sentries.
fn season_json(posts: Int, sentries: Int, settings: Str, nights: [Text]) -> Text {
  sites = List.filled_by(posts, id => "\{\"position\":{at(400 * id)},\"sentry\":{id < sentries}}")
  "\{\"colony\":\{\"position\":{at(400 * (posts - 1))}},\"posts\":[{sites.join(",")}],"
    + "{settings},\"nights\":[{nights.join(",")}]}"
}

fn night_json(duration: Int, birds: [Text], rest: Str = "") -> Text {
  comma = if rest.is_empty() { "" } else { "," }
  "\{\"duration\":{duration},\"birds\":[{birds.join(",")}]{comma}{rest}}"
}

// By default, it flies from the first of four posts to the last.
fn bird(start: Int, seconds: Int = 80, from: Int = 0, to: Int = 1200) -> Text {
  "\{\"route\":[\{\"time\":{start},\"position\":{at(from)}},"
    + "\{\"time\":{start + seconds},\"position\":{at(to)}}]}"
}

fn crashes(outages: [(Int, Int, Int)]) -> Text {
  listed = outages.map(
    ((post, from, until)) => "\{\"post\":{post},\"down\":\{\"from\":{from},\"until\":{until}}}"
  )
  "\"crashes\":[{listed.join(",")}]"
}

fn at(x: Int) -> Text { "\{\"x\":{x},\"y\":0}" }

const no_error = `"assumptions":{"reading_error":0}`

test "a season's count drops when its sentry goes flat, and comes back with a swap" with scenarios {
  late = night_json(400, [bird(250)])
  input = season_json(4, 1, no_error + `,"power":{"battery":60000,"sending":60}`, [
    night_json(400, [bird(10), bird(250)]),
    late,
    late,
    late,
    night_json(400, [bird(10), bird(250)], `"swaps":[0]`),
  ])

  with_tool(() => {
    expect run_command("season", input: input) == CommandResult {
      stdout: """
        Season's flights: 5 (5 heard reaching the colony)
        Whole nights: 3 of 5 (1.7 arrivals a night)

        Night  Flights  Arrivals    Energy  Down too long
        1      2        2         56.515 J  -
        2      1        1         41.911 J  -
        3      0        0         10.320 J  0
        4      0        0          1.200 J  0
        5      2        2         57.448 J  -

        Post      Used    Gained      Left  First flat
        0     85.980 J  60.000 J  34.020 J  night 3
        1     33.272 J   0.000 J  26.728 J  -
        2     30.450 J   0.000 J  29.550 J  -
        3     17.692 J   0.000 J  42.308 J  -

        """,
    }
  })
}

test "a season's JSON has the totals, and each night's figures for every post" with scenarios {
  settings = no_error
    + `,"power":{"battery":10000},"panels":[{"post":0,"gives":3333},{"post":1,"gives":250}]`
  days = ["", `"sun":0`, `"sun":50`, `"swaps":[0]`]
  input = season_json(2, 1, settings, days.map(day => night_json(100, [], day)))
  zero = `{"fewest":0,"most":0,"reached_colony":0,"reached_colony_most":0}`
  with_tool(() => {
    expect run_command("season --format json", input: input).stdout
      == `{"count":`
        + zero
        + `,"whole_nights":2,"whole_count":`
        + zero
        + `,"nights":[`
        + `{"count":`
        + zero
        + `,"is_whole":true,"posts":[`
        + `{"post":0,"gained":0,"used":6000,"left":4000,"missed":0,"is_flat":false},`
        + `{"post":1,"gained":0,"used":100,"left":9900,"missed":0,"is_flat":false}]},`
        + `{"count":`
        + zero
        + `,"is_whole":false,"posts":[`
        + `{"post":0,"gained":0,"used":3960,"left":40,"missed":34,"is_flat":true},`
        + `{"post":1,"gained":0,"used":100,"left":9800,"missed":0,"is_flat":false}]},`
        + `{"count":`
        + zero
        + `,"is_whole":false,"posts":[`
        + `{"post":0,"gained":1666,"used":1680,"left":26,"missed":72,"is_flat":true},`
        + `{"post":1,"gained":125,"used":100,"left":9825,"missed":0,"is_flat":false}]},`
        + `{"count":`
        + zero
        + `,"is_whole":true,"posts":[`
        + `{"post":0,"gained":9974,"used":6000,"left":4000,"missed":0,"is_flat":false},`
        + `{"post":1,"gained":175,"used":100,"left":9900,"missed":0,"is_flat":false}]}]}`
        + "\n"
  })
}

test "a night on which a post is crashed for over a tenth is left out of the average"
    with scenarios {
  input = season_json(4, 1, no_error, [
    night_json(400, [bird(10)], crashes([(1, 300, 340)])),
    night_json(400, [bird(10)], crashes([(1, 300, 341), (3, 200, 260)])),
    night_json(400, [], crashes([(2, 360, 900)])),
    night_json(400, [], crashes([(0, 0, 30), (0, 10, 40)])),
    night_json(400, [bird(0), bird(40, seconds: 25, from: 1050, to: 1050)]),
  ])

  with_tool(() => {
    expect run_command("season", input: input).stdout == """
      Season's flights: 3 (2 to 3 heard reaching the colony)
      Whole nights: 4 of 5 (0.3 to 0.5 arrivals a night)

      Night  Flights  Arrivals    Energy  Down too long
      1      1        1         37.498 J  -
      2      1        1         38.890 J  1,3
      3      0        0         25.160 J  -
      4      0        0         22.800 J  -
      5      1        0 to 1    39.169 J  -

      Post       Used   Gained        Left  First flat
      0     118.560 J  0.000 J  9881.440 J  -
      1      19.092 J  0.000 J  9980.908 J  -
      2      15.910 J  0.000 J  9984.090 J  -
      3       9.955 J  0.000 J  9990.045 J  -

      """
  })
}

test "a season with no whole night has no average" with scenarios {
  input =
    season_json(2, 1, no_error + `,"power":{"battery":3000}`, List.filled(2, night_json(100, [])))
  with_tool(() => {
    expect run_command("season", input: input).stdout == """
      Season's flights: 0 (0 heard reaching the colony)
      Whole nights: 0 of 2

      Night  Flights  Arrivals   Energy  Down too long
      1      0        0         3.100 J  0
      2      0        0         0.100 J  0

      Post     Used   Gained     Left  First flat
      0     3.000 J  0.000 J  0.000 J  night 1
      1     0.200 J  0.000 J  2.800 J  -

      """
  })
}

test "a season with a mistake in a later night prints no report" with scenarios {
  input = season_json(4, 1, no_error, [night_json(400, []), night_json(400, [], `"swaps":[4]`)])
  with_tool(() => {
    expect run_command("season", input: input) == CommandResult {
      exit_code: 1,
      stderr: "seabirds: bad season: a swap names a post that doesn't exist\n",
    }
  })
}

test "a post that earlier nights left low declines a track, in that night's log" with scenarios {
  input = season_json(4, 2, no_error + `,"power":{"battery":200000,"sending":60}`, [
    night_json(3010, []),
    night_json(100, [bird(0)], `"swaps":[0]`),
  ])

  with_tool(() => {
    expect run_command("season --night 2 --format log", input: input).stdout == """
      0:00:00 post 0 begins T0
      0:00:00 post 1 begins T1
      0:00:02 post 1 withdraws T1, which repeats T0
      0:00:15 post 0 offers T0 to post 1
      0:00:19 post 0 offers T0 to post 2
      0:00:24 post 2 takes T0 over from post 0
      0:00:57 post 2 offers T0 to post 3
      0:01:00 post 3 takes T0 over from post 2
      0:01:10 post 3 follows T0 into the colony

      """
  })
}

test "one night's report has its own seed, and its own energy alone" with scenarios {
  input = season_json(4, 1, `"radio":{"loss":10,"handover_loss":20}`, [
    night_json(400, [bird(10)]),
    night_json(400, [bird(10)], `"swaps":[0,1,2,3]`),
  ])

  with_tool(() => {
    expect run_command("season --night 2", input: input).stdout == """
      Flights counted: 1 (1 heard reaching the colony)
      Birds simulated: 1 (1 heard)

      Track  First heard       Last heard          Readings  Colony  Marks  Owners
      T0     0:00:10 (1, -11)  0:01:25 (1124, 13)        16  yes     -      0>1>2>3

      Energy used: 40.332 J (listening all night would take 96.000 J)
      Post  Sleeping  Listening  Sending
      0      0.000 J   24.000 J  0.320 J
      1      0.326 J    4.440 J  0.560 J
      2      0.297 J    6.180 J  0.500 J
      3      0.349 J    3.060 J  0.300 J

      Handovers: 3 completed, 1 retried
      Messages: 84 sent, 9 lost, 0 delivered twice

      """
  })
}

test "a night on full batteries prints just what run does, in each format" with scenarios {
  plan = night_json(400, [bird(10), bird(30)], crashes([(1, 40, 90)]) + `,"seed":5`)
  swapped = plan.replace(`"seed"`, `"swaps":[0,1,2,3],"seed"`)
  input = season_json(4, 1, `"radio":{"loss":10},"power":{"battery":30000}`, [plan, plan, swapped])
  alone = (input.cut_text(`"nights"`).0) + plan[1..]
  with_tool(() => {
    for format in ["text", "json", "log"] {
      expected = run_command("run --format {format}", input: alone)
      expect expected.exit_code == 0
      expect run_command("season --night 1 --format {format}", input: input) == expected
      expect run_command("season --night 2 --format {format}", input: input) != expected
      expect run_command("season --night 3 --format {format}", input: input) == expected
    }
  })
}

test "a night that doesn't exist, or a log of no one night, exits with 2" with scenarios {
  input = season_json(4, 1, no_error, List.filled(2, night_json(400, [])))
  with_tool(() => {
    expect run_command("season --night 3", input: input)
      == CommandResult { exit_code: 2, stderr: "seabirds: the season ends with night 2\n" }
    expect run_command("season --night 0", input: input)
      == CommandResult { exit_code: 2, stderr: "seabirds: --night must be 1 to 366 (see --help)\n" }

    expect run_command("season --format log", input: input) == CommandResult {
      exit_code: 2,
      stderr: "seabirds: --format log needs --night (see --help)\n",
    }
  })
}

// The second night's bird is silent for the end of its flight, so it isn't heard arriving.
test "a made-up season can be run, and has 1 to 366 nights" with scenarios {
  with_tool(() => {
    made = run_command("invent --nights 2 --birds 1 --posts 4 --crashes 0").stdout
    expect run_command("season", input: made).stdout.starts_with(
      "Season's flights: 2 (1 heard reaching the colony)\n"
        + "Whole nights: 2 of 2 (0.5 arrivals a night)\n"
    )
    for nights in [0, 367] {
      expect run_command("invent --nights {nights}") == CommandResult {
        exit_code: 2,
        stderr: "seabirds: --nights must be 1 to 366 (see --help)\n",
      }
    }
  })
}

test "a season adds up what remains of each night, and only a night's own text says so"
    with scenarios {
  brief = bird(200, seconds: 5, to: 75)
  input = season_json(4, 1, `"assumptions":{"reading_error":0,"fewest_readings":4}`, [
    night_json(400, [bird(10), brief]),
    night_json(400, [brief]),
    night_json(400, [bird(200, seconds: 15, to: 225)]),
  ])

  with_tool(() => {
    expect run_command("season", input: input).stdout == """
      Season's flights: 2 (1 heard reaching the colony)
      Whole nights: 3 of 3 (0.3 arrivals a night)

      Night  Flights  Arrivals    Energy  Down too long
      1      1        1         43.309 J  -
      2      0        0         30.794 J  -
      3      1        0         44.546 J  -

      Post      Used   Gained        Left  First flat
      0     73.580 J  0.000 J  9926.420 J  -
      1     16.753 J  0.000 J  9983.247 J  -
      2     16.833 J  0.000 J  9983.167 J  -
      3     11.483 J  0.000 J  9988.517 J  -

      """
    expect run_command("season --night 2", input: input).stdout.starts_with(
      "Flights counted: 0 (0 heard reaching the colony)\nShort tracks left out: 1\nBirds simulated: "
    )
  })
}

test "invent prints fewest_readings as 1, and a value out of range is bad input" with scenarios {
  with_tool(() => {
    (made_by, command, kind) =
      each(("invent", "run", "scenario"), ("invent --nights 1", "season", "season"))
    made = run_command(made_by).stdout
    expect made.contains("\"fewest_readings\": 1\n")
    for value in [0, 101] {
      input = made.replace(`"fewest_readings": 1`, "\"fewest_readings\": {value}")
      expect run_command(command, input: input) == CommandResult {
        exit_code: 1,
        stderr: "seabirds: bad {kind}: \"assumptions.fewest_readings\": must be 1 to 100\n",
      }
    }
  })
}
