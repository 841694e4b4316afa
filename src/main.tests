// These tests run the real main on a simulated machine.
import server/scenarios { CommandResult, run_command }

const crossing: [u8] = embed "../examples/crossing.json"
const crossing_report: [u8] = embed "../examples/crossing.txt"

// One post, which hears two calls in a night of ten seconds.
const tiny =
  `{"duration":10,"assumptions":{"reading_error":0},"colony":{"position":{"x":250,"y":0}},`
    + `"posts":[{"position":{"x":0,"y":0},"sentry":true}],"birds":[{"route":[`
    + `{"time":0,"position":{"x":0,"y":0}},{"time":5,"position":{"x":100,"y":0}}]}]}`

fn with_tool(scene: fn()) { scenarios.run(main, autostart: false, scene) }

test "the example's report marks its crossing and its possible duplicate" with scenarios {
  with_tool(() => {
    expect run_command("run", input: crossing.utf8_lossy())
      == CommandResult { stdout: crossing_report.utf8_lossy() }
  })
}

test "the JSON has the count, the energy and every reading of each track" with scenarios {
  with_tool(() => {
    expect run_command("run - --format json", input: tiny).stdout
      == `{"count":{"fewest":1,"most":1,"reached_colony":1,"reached_colony_most":1,`
        + `"doubtful_arrivals":[],"possible_duplicates":[],"ambiguous_crossings":[]},`
        + `"truth":{"birds_flown":1,"birds_heard":1},`
        + `"handovers":{"completed":0,"retries":0},"messages":{"sent":0,"lost":0,"repeated":0},`
        + `"energy":{"total":600,"if_always_listening":600,"posts":[`
        + `{"post":0,"sleeping":0,"listening":600,"sending":0,"is_flat":false}]},`
        + `"tracks":[{"id":0,"reached_colony":true,"owners":[0],"readings":[`
        + `{"id":0,"post":0,"time":0,"position":{"x":0,"y":0}},`
        + `{"id":1,"post":0,"time":5,"position":{"x":100,"y":0}}]}]}`
        + "\n"
  })
}

test "the log says what each post did" with scenarios {
  with_tool(() => {
    expect run_command("run --format log", input: tiny).stdout
      == "0:00:00 post 0 begins T0\n0:00:05 post 0 follows T0 into the colony\n"
  })
}

test "a made-up scenario can be run, with birds or without" with scenarios {
  with_tool(() => {
    for birds in [0, 1] {
      made = run_command("invent --birds {birds} --posts 4 --crashes 0").stdout
      expect run_command("run", input: made).stdout
        .starts_with("Flights counted: {birds} ({birds} heard")
    }
  })
}

test "each kind of mistake has its message and its exit code" with scenarios {
  with_tool(() => {
    expect run_command("run", input: "\{") == CommandResult {
      exit_code: 1,
      stderr: "seabirds: bad scenario: must be JSON, but ends too soon\n",
    }

    expect run_command("run x")
      == CommandResult { exit_code: 2, stderr: "seabirds: \"x\": no such file or folder\n" }
    expect run_command("invent --posts 1") == CommandResult {
      exit_code: 2,
      stderr: "seabirds: --posts must be 2 to 1000 (see --help)\n",
    }
  })
}
