// The command line. This is the only module that reads or prints anything.
import cli
import io
import json
import ./invent { PostCount, Recipe, invent, invent_season }
import ./ledger { SeasonReport, run_night }
import ./night { Night }
import ./report { Report }
import ./scenario { Scenario }
import ./season { NightNumber, Season }
import ./text

// Simulates listening posts that hand seabirds' tracks along a coast.
data Options { command: Command }

type Command =
  | invent(Invent)     // print a made-up scenario or season
  | run(Run)           // simulate a scenario, and print the count, the tracks and the energy used
  | season(RunSeason)  // simulate many nights on the same batteries, and print their figures

data Invent {
  seed: Int = 1,
  posts: PostCount = 13,
  birds: Size = 8,
  crashes: Size = 3,
  nights: NightNumber?,  // print a season of this many nights
}

data Run {
  file: cli.FileOrDash?,   // the scenario, or else standard input
  format: Format = :text,  // log lists what each post did
}

data RunSeason {
  file: cli.FileOrDash?,   // the season, or else standard input
  format: Format = :text,  // log lists what each post did, and needs --night
  night: NightNumber?,     // print only this night, as run would
} where format is not :log or night is not none, "--format log needs --night"

type Format = text | json | log

type NoSuchNight { last: Int }

Options is cli.Cli { command as "COMMAND" }
Invent is cli.Cli
Run is cli.Cli { file as "FILE", format as "--format" }
RunSeason is cli.Cli { file as "FILE", format as "--format" }

fn night_output(finished: Night, format: Format) -> Text {
  claim match format {
    :text => result == text.report_text(Report(finished), Report(finished).left_out(finished))
    :json =>
      result.ends_with("\n") and json.spells(result.bytes[..result.size - 1], Report(finished))
    :log => result == text.log_text(finished.events)
  }

  match format {
    :text => {
      report = Report(finished)
      text.report_text(report, report.left_out(finished))
    }
    :json => json.encode(Report(finished)) + "\n"
    :log => text.log_text(finished.events)
  }
}

fn simulate_night(given: Scenario, format: Format) -> Text {
  claim result == night_output(night.run(given), format)

  night_output(night.run(given), format)
}

fn simulate_season(given: Season, only: NightNumber?, format: Format) -> Text {
  claim fails == (only is some(number) and number > given.nights.size)
  claim if succeeds {
    if only is some(number) {
      result == night_output(run_night(given, number), format)
    } else if format is :json {
      result.ends_with("\n") and json.spells(result.bytes[..result.size - 1], SeasonReport(given))
    } else {
      result == text.season_text(SeasonReport(given), given)
    }
  }

  if only is some(number) {
    if number > given.nights.size { fail NoSuchNight { last: given.nights.size } }
    return night_output(run_night(given, number), format)
  }

  report = SeasonReport(given)
  if format is :json { json.encode(report) + "\n" } else { text.season_text(report, given) }
}

fn output_of(command: Command) -> Text {
  claim if succeeds and command is :run(options) {
    any simulate_night(given, format) returned output {
      output == result
        and format == options.format
        and any scenario.parse(_) returned parsed { parsed == given }
    }
  }

  claim if succeeds and command is :season(options) {
    any simulate_season(given, only, format) returned output {
      output == result
        and only == options.night
        and format == options.format
        and any season.parse(_) returned parsed { parsed == given }
    }
  }

  match command {
    :invent(options) => {
      recipe = Recipe {
        seed: options.seed,
        posts: options.posts,
        birds: options.birds,
        crashes: options.crashes,
      }

      made = match options.nights {
        some(nights) => json.encode(invent_season(recipe, nights))
        none => json.encode(invent(recipe))
      }

      json.pretty(made) + "\n"
    }
    :run(options) => {
      input = io.reader_or_stdin(options.file?.path()).read_all()
      simulate_night(scenario.parse(input), options.format)
    }
    :season(options) => {
      input = io.reader_or_stdin(options.file?.path()).read_all()
      simulate_season(season.parse(input), options.night, options.format)
    }
  }
}

fn main() -> u8 {
  // It prints the output of the command that it was given, and nothing else.
  claim after cli.read<Options>(_, _, _, _, _) returned given { output_of(given.command) called }
  claim if result == 0 and output_of called {
    any output_of(_) returned output { io.printed() == output.bytes }
  }

  options = cli.read<Options>("seabirds") catch e { return cli.report(e) }
  output = output_of(options.command) catch e {
    input = if options.command is :season(_) { "season" } else { "scenario" }
    return match e {
      json.Error(problem) => io.report(1, "seabirds: bad {input}: {problem}")
      NoSuchNight(missing) => io.report(2, "seabirds: the season ends with night {missing.last}")
      io.Error(problem) => io.report(2, "seabirds: {problem}")
    }
  }

  io.with_stdout(add => add(output)) catch e {
    return io.report(3, "seabirds: the output is incomplete: {e}")
  }

  0
}
