// The command line. This is the only module that reads or prints anything.
import cli
import io
import json
import ./invent { PostCount, Recipe, invent }
import ./night
import ./report { Report }
import ./scenario { Scenario }
import ./text

// Simulates listening posts that hand seabirds' tracks along a coast.
data Options { command: Command }

type Command =
  | invent(Invent)  // print a made-up scenario
  | run(Run)        // simulate a scenario, and print the count, the tracks and the energy used

data Invent { seed: Int = 1, posts: PostCount = 13, birds: Size = 8, crashes: Size = 3 }

data Run {
  file: cli.FileOrDash?,   // the scenario, or else standard input
  format: Format = :text,  // log lists what each post did
}

type Format = text | json | log

Options is cli.Cli { command as "COMMAND" }
Invent is cli.Cli
Run is cli.Cli { file as "FILE", format as "--format" }

fn simulate_night(given: Scenario, format: Format) -> Text {
  claim match format {
    :text => result == text.report_text(Report(night.run(given)))
    :json => result.ends_with("\n")
      and json.spells(result.bytes[..result.size - 1], Report(night.run(given)))
    :log => result == text.log_text(night.run(given).events)
  }

  finished = night.run(given)
  match format {
    :text => text.report_text(Report(finished))
    :json => json.encode(Report(finished)) + "\n"
    :log => text.log_text(finished.events)
  }
}

fn output_of(command: Command) -> Text {
  claim if succeeds and command is :run(options) {
    any simulate_night(given, format) returned output {
      output == result
        and format == options.format
        and any scenario.parse(_) returned parsed { parsed == given }
    }
  }

  match command {
    :invent(options) => {
      recipe = Recipe {
        seed: options.seed,
        posts: options.posts,
        birds: options.birds,
        crashes: options.crashes,
      }

      json.pretty(json.encode(invent(recipe))) + "\n"
    }
    :run(options) => {
      input = io.reader_or_stdin(options.file?.path()).read_all()
      simulate_night(scenario.parse(input), options.format)
    }
  }
}

fn main() -> u8 {
  // It prints the output of the command that it was given, and nothing else.
  claim after cli.read<Options>(_, _, _, _, _) returned given { output_of(given.command) called }
  claim if result == 0 and output_of called {
    any output_of(_) returned output { io.printed() == output.bytes }
  }

  options = cli.read<Options>("seabirds") catch e { return cli.report(e) }
  output = output_of(options.command) catch e {
    return match e {
      json.Error(problem) => io.report(1, "seabirds: bad scenario: {problem}")
      io.Error(problem) => io.report(2, "seabirds: {problem}")
    }
  }

  io.with_stdout(add => add(output)) catch e {
    return io.report(3, "seabirds: the output is incomplete: {e}")
  }

  0
}
