// gpaxos [FILE]
//
// Reads a list of commands, has simulated nodes agree on them, and prints what they learned.
import cli
import io
import system
import ./giving_up { find_obstacle }
import ./problem { Problem }
import ./quorums { Quorums }
import ./report
import ./simulation { AtLeastOne, Percent, Settings }

// Simulates Generalized Paxos on the commands in FILE, or in standard input. It has lines such as
// "commands: a b c" and "commute: a b".
// A comment begins at a # that's first on its line or follows a space. A name can't have a #.
// Only spaces separate names, so a,b,c is one name. A name can't begin or end with a comma.
data Options {
  file: cli.File?,
  acceptors: AtLeastOne = 5,  // the number of acceptors
  learners: AtLeastOne = 2,   // the number of learners
  fast: Int?,                 // the size of a fast round's quorum (about three quarters by default)
  recovery: Int?,             // the size of a recovery round's quorum (a majority by default)
  seed: Int = 1,              // decides all that's random
  delay: AtLeastOne = 5,      // a message takes from 1 to this many ticks
  gap: u16 = 2,               // the ticks between one command and the next
  loss: Percent = 0,          // the percentage of messages that are lost
  down: u16 = 0,              // this many of the last acceptors never answer
  retries: u16 = 1000,        // give up after this many retries in a row that teach nothing
  steps: Bool,                // also draw a learner's history each time that it grows
  explain: Bool,              // also show the working behind each step of the story
  quiet: Bool,                // print only the outcome
} where down <= acceptors, "--down is above --acceptors"

Options is cli.Cli { file as "FILE", quiet as "-q --quiet" }

fn Options.settings(self) -> Settings {
  Settings {
    acceptors: @acceptors,
    quorums: Quorums.choose(@acceptors, @fast, @recovery),
    learners: @learners,
    seed: @seed,
    delay: @delay,
    gap: @gap,
    loss: @loss,
    down: @down,
    retries: @retries,
    explains: @explain and not @quiet,
  }
}

type BadInput { message: Text }

fn read_problem(file: cli.File?, acceptor_count: Int) -> Problem {
  input = io.reader_or_stdin(file?.path()).read_all() catch e { fail BadInput { message: "{e}" } }
  text = input.utf8() else fail BadInput { message: "the input isn't UTF-8" }
  problem.parse(text, acceptor_count) catch line {
    fail BadInput { message: "line {line.number}: {line.mistake.message()}" }
  }
}

fn report_error(exit_code: u8, message: Str) -> u8 {
  io.report(exit_code, "gpaxos: {system.unquoted_line(message)}")
}

fn main() -> u8 {
  options = cli.read<Options>("gpaxos") catch e { return cli.report(e) }
  settings = options.settings() catch bad {
    return cli.report(cli.invalid("gpaxos", bad.message(options.acceptors)))
  }

  given = read_problem(options.file, options.acceptors) catch e {
    return report_error(2, e.message)
  }

  run = simulation.run(given, settings)
  io.with_stdout(add => {
    if not options.quiet {
      report.print_story(run, given.names, options.steps, text => add(text))
    }

    report.print_outcome(run, given.names, text => add(text))
  }) catch e {
    return report_error(3, "the output is incomplete: {e.text()}")
  }

  if run.cluster.learners.any(learner => learner.learned.size() < given.names.size) {
    return report_error(1, find_obstacle(settings, run.cluster.coordinator.round).message())
  }

  0
}
