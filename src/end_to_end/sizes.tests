// Runs with the quorum sizes that --fast and --recovery choose. Bad sizes are in refusals.tests.
import server/scenarios { CommandResult, run_command }
import ../main { Handful, three_against_two, transcript, with_tool }
import ../simulation { Percent }

test "giving the usual sizes changes nothing" (
  acceptors: Handful,
  retries: Handful,
  loss: Percent,
  seed: u32,
) with scenarios {
  with_tool(() => {
    command =
      "bank --explain --acceptors {acceptors} --retries {retries} --loss {loss} --seed {seed}"
    fast = "--fast {[1, 2, 3, 3, 4, 5][acceptors - 1]}"
    recovery = "--recovery {[1, 2, 2, 3, 3, 4][acceptors - 1]}"
    plain = run_command(command)
    for sizes in [fast, recovery, "{fast} {recovery}"] {
      expect run_command("{command} {sizes}") == plain
    }
  })
}

test "with --fast 5, a learner needs every acceptor's vote" with scenarios {
  with_tool(() => {
    command = "--fast 5 --learners 1 --delay 1 --explain"
    expect run_command(
      command,
      input: "commands: a b\ncommute: a b\nA1: b a\nA2: a b\nA3: a b\nA4: a b\nA5: a b\n",
    ) == CommandResult { stdout: transcript("fast_5") }
  })
}

test "a timeout counts votes against --fast" with scenarios {
  with_tool(() => {
    command = "--fast 5 --down 1 --learners 1 --delay 1 --explain"
    expect run_command(command, input: "commands: a\n")
      == CommandResult { stdout: transcript("fast_5_timeout") }
  })
}

test "a fast quorum may be the smaller, and a recovery then waits for its own" with scenarios {
  with_tool(() => {
    command = "--fast 3 --recovery 5 --learners 1 --delay 1 --explain"
    expect run_command(command, input: three_against_two)
      == CommandResult { stdout: transcript("fast_3_recovery_5") }
  })
}

test "with --recovery 4, C keeps what's common to 3 of its 4 promises" with scenarios {
  with_tool(() => {
    command = "--recovery 4 --learners 1 --delay 1 --explain"
    expect run_command(command, input: three_against_two)
      == CommandResult { stdout: transcript("recovery_4") }
  })
}

test "a fast round can learn with too few up for a recovery round" with scenarios {
  with_tool(() => {
    command = "--fast 3 --recovery 5 --down 2 --learners 1 --delay 1"
    expect run_command(command, input: "commands: a b\n")
      == CommandResult { stdout: transcript("only_a_fast_quorum_up") }
  })
}
