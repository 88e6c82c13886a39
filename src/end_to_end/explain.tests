// The working that --explain adds to the story.
import server/scenarios { CommandResult, run_command }
import ../main { Handful, bank, early_interest, transcript, with_tool }
import ../simulation { Percent }

// A diagram is indented as the working is, but a blank line comes between them.
fn without_working(output: Str) -> Text {
  var rest = "", is_under_story = false
  for line in output.lines() {
    if line.starts_with(" ".repeat(12)) {
      if is_under_story { continue }
    } else {
      is_under_story = not line.is_empty()
    }

    rest.add("{line}\n")
  }

  rest
}

test "--explain adds only the working, and nothing with --quiet" (
  acceptors: Handful,
  retries: Handful,
  loss: Percent,
  seed: u32,
  draws_steps: Bool,
) with scenarios {
  with_tool(() => {
    options = "--acceptors {acceptors} --retries {retries} --loss {loss} --seed {seed}"
    command = "bank {options}{if draws_steps { " --steps" } else { "" }}"
    explained = run_command("{command} --explain")
    expect run_command(command)
      == CommandResult { ..explained, stdout: without_working(explained.stdout) }
    expect run_command("{command} --quiet --explain") == run_command("{command} --quiet")
  })
}

test "--explain adds nothing to --quiet" with scenarios {
  with_tool(() => {
    output = """
      L1 learned [open bob ann interest]

        ●    open
        │
        ├─●  ann       after open
        │ │
        ● │  bob       after open
        │ │
        ●─╯  interest  after ann, bob

      1 collision, 0 timeouts.

      """
    command = "--explain --acceptors 3 --learners 1 --quiet"
    expect run_command(command, input: early_interest) == CommandResult { stdout: output }
  })
}

test "--explain names each quorum, ahead of the diagram" with scenarios {
  with_tool(() => {
    command = "--explain --acceptors 4 --learners 1 --loss 20 --seed 536 --steps"
    expect run_command(command, input: "commands: a b c\ncommute: a b c\n")
      == CommandResult { stdout: transcript("several_quorums_explained") }
  })
}

test "--explain spells a learned prefix as its line does, and only explains a round's first request"
    with scenarios {
  with_tool(() => {
    expect run_command("--explain", input: bank)
      == CommandResult { stdout: transcript("bank_explained") }
  })
}

test "--explain spells a collision's meet in the first-named acceptor's order" with scenarios {
  with_tool(() => {
    command = "--explain --acceptors 3"
    expect run_command(command, input: early_interest)
      == CommandResult { stdout: transcript("early_interest_explained") }
  })
}

test "--explain lists the votes that a stalled command has" with scenarios {
  with_tool(() => {
    command = "--explain --down 2 --learners 1 --delay 1"
    expect run_command(command, input: "commands: a\n")
      == CommandResult { stdout: transcript("stalled_command") }
  })
}

test "--explain says when a command has no votes, and when an acceptor has accepted nothing"
    with scenarios {
  with_tool(() => {
    command = "--explain --acceptors 3 --learners 1 --loss 50 --delay 2 --seed 1700"
    expect run_command(command, input: "commands: a b\n")
      == CommandResult { stdout: transcript("no_votes") }
  })
}

test "--explain shows what a recovery keeps as a join of meets" with scenarios {
  with_tool(() => {
    command = "--explain --acceptors 4 --learners 1 --delay 1"
    expect run_command(
      command,
      input: "commands: a b x\ncommute: a b\nA1: a x b\nA2: b x a\nA3: a b x\nA4: a b x\n",
    ) == CommandResult { stdout: transcript("kept_join") }
  })
}

test "--explain counts only the promised votes from the latest round" with scenarios {
  with_tool(() => {
    command = "--explain --acceptors 3 --learners 1 --loss 50 --delay 2 --seed 800"
    expect run_command(command, input: "commands: a b\n")
      == CommandResult { stdout: transcript("promises_from_two_rounds") }
  })
}
