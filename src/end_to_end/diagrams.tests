// The diagrams and the counts, and what --steps and --quiet add or leave out.
import server/scenarios { CommandResult, run_command }
import ../diagram
import ../history { History }
import ../main { Handful, bank, transcript, with_tool }
import ../problem
import ../quorums { Quorums }
import ../simulation { Percent }
import ./giving_up { expected_blame, out_of_retries }

test "each learner's history is drawn, and --quiet leaves out the story" with scenarios {
  with_tool(() => {
    output = run_command("bank --quiet --learners 3").stdout
    expect output.starts_with("L1 learned [")
    expect output.count("L3 learned [") == 1 and output.count("●") == 12
  })
}

test "--steps draws each history on the way" with scenarios {
  with_tool(() => {
    output = run_command("--steps --acceptors 1 --learners 1 --delay 1", input: "commands: a b")
    expect output.stdout.contains("L1 learns [a], a quorum's common prefix\n\n            ●  a\n\n")
    expect output.stdout.count("●") == 1 + 2 + 2
  })
}

test "--steps draws once for a vote that completes several quorums" with scenarios {
  with_tool(() => {
    input = "commands: a b c\ncommute: a b c\n"
    expect run_command("--acceptors 4 --learners 1 --loss 20 --seed 536 --steps", input: input)
      == CommandResult { stdout: transcript("several_quorums_with_steps") }
  })
}

test "--steps adds nothing to --quiet, and a diagram's lines may cross" with scenarios {
  with_tool(() => {
    output = """
      L1 learned [a b c d e]

        ●        a
        │
        │ ●      b
        │ │
        │ │ ●    c
        │ │ │
        ├─│─┼─●  d  after a, c
        │ │ │
        ●─┴─╯    e  after a, b, c

      0 collisions, 0 timeouts.

      """
    input = "commands: a b c d e\ncommute: a b c\ncommute: b d\ncommute: d e\n"
    expect run_command("--quiet --steps --learners 1 --delay 1", input: input)
      == CommandResult { stdout: output }
  })
}

test "learners that end apart each get their own diagram, and the run ends with 1" with scenarios {
  with_tool(() => {
    outcome = """
      L1 learned [a]

        ●  a

      L2 learned [a b]

        ●  a

        ●  b

      0 collisions, 0 timeouts.

      """
    input = "commands: a b\ncommute: a b\n"
    expect run_command("-q --acceptors 3 --loss 20 --retries 0 --seed 5", input: input)
      == CommandResult { exit_code: 1, stdout: outcome, stderr: out_of_retries }
  })
}

// The diagram of a history of the bank's commands, such as "open bob", and a blank line after it.
fn bank_diagram(spelling: Str, margin: Size) -> Text {
  given = problem.parse(bank)
  commands: List<Size> =
    spelling.words().map(name => given.names.find(name) else panic("not a command"))
  if commands.is_empty() { return "" }
  rows = diagram.draw(History.of(commands), given.conflicts, given.names).lines()
  rows.map(row => "{"{" ".repeat(margin)}{row}".trim_end()}\n").join("") + "\n"
}

// Works out the rest of the output from the story, and returns how many commands each learner has.
fn check_outcome(acceptors: Handful, retries: Int, loss: Percent, seed: Int) -> List<Int> {
  options = "--acceptors {acceptors} --retries {retries} --loss {loss} --seed {seed}"
  command = "bank --learners 3 {options}"
  outcome = run_command(command)
  (story, _) = outcome.stdout.cut_text("L1 learned ")
  var learned = List.filled(3, Text("")), with_steps = ""
  for line in story.lines() {
    with_steps.add("{line}\n")
    (learner, some(rest)) = line.cut_text(" learns [") else continue
    (spelling, _) = rest.cut(']')
    learned[Int(learner[learner.size - 1] - '1')] = spelling
    with_steps.add("\n{bank_diagram(spelling, 12)}")
  }

  var ending = ""
  for at, spelling in learned {
    ending.add("L{at + 1} learned [{spelling}]\n\n{bank_diagram(spelling, 2)}")
  }

  ending.add("{story.count("COLLISION").with_noun("collision", "collisions")}, ")
  ending.add("{story.count("waited too long").with_noun("timeout", "timeouts")}.\n")
  sizes = learned.map(spelling => Int(spelling.words().count()))
  verdict = if sizes == [4, 4, 4] {
    CommandResult {}
  } else {
    blame = expected_blame(Quorums.usual(acceptors), up: acceptors, loss: loss, story: story)
    CommandResult { exit_code: 1, stderr: blame }
  }

  expect outcome == CommandResult { ..verdict, stdout: "{story}{ending}" }
  expect run_command("{command} --quiet") == CommandResult { ..verdict, stdout: ending }
  expect run_command("{command} --steps")
    == CommandResult { ..verdict, stdout: with_steps + ending }
  sizes
}

test "the diagrams, the counts and the exit code follow from the story" (
  acceptors: Handful,
  retries: Handful,
  loss: Percent,
  seed: u32,
) with scenarios {
  with_tool(() => { _ = check_outcome(acceptors, retries, loss, seed) })
}

test "in such runs, each learner is sometimes the only one left behind" with scenarios {
  with_tool(() => {
    runs =
      List.filled_by(100, seed => check_outcome(acceptors: 1, retries: 0, loss: 15, seed: seed))
    for behind in 0..3 {
      expect runs.any(sizes => sizes[behind] == 3 and sizes.sum() == 11)
    }
  })
}
