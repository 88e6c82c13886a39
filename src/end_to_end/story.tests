// The story: its first line, its collisions, and how it tells what a learner learns.
import server/scenarios { CommandResult, run_command }
import ../main { bank, early_interest, lines_of_learning, transcript, with_tool }
import ../simulation { AtLeastOne }

test "the story of a run, and then its diagram" with scenarios {
  with_tool(() => {
    expect run_command("--acceptors 1 --learners 1 --delay 1", input: "commands: a b")
      == CommandResult { stdout: transcript("one_acceptor") }
  })
}

fn heading_of(options: Str) -> Text { run_command("bank {options}").stdout.lines()[0] }

test "the first line has the sizes in use" with scenarios {
  with_tool(() => {
    expect heading_of("--acceptors 9 --fast 5 --recovery 9")
      == "Of 9 acceptors, a fast round needs 5 and a recovery round needs 9."
    expect heading_of("--acceptors 9 --recovery 9 --down 4 --retries 3")
      == "Of 9 acceptors, a fast round needs 7 and a recovery round needs 9."
    expect heading_of("--acceptors 9 --fast 9")
      == "Of 9 acceptors, a fast round needs 9 and a recovery round needs 5."
  })
}

test "the first line writes 1200 as it was typed" with scenarios {
  with_tool(() => {
    output = """
      Of 1200 acceptors, a fast round needs 1100 and a recovery round needs 601.

      tick

      L1 learned []

      0 collisions, 0 timeouts.

      """
    expect run_command("--acceptors 1200 --fast 1100 --learners 1", input: "")
      == CommandResult { stdout: output }
  })
}

test "the first line has all three numbers as they were typed" (acceptors: AtLeastOne)
    with scenarios {
  with_tool(() => {
    story = run_command("--acceptors {acceptors} --fast {acceptors} --recovery {acceptors}").stdout
    nodes = if acceptors == 1 { Text("1 acceptor") } else { "{acceptors} acceptors" }
    expect story.lines()[0]
      == "Of {nodes}, a fast round needs {acceptors} and a recovery round needs {acceptors}."
  })
}

test "chosen orders collide only if they reorder conflicting commands" with scenarios {
  with_tool(() => {
    command = "--acceptors 2 --learners 1 --delay 1"
    swapped = "{bank}A1: open ann bob interest\nA2: open bob ann interest\n"
    expect run_command(command, input: swapped).stdout.ends_with("\n0 collisions, 0 timeouts.\n")

    crossed = "{bank}A1: open ann bob interest\nA2: open bob interest ann\n"
    story = run_command(command, input: crossed).stdout
    expect story.contains(
      "C sees a COLLISION (A2 puts interest before ann, A1 the reverse), and prepares recovery round 1"
    )
    expect story.contains("C asks for [open bob ann interest] in recovery round 1")
    expect story.ends_with("\n1 collision, 0 timeouts.\n")
  })
}

test "a history that no quorum shares is told as a join of the quorums' prefixes" with scenarios {
  with_tool(() => {
    input = "commands: a b\ncommute: a b\n"
    expect run_command("--acceptors 4 --learners 1 --loss 20 --seed 37", input: input)
      == CommandResult { stdout: transcript("joined_prefixes") }
  })
}

test "a quorum's prefix is told without what other quorums share" with scenarios {
  with_tool(() => {
    expect lines_of_learning("--seed 43", early_interest) == [
      "2      L1 learns [open], a quorum's common prefix",
      "3      L1 learns [open bob], a quorum's common prefix",
      "3      L2 learns [open], a quorum's common prefix",
      "5      L2 learns [open ann], a quorum's common prefix",
      "5      L2 learns [open ann bob] = [open ann] ⊔ [open bob], joining a quorum's common prefix",
      "5      L1 learns [open bob ann] = [open bob] ⊔ [open ann], joining a quorum's common prefix",
      "14      L2 learns [open ann bob interest], a quorum's common prefix",
      "14      L1 learns [open bob ann interest], a quorum's common prefix",
    ]
  })
}

test "a quorum's prefix stops where its votes order a conflict differently" with scenarios {
  with_tool(() => {
    input = "commands: a b x\ncommute: a b\nA1: a x b\nA2: b x a\nA3: a b x\nA4: a b x\n"
    expect lines_of_learning("--acceptors 4 --learners 1 --delay 1", input) == [
      "1      L1 learns [a], a quorum's common prefix",
      "1      L1 learns [a b] = [a] ⊔ [b], joining a quorum's common prefix",
      "5      L1 learns [a b x], a quorum's common prefix",
    ]
  })
}

test "a join starts with what the learner knew, unless that's nothing" with scenarios {
  with_tool(() => {
    input = "commands: a b c\ncommute: a b c\n"
    expect lines_of_learning("--acceptors 4 --learners 1 --loss 20 --seed 657", input) == [
      "8      L1 learns [a b] = [a] ⊔ [b], joining 2 quorums' common prefixes",
      "12      L1 learns [a b c] = [a b] ⊔ [c], joining a quorum's common prefix",
    ]
  })
}

test "prefixes are listed as their new commands stand in the arriving vote" with scenarios {
  with_tool(() => {
    input = "commands: a b c\ncommute: a b c\n"
    expect lines_of_learning("--acceptors 4 --learners 1 --loss 20 --seed 510", input) == [
      "11      L1 learns [b], a quorum's common prefix",
      "17      L1 learns [b c a] = [b] ⊔ [c] ⊔ [a], joining 2 quorums' common prefixes",
    ]
  })
}

test "a prefix is told whole, with the commands that were known" with scenarios {
  with_tool(() => {
    input = "commands: a b\ncommute: a b\nA1: a b\nA2: b a\nA3: a b\n"
    expect lines_of_learning("--acceptors 3 --learners 1 --delay 1", input) == [
      "1      L1 learns [a], a quorum's common prefix",
      "1      L1 learns [a b], a quorum's common prefix",
    ]
  })
}
