// These tests run the real main on a simulated machine.
import server/scenarios { CommandResult, run_command, start_command }

const bank = "commands: open ann bob interest\ncommute: ann bob\n"

fn with_tool(scene: fn()) {
  scenarios.run(main, autostart: false, files: [("bank", bank)], scene)
}

test "the story of a run, and then its diagram" with scenarios {
  with_tool(() => {
    story = """
      Of 1 acceptor, a fast round needs 1 and a recovery round needs 1.

      tick
         0  a client proposes a
         1    A1 accepts [a] in round 0
         2  a client proposes b
         2      L1 learns [a], a quorum's common prefix
         3    A1 accepts [a b] in round 0
         4      L1 learns [a b], a quorum's common prefix

      L1 learned [a b]

        ●  a
        │
        ●  b  after a

      0 collisions, 0 timeouts.

      """
    expect run_command("--acceptors 1 --learners 1 --delay 1", input: "commands: a b")
      == CommandResult { stdout: story }
  })
}

test "each learner's history is drawn, and --quiet leaves out the story" with scenarios {
  with_tool(() => {
    output = run_command("bank --quiet --learners 3").stdout
    expect output.starts_with("L1 learned [")
    expect output.count("L3 learned [") == 1 and output.count("●") == 12
  })
}

test "--steps draws each history on the way" with scenarios {
  with_tool(() => {
    output = run_command("--steps --acceptors 1 --learners 1 --delay 1", input: "commands: a b")
    expect output.stdout.contains("L1 learns [a], a quorum's common prefix\n\n            ●  a\n\n")
    expect output.stdout.count("●") == 1 + 2 + 2
  })
}

test "chosen orders collide only if they reorder conflicting commands" with scenarios {
  with_tool(() => {
    command = "--acceptors 2 --learners 1 --delay 1"
    swapped = "{bank}A1: open ann bob interest\nA2: open bob ann interest\n"
    expect run_command(command, input: swapped).stdout.ends_with("\n0 collisions, 0 timeouts.\n")

    crossed = "{bank}A1: open ann bob interest\nA2: open bob interest ann\n"
    story = run_command(command, input: crossed).stdout
    expect story.contains(
      "C sees a COLLISION (A2 puts interest before ann, A1 the reverse), and prepares recovery round 1"
    )
    expect story.contains("C asks for [open bob ann interest] in recovery round 1")
    expect story.ends_with("\n1 collision, 0 timeouts.\n")
  })
}

test "with no commands, nothing is learned" with scenarios {
  with_tool(() => {
    expect run_command("-q", input: "\u{feff}# Nothing yet\n")
      == CommandResult { stdout: "L1 learned []\n\nL2 learned []\n\n0 collisions, 0 timeouts.\n" }
  })
}

test "a majority is enough to learn, and without one the run gives up with 1" with scenarios {
  with_tool(() => {
    enough = run_command("--down 2", input: "commands: a")
    expect enough.exit_code == 0
    expect enough.stdout.contains("C has waited too long for a, and prepares recovery round 1")

    expect run_command("--down 3 -q --learners 1", input: "commands: a") == CommandResult {
      exit_code: 1,
      stdout: "L1 learned []\n\n0 collisions, 1 timeout.\n",
      stderr: "gpaxos: gave up before every command was learned (see --retries)\n",
    }

    expect run_command("bank --loss 100").exit_code == 1
  })
}

fn refusal(message: Str) -> CommandResult {
  CommandResult { exit_code: 2, stderr: "gpaxos: {message}\n" }
}

test "bad input and bad options end with 2" with scenarios {
  with_tool(() => {
    expect run_command("x") == refusal("\"x\": no such file or folder")
    expect run_command("", input: "commands: a\ncommute: a b")
      == refusal("line 2: b isn't in a \"commands:\" line above")
    expect run_command("bank --acceptors 0")
      == refusal("--acceptors: has to be at least 1 (see --help)")

    expect run_command("bank --down 6") == refusal("--down is above --acceptors (see --help)")
    expect run_command("", input: "A6:")
      == refusal("line 1: there's no acceptor A6 (see --acceptors)")

    scenarios.write_file("binary", [u8(255)])
    expect run_command("binary") == refusal("the input isn't UTF-8")
  })
}

test "a reader that goes away ends the tool with 141" with scenarios {
  with_tool(() => {
    process = start_command("bank")
    process.close_output()
    expect process.wait_for_exit(1m) == 141
  })
}
