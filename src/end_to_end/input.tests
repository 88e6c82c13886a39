// Unusual input that the program accepts. What it refuses is in refusals.tests.
import server/scenarios { CommandResult, run_command }
import ../main { with_tool }

test "with no commands, nothing is learned" with scenarios {
  with_tool(() => {
    expect run_command("-q", input: "\u{feff}# Nothing yet\n")
      == CommandResult { stdout: "L1 learned []\n\nL2 learned []\n\n0 collisions, 0 timeouts.\n" }
  })
}

test "a comment doesn't hide the lines after it, if they end in a carriage return" with scenarios {
  with_tool(() => {
    expected = run_command("bank")
    expect run_command("", input: "commands: open ann bob interest  # A bank\rcommute: ann bob\r")
      == expected
    expect run_command("", input: "# A bank\rcommands: open ann bob interest\rcommute: ann bob\r")
      == expected
  })
}

test "a name may have a comma inside it, and a comment may have anything" with scenarios {
  with_tool(() => {
    output = """
      L1 learned [(1,2) x,y]

        ●  (1,2)
        │
        ●  x,y    after (1,2)

      0 collisions, 0 timeouts.

      """
    input = "#C#, F#\ncommands: (1,2) x,y\t# pay#1, pay#2\n"
    expect run_command("--quiet --delay 1 --learners 1", input: input)
      == CommandResult { stdout: output }
  })
}
