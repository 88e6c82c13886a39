// Unusual input that the program accepts. What it refuses is in refusals.tests.
import server/scenarios { CommandResult, run_command }
import ../main { transcript, with_tool }

test "with no commands, nothing is learned" with scenarios {
  with_tool(() => {
    expect run_command("-q", input: "\u{feff}# Nothing yet\n")
      == CommandResult { stdout: "L1 learned []\n\nL2 learned []\n\n0 collisions, 0 timeouts.\n" }
  })
}

test "a comment doesn't hide the lines after it, if they end in a carriage return" with scenarios {
  with_tool(() => {
    expected = run_command("bank")
    expect run_command("", input: "commands: open ann bob interest  # A bank\rcommute: ann bob\r")
      == expected
    expect run_command("", input: "# A bank\rcommands: open ann bob interest\rcommute: ann bob\r")
      == expected
  })
}

test "a name may have a comma inside it, and a comment may have anything" with scenarios {
  with_tool(() => {
    output = """
      L1 learned [(1,2) x,y]

        ●  (1,2)
        │
        ●  x,y    after (1,2)

      0 collisions, 0 timeouts.

      """
    input = "#C#, F#\ncommands: (1,2) x,y\t# pay#1, pay#2\n"
    expect run_command("--quiet --delay 1 --learners 1", input: input)
      == CommandResult { stdout: output }
  })
}

test "a file may have a byte order mark, CR LF, a no-break space and wide names" with scenarios {
  with_tool(() => {
    file = "\u{feff}commands: 茶\r\ncommands: lemon\u{a0}砂糖\r\ncommute: 砂糖 lemon\r\n"
    scenarios.write_file("tea.txt", file)
    expect run_command("tea.txt --acceptors 1 --learners 1 --delay 1")
      == CommandResult { stdout: transcript("tea") }
  })
}
