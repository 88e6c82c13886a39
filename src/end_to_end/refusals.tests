// Bad input and bad options, which end with 2.
import server/scenarios { CommandResult, run_command }
import ../main { with_tool }

fn refusal(message: Str) -> CommandResult {
  CommandResult { exit_code: 2, stderr: "gpaxos: {message}\n" }
}

test "bad input and bad options end with 2" with scenarios {
  with_tool(() => {
    expect run_command("x") == refusal("\"x\": no such file or folder")
    expect run_command("", input: "commands: a\ncommute: a b")
      == refusal("line 2: b isn't in a \"commands:\" line above")
    expect run_command("bank --acceptors 0")
      == refusal("--acceptors: has to be at least 1 (see --help)")

    expect run_command("bank --down 6") == refusal("--down is above --acceptors (see --help)")
    expect run_command("", input: "A6:")
      == refusal("line 1: there's no acceptor A6 (see --acceptors)")

    scenarios.write_file("binary", [u8(255)])
    expect run_command("binary") == refusal("the input isn't UTF-8")
  })
}

test "each mistake in a line is explained" with scenarios {
  with_tool(() => {
    expect run_command("", input: "a b")
      == refusal(`line 1: expected a line that starts with "commands:", "commute:" or "A1:"`)
    expect run_command("", input: "commands: \u{1b}")
      == refusal("line 1: a name has a character that can't be printed")
    expect run_command("", input: "commands: a a") == refusal("line 1: a is listed twice")
    expect run_command("", input: "commute:")
      == refusal(`line 1: "commute:" needs at least two commands`)
  })
}

test "a # that's joined to a word is refused" with scenarios {
  with_tool(() => {
    message = `"#" can't be part of a name, and a comment needs a space before it`
    expect run_command("", input: "commands: pay#1 pay#2 ship\n") == refusal("line 1: {message}")
    expect run_command("--quiet", input: "commands: a b c # fine\n\ncommute: a b#c\n")
      == refusal("line 3: {message}")
  })
}

test "a name that begins or ends with a comma is refused" with scenarios {
  with_tool(() => {
    message = "begins or ends with a comma, but only spaces separate names"
    expect run_command("", input: "commands: a, b, c\ncommute: a, b\n")
      == refusal("line 1: a, {message}")
    expect run_command("", input: "commands: a b\nA1: b ,a\n") == refusal("line 2: ,a {message}")
    expect run_command("", input: "commands: (1, 2) (2, 3)") == refusal("line 1: (1, {message}")
    expect run_command("", input: "commands: a , b\ncommute: a b#c")
      == refusal("line 1: , {message}")
  })
}

test "a refusal counts every kind of line ending" with scenarios {
  with_tool(() => {
    expect run_command("--acceptors 3", input: "commands: a b\r# a note\u{2028}A4: b a\n")
      == refusal("line 3: there's no acceptor A4 (see --acceptors)")
  })
}

test "a stray comma is told ahead of an unknown acceptor or an unlisted name" with scenarios {
  with_tool(() => {
    expect run_command("", input: "commands: a b\nA9: c a,\n")
      == refusal("line 2: a, begins or ends with a comma, but only spaces separate names")
  })
}

test "a size that's out of range is refused" with scenarios {
  with_tool(() => {
    expect run_command("--fast 6", input: "commands: a\n")
      == refusal("--fast has to be from 1 to 5, the number of acceptors (see --help)")
    expect run_command("--acceptors 3 --recovery 4", input: "commands: a\n")
      == refusal("--recovery has to be from 1 to 3, the number of acceptors (see --help)")
    for option in ["--fast", "--recovery"] {
      for size in [0, -1, 70_000] {
        expect run_command("bank {option} {size}")
          == refusal("{option} has to be from 1 to 5, the number of acceptors (see --help)")
      }
    }
  })
}

test "sizes that could let learners disagree are refused, before the input is read" with scenarios {
  with_tool(() => {
    expect run_command("missing --acceptors 4 --fast 4 --recovery 2") == refusal(
      "--recovery has to be at least 3 of 4, or two recovery quorums might share no acceptor (see --help)"
    )

    reason = "or two fast quorums and a recovery quorum might share no acceptor (see --help)"
    expect run_command("bank --fast 3")
      == refusal("--fast has to be at least 4 of 5 when --recovery is 3, {reason}")
    expect run_command("bank --fast 3 --recovery 4 --quiet")
      == refusal("--fast has to be at least 4 of 5 when --recovery is 4, {reason}")
    expect run_command("missing.txt --acceptors 7 --fast 4 --recovery 5")
      == refusal("--fast has to be at least 5 of 7 when --recovery is 5, {reason}")
  })
}

test "if both sizes are too small, only --recovery is told" with scenarios {
  with_tool(() => {
    expect run_command("--acceptors 6 --fast 1 --recovery 3", input: "commands: a\n") == refusal(
      "--recovery has to be at least 4 of 6, or two recovery quorums might share no acceptor (see --help)"
    )
  })
}
