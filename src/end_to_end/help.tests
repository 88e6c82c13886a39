// What --help has to mention.
import server/scenarios { run_command }
import ../main { with_tool }

test "the help gives the rules for comments and commas" with scenarios {
  with_tool(() => {
    help = run_command("--help").stdout
    expect help.contains("a # that's first on its line or follows a space")
    expect help.contains("can't begin or end with a comma") and help.contains("a,b,c is one name")
  })
}

test "the help has --explain" with scenarios {
  with_tool(() => { expect run_command("--help").stdout.contains("--explain") })
}

test "the help has --fast and --recovery" with scenarios {
  with_tool(() => {
    help = run_command("--help").stdout
    expect help.contains("--fast N") and help.contains("--recovery N")
  })
}
