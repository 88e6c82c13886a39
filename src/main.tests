// Runs the real main on a simulated machine. The tests that do so are in end_to_end/, with a file
// for each subject, and this file has what they share.
import server/scenarios { run_command, start_command }

pub const bank = "commands: open ann bob interest\ncommute: ann bob\n"

pub const early_interest =
  "{bank}A1: open ann bob interest\nA2: open bob ann interest\nA3: open bob interest ann\n"

pub const three_against_two = "commands: a b\nA1: a b\nA2: a b\nA3: a b\nA4: b a\nA5: b a\n"

pub type Handful = Int where 1 <= it <= 6

pub fn with_tool(scene: fn()) {
  scenarios.run(main, autostart: false, files: [("bank", bank)], scene)
}

const transcripts = embed "end_to_end/transcripts/"

// All that a run should print, where that's too long to have in its test.
pub fn transcript(name: Str) -> Text {
  (_, bytes) = transcripts.first_where(((file, _)) => file == "{name}.txt")
    else panic("there's no such transcript")
  bytes.utf8() else panic("the transcript isn't UTF-8")
}

pub fn lines_of_learning(command: Str, input: Str) -> List<Text> {
  outcome = run_command(command, input: input)
  expect outcome.exit_code == 0
  outcome.stdout.lines().filter(line => line.contains(" learns ")).map(line => Text(line.trim()))
}

test "a reader that goes away ends the tool with 141" with scenarios {
  with_tool(() => {
    process = start_command("bank")
    process.close_output()
    expect process.wait_for_exit(1m) == 141
  })
}
