// These tests run the real main on a simulated machine.
import server/scenarios { CommandResult, run_command, start_command }
import ./diagram
import ./history { History }

const bank = "commands: open ann bob interest\ncommute: ann bob\n"

fn with_tool(scene: fn()) {
  scenarios.run(main, autostart: false, files: [("bank", bank)], scene)
}

const transcripts = embed "end_to_end/transcripts/"

// All that a run should print, where that's too long to have in its test.
fn transcript(name: Str) -> Text {
  (_, bytes) = transcripts.first_where(((file, _)) => file == "{name}.txt")
    else panic("there's no such transcript")
  bytes.utf8() else panic("the transcript isn't UTF-8")
}

test "the story of a run, and then its diagram" with scenarios {
  with_tool(() => {
    expect run_command("--acceptors 1 --learners 1 --delay 1", input: "commands: a b")
      == CommandResult { stdout: transcript("one_acceptor") }
  })
}

test "each learner's history is drawn, and --quiet leaves out the story" with scenarios {
  with_tool(() => {
    output = run_command("bank --quiet --learners 3").stdout
    expect output.starts_with("L1 learned [")
    expect output.count("L3 learned [") == 1 and output.count("●") == 12
  })
}

test "--steps draws each history on the way" with scenarios {
  with_tool(() => {
    output = run_command("--steps --acceptors 1 --learners 1 --delay 1", input: "commands: a b")
    expect output.stdout.contains("L1 learns [a], a quorum's common prefix\n\n            ●  a\n\n")
    expect output.stdout.count("●") == 1 + 2 + 2
  })
}

test "chosen orders collide only if they reorder conflicting commands" with scenarios {
  with_tool(() => {
    command = "--acceptors 2 --learners 1 --delay 1"
    swapped = "{bank}A1: open ann bob interest\nA2: open bob ann interest\n"
    expect run_command(command, input: swapped).stdout.ends_with("\n0 collisions, 0 timeouts.\n")

    crossed = "{bank}A1: open ann bob interest\nA2: open bob interest ann\n"
    story = run_command(command, input: crossed).stdout
    expect story.contains(
      "C sees a COLLISION (A2 puts interest before ann, A1 the reverse), and prepares recovery round 1"
    )
    expect story.contains("C asks for [open bob ann interest] in recovery round 1")
    expect story.ends_with("\n1 collision, 0 timeouts.\n")
  })
}

test "a history that no quorum shares is told as a join of the quorums' prefixes" with scenarios {
  with_tool(() => {
    input = "commands: a b\ncommute: a b\n"
    expect run_command("--acceptors 4 --learners 1 --loss 20 --seed 37", input: input)
      == CommandResult { stdout: transcript("joined_prefixes") }
  })
}

fn lines_of_learning(command: Str, input: Str) -> List<Text> {
  outcome = run_command(command, input: input)
  expect outcome.exit_code == 0
  outcome.stdout.lines().filter(line => line.contains(" learns ")).map(line => Text(line.trim()))
}

test "a quorum's prefix is told without what other quorums share" with scenarios {
  with_tool(() => {
    input =
      "{bank}A1: open ann bob interest\nA2: open bob ann interest\nA3: open bob interest ann\n"
    expect lines_of_learning("--seed 43", input) == [
      "2      L1 learns [open], a quorum's common prefix",
      "3      L1 learns [open bob], a quorum's common prefix",
      "3      L2 learns [open], a quorum's common prefix",
      "5      L2 learns [open ann], a quorum's common prefix",
      "5      L2 learns [open ann bob] = [open ann] ⊔ [open bob], joining a quorum's common prefix",
      "5      L1 learns [open bob ann] = [open bob] ⊔ [open ann], joining a quorum's common prefix",
      "14      L2 learns [open ann bob interest], a quorum's common prefix",
      "14      L1 learns [open bob ann interest], a quorum's common prefix",
    ]
  })
}

test "a quorum's prefix stops where its votes order a conflict differently" with scenarios {
  with_tool(() => {
    input = "commands: a b x\ncommute: a b\nA1: a x b\nA2: b x a\nA3: a b x\nA4: a b x\n"
    expect lines_of_learning("--acceptors 4 --learners 1 --delay 1", input) == [
      "1      L1 learns [a], a quorum's common prefix",
      "1      L1 learns [a b] = [a] ⊔ [b], joining a quorum's common prefix",
      "5      L1 learns [a b x], a quorum's common prefix",
    ]
  })
}

test "a join starts with what the learner knew, unless that's nothing" with scenarios {
  with_tool(() => {
    input = "commands: a b c\ncommute: a b c\n"
    expect lines_of_learning("--acceptors 4 --learners 1 --loss 20 --seed 657", input) == [
      "8      L1 learns [a b] = [a] ⊔ [b], joining 2 quorums' common prefixes",
      "12      L1 learns [a b c] = [a b] ⊔ [c], joining a quorum's common prefix",
    ]
  })
}

test "prefixes are listed as their new commands stand in the arriving vote" with scenarios {
  with_tool(() => {
    input = "commands: a b c\ncommute: a b c\n"
    expect lines_of_learning("--acceptors 4 --learners 1 --loss 20 --seed 510", input) == [
      "11      L1 learns [b], a quorum's common prefix",
      "17      L1 learns [b c a] = [b] ⊔ [c] ⊔ [a], joining 2 quorums' common prefixes",
    ]
  })
}

test "a prefix is told whole, with the commands that were known" with scenarios {
  with_tool(() => {
    input = "commands: a b\ncommute: a b\nA1: a b\nA2: b a\nA3: a b\n"
    expect lines_of_learning("--acceptors 3 --learners 1 --delay 1", input) == [
      "1      L1 learns [a], a quorum's common prefix",
      "1      L1 learns [a b], a quorum's common prefix",
    ]
  })
}

test "--steps draws once for a vote that completes several quorums" with scenarios {
  with_tool(() => {
    input = "commands: a b c\ncommute: a b c\n"
    expect run_command("--acceptors 4 --learners 1 --loss 20 --seed 536 --steps", input: input)
      == CommandResult { stdout: transcript("several_quorums_with_steps") }
  })
}

test "with no commands, nothing is learned" with scenarios {
  with_tool(() => {
    expect run_command("-q", input: "\u{feff}# Nothing yet\n")
      == CommandResult { stdout: "L1 learned []\n\nL2 learned []\n\n0 collisions, 0 timeouts.\n" }
  })
}

test "a comment doesn't hide the lines after it, if they end in a carriage return" with scenarios {
  with_tool(() => {
    expected = run_command("bank")
    expect run_command("", input: "commands: open ann bob interest  # A bank\rcommute: ann bob\r")
      == expected
    expect run_command("", input: "# A bank\rcommands: open ann bob interest\rcommute: ann bob\r")
      == expected
  })
}

const gave_up = "gpaxos: gave up before every command was learned"
const out_of_retries = "{gave_up} (see --retries)\n"
const all_lost = "{gave_up}: --loss 100 loses every message\n"

fn too_few_up(needed: Int, up: Int) -> Text {
  "{gave_up}: a recovery round needs {needed}, and --down leaves {up}\n"
}

test "a majority is enough to learn, and without one the run gives up with 1" with scenarios {
  with_tool(() => {
    enough = run_command("--down 2", input: "commands: a")
    expect enough.exit_code == 0
    expect enough.stdout.contains("C has waited too long for a, and prepares recovery round 1")

    expect run_command("--down 3 -q --learners 1", input: "commands: a") == CommandResult {
      exit_code: 1,
      stdout: "L1 learned []\n\n0 collisions, 1 timeout.\n",
      stderr: too_few_up(3, 2),
    }

    expect run_command("bank --loss 100").exit_code == 1
  })
}

test "once all is learned, a lost vote or request isn't sent again" with scenarios {
  with_tool(() => {
    unseen =
      run_command("--acceptors 4 --learners 1 --loss 30 --gap 7 --seed 137", input: "commands: a b")
    expect unseen.stdout.contains("A1 accepts [a b] in round 0")
    expect unseen.stdout.contains("A3 accepts [b] in round 0")
    expect unseen.exit_code == 0 and unseen.stdout.ends_with("\n0 collisions, 0 timeouts.\n")

    unfinished = run_command(
      "--acceptors 1 --learners 1 --loss 80 --delay 2 --seed 7851",
      input: "commands: a",
    )
    expect unfinished.stdout.contains("prepares recovery round 1")
    expect unfinished.exit_code == 0 and not unfinished.stdout.contains("C asks")
  })
}

test "the story gives both quorums, and it's the last acceptors that are down" with scenarios {
  with_tool(() => {
    story = run_command("bank --acceptors 7 --down 2").stdout
    expect story.starts_with("Of 7 acceptors, a fast round needs 6 and a recovery round needs 4.\n")
    for number in 1..=7 { expect story.contains("A{number} accepts") == (number <= 5) }
  })
}

test "by default, a run outlasts a network that loses nearly everything" with scenarios {
  with_tool(() => {
    command = "-q --acceptors 1 --learners 1 --loss 93"
    expect run_command(command, input: "commands: a").exit_code == 0
    expect run_command("{command} --retries 100", input: "commands: a").exit_code == 1
  })
}

test "learners that end apart each get their own diagram, and the run ends with 1" with scenarios {
  with_tool(() => {
    outcome = """
      L1 learned [a]

        ●  a

      L2 learned [a b]

        ●  a

        ●  b

      0 collisions, 0 timeouts.

      """
    input = "commands: a b\ncommute: a b\n"
    expect run_command("-q --acceptors 3 --loss 20 --retries 0 --seed 5", input: input)
      == CommandResult { exit_code: 1, stdout: outcome, stderr: out_of_retries }
  })
}

test "--retries counts afresh once something is learned" with scenarios {
  with_tool(() => {
    // Each command needs one retry, at ticks 11 and 51.
    input = "commands: a b\ncommute: a b\n"
    expect lines_of_learning("--acceptors 3 --loss 20 --gap 40 --retries 1 --seed 1", input) == [
      "6      L2 learns [a], a quorum's common prefix",
      "18      L1 learns [a], a quorum's common prefix",
      "47      L1 learns [a b], a quorum's common prefix",
      "56      L2 learns [a b], a quorum's common prefix",
    ]
  })
}

test "retries go on if the last one teaches something after all" with scenarios {
  with_tool(() => {
    // The third retry, at tick 9, starts a recovery round, which outlasts the wait for a fourth.
    command = "--acceptors 3 --delay 1 --loss 40 --retries 3 --seed 304"
    expect lines_of_learning(command, "commands: a") == [
      "13      L1 learns [a], a quorum's common prefix",
      "18      L2 learns [a], a quorum's common prefix",
    ]

    generated = "--acceptors 2 --learners 8 --delay 2 --gap 6 --loss 6 --retries 2 --seed 18"
    expect run_command(generated, input: "commands: a b c d").exit_code == 0
  })
}

// The diagram of a history of the bank's commands, such as "open bob", and a blank line after it.
fn bank_diagram(spelling: Str, margin: Size) -> Text {
  given = problem.parse(bank)
  commands: List<Size> =
    spelling.words().map(name => given.names.find(name) else panic("not a command"))
  if commands.is_empty() { return "" }
  rows = diagram.draw(History.of(commands), given.conflicts, given.names).lines()
  rows.map(row => "{"{" ".repeat(margin)}{row}".trim_end()}\n").join("") + "\n"
}

// Works out the rest of the output from the story, and returns how many commands each learner has.
fn check_outcome(options: Str) -> List<Int> {
  command = "bank --learners 3 {options}"
  outcome = run_command(command)
  (story, _) = outcome.stdout.cut_text("L1 learned ")
  var learned = List.filled(3, Text("")), with_steps = ""
  for line in story.lines() {
    with_steps.add("{line}\n")
    (learner, some(rest)) = line.cut_text(" learns [") else continue
    (spelling, _) = rest.cut(']')
    learned[Int(learner[learner.size - 1] - '1')] = spelling
    with_steps.add("\n{bank_diagram(spelling, 12)}")
  }

  var ending = ""
  for at, spelling in learned {
    ending.add("L{at + 1} learned [{spelling}]\n\n{bank_diagram(spelling, 2)}")
  }

  ending.add("{story.count("COLLISION").with_noun("collision", "collisions")}, ")
  ending.add("{story.count("waited too long").with_noun("timeout", "timeouts")}.\n")
  sizes = learned.map(spelling => Int(spelling.words().count()))
  verdict = if sizes == [4, 4, 4] {
    CommandResult {}
  } else if options.contains("--loss 100") {
    CommandResult { exit_code: 1, stderr: all_lost }
  } else {
    CommandResult { exit_code: 1, stderr: out_of_retries }
  }

  expect outcome == CommandResult { ..verdict, stdout: "{story}{ending}" }
  expect run_command("{command} --quiet") == CommandResult { ..verdict, stdout: ending }
  expect run_command("{command} --steps")
    == CommandResult { ..verdict, stdout: with_steps + ending }
  sizes
}

type Handful = Int where 1 <= it <= 6

test "the diagrams, the counts and the exit code follow from the story" (
  acceptors: Handful,
  retries: Handful,
  loss: Percent,
  seed: u32,
) with scenarios {
  with_tool(() => {
    _ = check_outcome("--acceptors {acceptors} --retries {retries} --loss {loss} --seed {seed}")
  })
}

test "in such runs, each learner is sometimes the only one left behind" with scenarios {
  with_tool(() => {
    runs = List.filled_by(
      100,
      seed => check_outcome("--acceptors 1 --retries 0 --loss 15 --seed {seed}"),
    )
    for behind in 0..3 {
      expect runs.any(sizes => sizes[behind] == 3 and sizes.sum() == 11)
    }
  })
}

// A diagram is indented as the working is, but a blank line comes between them.
fn without_working(output: Str) -> Text {
  var rest = "", is_under_story = false
  for line in output.lines() {
    if line.starts_with(" ".repeat(12)) {
      if is_under_story { continue }
    } else {
      is_under_story = not line.is_empty()
    }

    rest.add("{line}\n")
  }

  rest
}

test "--explain adds only the working, and nothing with --quiet" (
  acceptors: Handful,
  retries: Handful,
  loss: Percent,
  seed: u32,
  draws_steps: Bool,
) with scenarios {
  with_tool(() => {
    options = "--acceptors {acceptors} --retries {retries} --loss {loss} --seed {seed}"
    command = "bank {options}{if draws_steps { " --steps" } else { "" }}"
    explained = run_command("{command} --explain")
    expect run_command(command)
      == CommandResult { ..explained, stdout: without_working(explained.stdout) }
    expect run_command("{command} --quiet --explain") == run_command("{command} --quiet")
  })
}

fn refusal(message: Str) -> CommandResult {
  CommandResult { exit_code: 2, stderr: "gpaxos: {message}\n" }
}

test "bad input and bad options end with 2" with scenarios {
  with_tool(() => {
    expect run_command("x") == refusal("\"x\": no such file or folder")
    expect run_command("", input: "commands: a\ncommute: a b")
      == refusal("line 2: b isn't in a \"commands:\" line above")
    expect run_command("bank --acceptors 0")
      == refusal("--acceptors: has to be at least 1 (see --help)")

    expect run_command("bank --down 6") == refusal("--down is above --acceptors (see --help)")
    expect run_command("", input: "A6:")
      == refusal("line 1: there's no acceptor A6 (see --acceptors)")

    scenarios.write_file("binary", [u8(255)])
    expect run_command("binary") == refusal("the input isn't UTF-8")
  })
}

test "each mistake in a line is explained" with scenarios {
  with_tool(() => {
    expect run_command("", input: "a b")
      == refusal(`line 1: expected a line that starts with "commands:", "commute:" or "A1:"`)
    expect run_command("", input: "commands: \u{1b}")
      == refusal("line 1: a name has a character that can't be printed")
    expect run_command("", input: "commands: a a") == refusal("line 1: a is listed twice")
    expect run_command("", input: "commute:")
      == refusal(`line 1: "commute:" needs at least two commands`)
  })
}

test "a # that's joined to a word is refused" with scenarios {
  with_tool(() => {
    message = `"#" can't be part of a name, and a comment needs a space before it`
    expect run_command("", input: "commands: pay#1 pay#2 ship\n") == refusal("line 1: {message}")
    expect run_command("--quiet", input: "commands: a b c # fine\n\ncommute: a b#c\n")
      == refusal("line 3: {message}")
  })
}

test "a name that begins or ends with a comma is refused" with scenarios {
  with_tool(() => {
    message = "begins or ends with a comma, but only spaces separate names"
    expect run_command("", input: "commands: a, b, c\ncommute: a, b\n")
      == refusal("line 1: a, {message}")
    expect run_command("", input: "commands: a b\nA1: b ,a\n") == refusal("line 2: ,a {message}")
    expect run_command("", input: "commands: (1, 2) (2, 3)") == refusal("line 1: (1, {message}")
    expect run_command("", input: "commands: a , b\ncommute: a b#c")
      == refusal("line 1: , {message}")
  })
}

test "a name may have a comma inside it, and a comment may have anything" with scenarios {
  with_tool(() => {
    output = """
      L1 learned [(1,2) x,y]

        ●  (1,2)
        │
        ●  x,y    after (1,2)

      0 collisions, 0 timeouts.

      """
    input = "#C#, F#\ncommands: (1,2) x,y\t# pay#1, pay#2\n"
    expect run_command("--quiet --delay 1 --learners 1", input: input)
      == CommandResult { stdout: output }
  })
}

test "the help gives the rules for comments and commas" with scenarios {
  with_tool(() => {
    help = run_command("--help").stdout
    expect help.contains("a # that's first on its line or follows a space")
    expect help.contains("can't begin or end with a comma") and help.contains("a,b,c is one name")
  })
}

test "a reader that goes away ends the tool with 141" with scenarios {
  with_tool(() => {
    process = start_command("bank")
    process.close_output()
    expect process.wait_for_exit(1m) == 141
  })
}

test "the help has --explain" with scenarios {
  with_tool(() => { expect run_command("--help").stdout.contains("--explain") })
}

test "--explain shows what a recovery keeps as a join of meets" with scenarios {
  with_tool(() => {
    command = "--explain --acceptors 4 --learners 1 --delay 1"
    expect run_command(
      command,
      input: "commands: a b x\ncommute: a b\nA1: a x b\nA2: b x a\nA3: a b x\nA4: a b x\n",
    ) == CommandResult { stdout: transcript("kept_join") }
  })
}

test "--explain spells a learned prefix as its line does, and only explains a round's first request"
    with scenarios {
  with_tool(() => {
    command = "--explain"
    expect run_command(command, input: bank)
      == CommandResult { stdout: transcript("bank_explained") }
  })
}

const early_interest =
  "{bank}A1: open ann bob interest\nA2: open bob ann interest\nA3: open bob interest ann\n"

test "--explain spells a collision's meet in the first-named acceptor's order" with scenarios {
  with_tool(() => {
    command = "--explain --acceptors 3"
    expect run_command(command, input: early_interest)
      == CommandResult { stdout: transcript("early_interest_explained") }
  })
}

test "--explain names each quorum, ahead of the diagram" with scenarios {
  with_tool(() => {
    command = "--explain --acceptors 4 --learners 1 --loss 20 --seed 536 --steps"
    expect run_command(command, input: "commands: a b c\ncommute: a b c\n")
      == CommandResult { stdout: transcript("several_quorums_explained") }
  })
}

test "--explain lists the votes that a stalled command has" with scenarios {
  with_tool(() => {
    command = "--explain --down 2 --learners 1 --delay 1"
    expect run_command(command, input: "commands: a\n")
      == CommandResult { stdout: transcript("stalled_command") }
  })
}

test "--explain counts only the promised votes from the latest round" with scenarios {
  with_tool(() => {
    command = "--explain --acceptors 3 --learners 1 --loss 50 --delay 2 --seed 800"
    expect run_command(command, input: "commands: a b\n")
      == CommandResult { stdout: transcript("promises_from_two_rounds") }
  })
}

test "--explain says when a command has no votes, and when an acceptor has accepted nothing"
    with scenarios {
  with_tool(() => {
    command = "--explain --acceptors 3 --learners 1 --loss 50 --delay 2 --seed 1700"
    expect run_command(command, input: "commands: a b\n")
      == CommandResult { stdout: transcript("no_votes") }
  })
}

test "--explain adds nothing to --quiet" with scenarios {
  with_tool(() => {
    output = """
      L1 learned [open bob ann interest]

        ●    open
        │
        ├─●  ann       after open
        │ │
        ● │  bob       after open
        │ │
        ●─╯  interest  after ann, bob

      1 collision, 0 timeouts.

      """
    command = "--explain --acceptors 3 --learners 1 --quiet"
    expect run_command(command, input: early_interest) == CommandResult { stdout: output }
  })
}

test "the help has --fast and --recovery" with scenarios {
  with_tool(() => {
    help = run_command("--help").stdout
    expect help.contains("--fast N") and help.contains("--recovery N")
  })
}

fn heading_of(options: Str) -> Text { run_command("bank {options}").stdout.lines()[0] }

test "the first line has the sizes in use" with scenarios {
  with_tool(() => {
    expect heading_of("--acceptors 9 --fast 5 --recovery 9")
      == "Of 9 acceptors, a fast round needs 5 and a recovery round needs 9."
    expect heading_of("--acceptors 9 --recovery 9 --down 4 --retries 3")
      == "Of 9 acceptors, a fast round needs 7 and a recovery round needs 9."
    expect heading_of("--acceptors 9 --fast 9")
      == "Of 9 acceptors, a fast round needs 9 and a recovery round needs 5."
  })
}

test "the first line writes 1200 as it was typed" with scenarios {
  with_tool(() => {
    output = """
      Of 1200 acceptors, a fast round needs 1100 and a recovery round needs 601.

      tick

      L1 learned []

      0 collisions, 0 timeouts.

      """
    expect run_command("--acceptors 1200 --fast 1100 --learners 1", input: "")
      == CommandResult { stdout: output }
  })
}

test "the first line has all three numbers as they were typed" (acceptors: AtLeastOne)
    with scenarios {
  with_tool(() => {
    story = run_command("--acceptors {acceptors} --fast {acceptors} --recovery {acceptors}").stdout
    nodes = if acceptors == 1 { Text("1 acceptor") } else { "{acceptors} acceptors" }
    expect story.lines()[0]
      == "Of {nodes}, a fast round needs {acceptors} and a recovery round needs {acceptors}."
  })
}

test "a size that's out of range is refused" with scenarios {
  with_tool(() => {
    expect run_command("--fast 6", input: "commands: a\n")
      == refusal("--fast has to be from 1 to 5, the number of acceptors (see --help)")
    expect run_command("--acceptors 3 --recovery 4", input: "commands: a\n")
      == refusal("--recovery has to be from 1 to 3, the number of acceptors (see --help)")
    for option in ["--fast", "--recovery"] {
      for size in [0, -1, 70_000] {
        expect run_command("bank {option} {size}")
          == refusal("{option} has to be from 1 to 5, the number of acceptors (see --help)")
      }
    }
  })
}

test "sizes that could let learners disagree are refused, before the input is read" with scenarios {
  with_tool(() => {
    expect run_command("missing --acceptors 4 --fast 4 --recovery 2") == refusal(
      "--recovery has to be at least 3 of 4, or two recovery quorums might share no acceptor (see --help)"
    )

    reason = "or two fast quorums and a recovery quorum might share no acceptor (see --help)"
    expect run_command("bank --fast 3")
      == refusal("--fast has to be at least 4 of 5 when --recovery is 3, {reason}")
    expect run_command("bank --fast 3 --recovery 4 --quiet")
      == refusal("--fast has to be at least 4 of 5 when --recovery is 4, {reason}")
  })
}

test "giving the usual sizes changes nothing" (
  acceptors: Handful,
  retries: Handful,
  loss: Percent,
  seed: u32,
) with scenarios {
  with_tool(() => {
    command =
      "bank --explain --acceptors {acceptors} --retries {retries} --loss {loss} --seed {seed}"
    fast = "--fast {[1, 2, 3, 3, 4, 5][acceptors - 1]}"
    recovery = "--recovery {[1, 2, 2, 3, 3, 4][acceptors - 1]}"
    plain = run_command(command)
    for sizes in [fast, recovery, "{fast} {recovery}"] {
      expect run_command("{command} {sizes}") == plain
    }
  })
}

const three_against_two = "commands: a b\nA1: a b\nA2: a b\nA3: a b\nA4: b a\nA5: b a\n"

test "with --fast 5, a learner needs every acceptor's vote" with scenarios {
  with_tool(() => {
    command = "--fast 5 --learners 1 --delay 1 --explain"
    expect run_command(
      command,
      input: "commands: a b\ncommute: a b\nA1: b a\nA2: a b\nA3: a b\nA4: a b\nA5: a b\n",
    ) == CommandResult { stdout: transcript("fast_5") }
  })
}

test "a timeout counts votes against --fast" with scenarios {
  with_tool(() => {
    command = "--fast 5 --down 1 --learners 1 --delay 1 --explain"
    expect run_command(command, input: "commands: a\n")
      == CommandResult { stdout: transcript("fast_5_timeout") }
  })
}

test "a fast quorum may be the smaller, and a recovery then waits for its own" with scenarios {
  with_tool(() => {
    command = "--fast 3 --recovery 5 --learners 1 --delay 1 --explain"
    expect run_command(command, input: three_against_two)
      == CommandResult { stdout: transcript("fast_3_recovery_5") }
  })
}

test "with --recovery 4, C keeps what's common to 3 of its 4 promises" with scenarios {
  with_tool(() => {
    command = "--recovery 4 --learners 1 --delay 1 --explain"
    expect run_command(command, input: three_against_two)
      == CommandResult { stdout: transcript("recovery_4") }
  })
}

test "a fast round can learn with too few up for a recovery round" with scenarios {
  with_tool(() => {
    command = "--fast 3 --recovery 5 --down 2 --learners 1 --delay 1"
    expect run_command(command, input: "commands: a b\n")
      == CommandResult { stdout: transcript("only_a_fast_quorum_up") }
  })
}

test "a run that's stuck with too few up for a recovery round gives up" with scenarios {
  with_tool(() => {
    command = "--recovery 5 --down 1 --retries 3 --learners 1 --delay 1"
    expect run_command(command, input: three_against_two) == CommandResult {
      exit_code: 1,
      stdout: transcript("stuck_recovery"),
      stderr: too_few_up(5, 4),
    }
  })
}

test "giving up blames --down, if too few are up for a recovery round" with scenarios {
  with_tool(() => {
    command = "--fast 5 --recovery 5 --down 1 --quiet --delay 1 --learners 1"
    expect run_command(command, input: "commands: a b\n") == CommandResult {
      exit_code: 1,
      stdout: "L1 learned []\n\n0 collisions, 1 timeout.\n",
      stderr: too_few_up(5, 4),
    }

    expect run_command("bank --quiet --acceptors 2400 --down 1200 --loss 100 --retries 0").stderr
      == "{gave_up}: a recovery round needs 1201, and --down leaves 1200\n"
  })
}

test "giving up blames --loss 100, if the first fast round had enough up" with scenarios {
  with_tool(() => {
    command = "--fast 3 --recovery 5 --down 1 --loss 100 --quiet --learners 1"
    expect run_command(command, input: "commands: a b\n") == CommandResult {
      exit_code: 1,
      stdout: "L1 learned []\n\n0 collisions, 0 timeouts.\n",
      stderr: all_lost,
    }
  })
}

// Expects a run that gives up to say why, going by its options and its story. Returns its message.
fn check_blame(acceptors: Int, sizes: Quorums, up: Int, network: Str) -> Text {
  nodes = "--acceptors {acceptors} --fast {sizes.fast} --recovery {sizes.recovery}"
  outcome = run_command("bank {nodes} --down {acceptors - up} {network}")
  has_a_round = up >= sizes.recovery
    or (up >= sizes.fast and not outcome.stdout.contains("prepares recovery round"))
  expect (outcome.exit_code, outcome.stderr)
    == if outcome.stdout.count("●") == 2 * 4 {
      (0, "")
    } else if not has_a_round {
      (1, too_few_up(sizes.recovery, up))
    } else if network.contains("--loss 100") {
      (1, all_lost)
    } else {
      (1, out_of_retries)
    }

  outcome.stderr
}

test "a run only blames --retries if messages get through, and enough are up for its round"
    with scenarios {
  acceptors = each(1..=7)
  with_tool(() => {
    for fast in 1..=acceptors {
      for recovery in 1..=acceptors {
        sizes = Quorums.choose(acceptors, fast, recovery) catch _ { continue }
        for up in 0..=acceptors {
          for loss in [0, 40, 99, 100] {
            for retries in [0, 5] {
              _ = check_blame(acceptors, sizes, up, "--loss {loss} --retries {retries}")
            }
          }
        }
      }
    }
  })
}

test "with just a fast quorum up, the blame depends on whether C left round 0" with scenarios {
  with_tool(() => {
    sizes = Quorums { fast: 3, recovery: 5 }
    expect check_blame(5, sizes, 3, "--loss 99 --retries 0") == out_of_retries
    expect check_blame(5, sizes, 3, "--loss 40 --retries 5") == too_few_up(5, 3)
  })
}
