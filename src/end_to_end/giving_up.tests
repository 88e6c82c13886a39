// Runs that give up, and what they blame.
import server/scenarios { CommandResult, run_command }
import ../main { three_against_two, transcript, with_tool }
import ../model { allowed_quorums }
import ../quorums { Quorums }
import ../simulation { Percent }

const gave_up = "gpaxos: gave up before every command was learned"
pub const out_of_retries = "{gave_up} (see --retries)\n"
const all_lost = "{gave_up}: --loss 100 loses every message\n"

fn too_few_up(needed: Int, up: Int) -> Text {
  "{gave_up}: a recovery round needs {needed}, and --down leaves {up}\n"
}

// What a run that gives up should say, going by its options and its story.
pub fn expected_blame(sizes: Quorums, up: Int, loss: Percent, story: Str) -> Text {
  has_a_round =
    up >= sizes.recovery or (up >= sizes.fast and not story.contains("prepares recovery round"))
  if not has_a_round { return too_few_up(sizes.recovery, up) }
  if loss == 100 { all_lost } else { out_of_retries }
}

test "a majority is enough to learn, and without one the run gives up with 1" with scenarios {
  with_tool(() => {
    enough = run_command("--down 2", input: "commands: a")
    expect enough.exit_code == 0
    expect enough.stdout.contains("C has waited too long for a, and prepares recovery round 1")

    expect run_command("--down 3 -q --learners 1", input: "commands: a") == CommandResult {
      exit_code: 1,
      stdout: "L1 learned []\n\n0 collisions, 1 timeout.\n",
      stderr: too_few_up(3, 2),
    }

    expect run_command("bank --loss 100").exit_code == 1
  })
}

test "a run that's stuck with too few up for a recovery round gives up" with scenarios {
  with_tool(() => {
    command = "--recovery 5 --down 1 --retries 3 --learners 1 --delay 1"
    expect run_command(command, input: three_against_two) == CommandResult {
      exit_code: 1,
      stdout: transcript("stuck_recovery"),
      stderr: too_few_up(5, 4),
    }
  })
}

test "giving up blames --down, if too few are up for a recovery round" with scenarios {
  with_tool(() => {
    command = "--fast 5 --recovery 5 --down 1 --quiet --delay 1 --learners 1"
    expect run_command(command, input: "commands: a b\n") == CommandResult {
      exit_code: 1,
      stdout: "L1 learned []\n\n0 collisions, 1 timeout.\n",
      stderr: too_few_up(5, 4),
    }

    expect run_command("bank --quiet --acceptors 2400 --down 1200 --loss 100 --retries 0").stderr
      == "{gave_up}: a recovery round needs 1201, and --down leaves 1200\n"
  })
}

test "giving up blames --down ahead of --loss 100, even with every acceptor down" with scenarios {
  with_tool(() => {
    expect run_command("--down 5 --loss 100 --quiet", input: "commands: a\n") == CommandResult {
      exit_code: 1,
      stdout: "L1 learned []\n\nL2 learned []\n\n0 collisions, 0 timeouts.\n",
      stderr: too_few_up(3, 0),
    }
  })
}

test "giving up blames --loss 100, if the first fast round had enough up" with scenarios {
  with_tool(() => {
    command = "--fast 3 --recovery 5 --down 1 --loss 100 --quiet --learners 1"
    expect run_command(command, input: "commands: a b\n") == CommandResult {
      exit_code: 1,
      stdout: "L1 learned []\n\n0 collisions, 0 timeouts.\n",
      stderr: all_lost,
    }
  })
}

test "giving up blames --retries, if they run out before a timeout could help" with scenarios {
  with_tool(() => {
    output = """
      Of 5 acceptors, a fast round needs 4 and a recovery round needs 3.

      tick
         0  a client proposes a
         1    A1 accepts [a] in round 0
         1    A2 accepts [a] in round 0
         1    A3 accepts [a] in round 0

      L1 learned []

      0 collisions, 0 timeouts.

      """
    expect run_command("--down 2 --retries 2 --learners 1 --delay 1", input: "commands: a\n")
      == CommandResult { exit_code: 1, stdout: output, stderr: out_of_retries }
  })
}

// Expects a run that gives up to say why, and returns its message.
fn check_blame(acceptors: Int, sizes: Quorums, up: Int, loss: Percent, retries: Int) -> Text {
  nodes = "--acceptors {acceptors} --fast {sizes.fast} --recovery {sizes.recovery}"
  outcome = run_command("bank {nodes} --down {acceptors - up} --loss {loss} --retries {retries}")
  expect (outcome.exit_code, outcome.stderr)
    == if outcome.stdout.count("●") == 2 * 4 {
      (0, "")
    } else {
      (1, expected_blame(sizes, up, loss, outcome.stdout))
    }

  outcome.stderr
}

test "a run only blames --retries if messages get through, and enough are up for its round"
    with scenarios {
  acceptors = each(1..=7)
  with_tool(() => {
    for sizes in allowed_quorums(acceptors) {
      for up in 0..=acceptors {
        for loss in [0, 40, 99, 100] {
          for retries in [0, 5] { _ = check_blame(acceptors, sizes, up, loss, retries) }
        }
      }
    }
  })
}

test "with just a fast quorum up, the blame depends on whether C left round 0" with scenarios {
  with_tool(() => {
    sizes = Quorums { fast: 3, recovery: 5 }
    expect check_blame(5, sizes, up: 3, loss: 99, retries: 0) == out_of_retries
    expect check_blame(5, sizes, up: 3, loss: 40, retries: 5) == too_few_up(5, 3)
  })
}
