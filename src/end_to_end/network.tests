// Runs that learn everything despite --down or --loss, and the retries that get them there.
import server/scenarios { run_command }
import ../main { lines_of_learning, with_tool }

test "the story gives both quorums, and it's the last acceptors that are down" with scenarios {
  with_tool(() => {
    story = run_command("bank --acceptors 7 --down 2").stdout
    expect story.starts_with("Of 7 acceptors, a fast round needs 6 and a recovery round needs 4.\n")
    for number in 1..=7 { expect story.contains("A{number} accepts") == (number <= 5) }
  })
}

test "once all is learned, a lost vote or request isn't sent again" with scenarios {
  with_tool(() => {
    unseen =
      run_command("--acceptors 4 --learners 1 --loss 30 --gap 7 --seed 137", input: "commands: a b")
    expect unseen.stdout.contains("A1 accepts [a b] in round 0")
    expect unseen.stdout.contains("A3 accepts [b] in round 0")
    expect unseen.exit_code == 0 and unseen.stdout.ends_with("\n0 collisions, 0 timeouts.\n")

    unfinished = run_command(
      "--acceptors 1 --learners 1 --loss 80 --delay 2 --seed 7851",
      input: "commands: a",
    )
    expect unfinished.stdout.contains("prepares recovery round 1")
    expect unfinished.exit_code == 0 and not unfinished.stdout.contains("C asks")
  })
}

test "by default, a run outlasts a network that loses nearly everything" with scenarios {
  with_tool(() => {
    command = "-q --acceptors 1 --learners 1 --loss 93"
    expect run_command(command, input: "commands: a").exit_code == 0
    expect run_command("{command} --retries 100", input: "commands: a").exit_code == 1
  })
}

test "--retries counts afresh once something is learned" with scenarios {
  with_tool(() => {
    // Each command needs one retry, at ticks 11 and 51.
    input = "commands: a b\ncommute: a b\n"
    expect lines_of_learning("--acceptors 3 --loss 20 --gap 40 --retries 1 --seed 1", input) == [
      "6      L2 learns [a], a quorum's common prefix",
      "18      L1 learns [a], a quorum's common prefix",
      "47      L1 learns [a b], a quorum's common prefix",
      "56      L2 learns [a b], a quorum's common prefix",
    ]
  })
}

test "retries go on if the last one teaches something after all" with scenarios {
  with_tool(() => {
    // The third retry, at tick 9, starts a recovery round, which outlasts the wait for a fourth.
    command = "--acceptors 3 --delay 1 --loss 40 --retries 3 --seed 304"
    expect lines_of_learning(command, "commands: a") == [
      "13      L1 learns [a], a quorum's common prefix",
      "18      L2 learns [a], a quorum's common prefix",
    ]

    generated = "--acceptors 2 --learners 8 --delay 2 --gap 6 --loss 6 --retries 2 --seed 18"
    expect run_command(generated, input: "commands: a b c d").exit_code == 0
  })
}
