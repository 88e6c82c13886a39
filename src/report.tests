// Compares the story and the working of small runs with what the Narrator works out.
import ./model { Model }
import ./narrator { Narrator, Wordings, margin }
import ./quorums { Quorums }
import ./simulation { Settings, moves_of, run }
import ./small_runs { Gap, Loss, NodeCount, RetryCount, Small, names, problem_of, usual }

const one_pair_commutes = Model { commuting: [(0, 1)] }
const most_commute = Model { commuting: [(0, 1), (0, 2), (1, 2), (2, 3)] }

// Expects the story to have just the narrator's lines, and returns them, each with its working.
fn check_story(model: Model, settings: Settings) -> List<Text> {
  given = problem_of(model)
  var narrator = Narrator.new(model, settings)
  var expected = List<Wordings>(), story = ""
  for move in moves_of(given, settings) { expected.append(narrator.watch(move)) }
  print_story(run(given, settings), given.names, false, text => story.add(text))
  (heading, some(told)) = story.cut_text("\ntick\n") else panic("the story has no heading")
  Quorums { fast, recovery } = settings.quorums
  expect heading.ends_with(", a fast round needs {fast} and a recovery round needs {recovery}.\n")

  var lines = List<Text>()
  for line in told.trim_end().lines() {
    if line.starts_with(margin) { lines[lines.size - 1].add("\n{line}") } else { lines.push(line) }
  }

  for at, line in lines {
    expect expected.get(at) is some(wordings) and wordings.has(line)
  }

  expect lines.size == expected.size
  lines
}

// Checks a run for each seed, and returns the lines of them all. The "such runs" tests use it to
// show that runs like the generated ones reach each kind of line.
fn check_stories(model: Model, seed_count: Size, settings_for: fn(Int) -> Settings) -> List<Text> {
  var lines = List<Text>()
  for seed in 0..seed_count { lines.append(check_story(model, settings_for(seed))) }
  lines
}

test "the story tells each quorum's common prefix that's new, and its joins are true" (
  model: Model,
  small: Small,
  loss: Loss,
) {
  _ = check_story(model, Settings { ..small.settings(), loss })
}

test "such runs reach every form of that line, if most commands commute" {
  lines = check_stories(most_commute, 60, seed => {
    small = Small { acceptors: NodeCount(4 + seed % 4), learners: 2, seed, delay: 5, gap: 1 }
    Settings { ..small.settings(), loss: 20 }
  })

  for ending in ["], a quorum's common prefix", "joining a quorum's common prefix"] {
    expect lines.any(line => line.ends_with(ending))
  }

  for joins in [1, 2] {
    expect lines.any(line => line.contains("joining 2 quorums'") and line.count("⊔") == joins)
  }
}

test "each line of the story is true and none is missing, even if the run gives up" (
  model: Model,
  small: Small,
  loss: Loss,
  down: u16,
  retries: RetryCount,
) {
  _ = check_story(model, Settings {
    ..small.settings(),
    loss,
    down: down % small.acceptors,
    retries,
  })
}

test "such runs reach each of the coordinator's lines, in later rounds too" {
  lines = check_stories(one_pair_commutes, 40, seed => {
    small = Small { acceptors: 5, learners: 1, seed, delay: 4, gap: Gap(seed % 13) }
    Settings { ..small.settings(), loss: 30, down: u16(seed % 3) }
  })

  for words in [
    "COLLISION", "waited too long", "has recovered", "in recovery round", "in fast round",
    "round 3",
  ] {
    expect lines.count(line => line.contains(words)) >= 5
  }
}

test "the working is what a seminar would find from the ballots that reached each node" (
  model: Model,
  small: Small,
  loss: Loss,
  down: u16,
  retries: RetryCount,
) {
  _ = check_story(model, Settings { ..small.settings(), loss, explains: true })
  _ = check_story(model, Settings {
    ..small.settings(),
    loss,
    down: down % small.acceptors,
    retries,
    explains: true,
  })
}

test "such runs reach every form of the working" {
  lines = check_stories(most_commute, 210, seed => {
    small = Small { acceptors: NodeCount(1 + seed % 7), learners: 2, seed, delay: 5, gap: 1 }
    Settings { ..small.settings(), loss: 20 + 20 * (seed % 3), explains: true }
  })

  for words in [
    "joining 2 quorums'",
    "joining a quorum's",
    "], a quorum's",
    "before d, and",
    "without d, and",
    ": none, and it needs",
    "A1 A2, and it needs",
    "with [] from round 0",
    "C keeps [],",
    "C keeps [a b] = ",
    "C appends",
    "1 of the 1 from round 2",
    "1 of the 3 from round 1",
  ] {
    expect lines.any(line => line.contains(words) and line.contains("\n{margin}"))
  }
}

test "such runs recover with either size as the larger, and learn in both kinds of round" {
  (fast, recovery) = each((7, 4), (4, 7), (5, 6), (6, 5))
  lines = check_stories(one_pair_commutes, 20, seed => Settings {
    ..Small { ..usual, acceptors: 7, seed }.settings(),
    quorums: Quorums { fast, recovery },
    gap: u16(3 * seed),  // Some commands collide, and some come after a recovery.
    loss: 20,
    explains: true,
  })

  expect lines.any(line => line.contains("has recovered"))
  for round in 0..=2 {
    expect lines.any(line => line.contains(" learns ") and read_round(line) == round)
  }
}

// The first history in the text.
fn read_history(text: Str) -> List<Command> {
  (_, some(rest)) = text.cut('[') else panic("it has no history")
  rest.cut(']').0.words().map(name => names.find(name) else panic("not a command"))
}

fn read_round(line: Str) -> Int {
  (_, some(number)) = line.cut_last(' ') else panic("it's one word")
  number.to_int() else panic("it doesn't end with a round")
}

// Checks the printed working, and counts the prefixes that were only learned after being kept.
fn check_keeping(model: Model, settings: Settings) -> Int {
  steps = check_story(model, Settings { ..settings, explains: true })
  var late = 0
  for kept_at, request in steps {
    (_, some(keeps)) = request.cut_text("C keeps ") else continue
    for learned_at, step in steps {
      if not step.contains(" learns ") { continue }
      for meet in step.lines()[1..] {
        if read_round(meet) >= read_round(request.lines()[0]) { continue }
        expect model.is_prefix(read_history(meet), read_history(keeps))
        if learned_at > kept_at { late += 1 }
      }
    }
  }

  late
}

test "what's kept extends each prefix that's learned from an earlier round" (
  model: Model,
  small: Small,
  loss: Loss,
) {
  _ = check_keeping(model, Settings { ..small.settings(), loss })
}

test "in such runs, some of those prefixes are only learned afterwards" {
  runs = List.filled_by(60, seed => Small { ..usual, learners: 4, delay: 9, gap: 4, seed })
  expect runs.sum(small => check_keeping(one_pair_commutes, small.settings())) >= 5
}
