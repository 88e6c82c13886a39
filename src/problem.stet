// Reads the user's file, which lists the commands and says which of them commute:
//
//   commands: open deposit withdraw audit
//   commute: deposit withdraw  # Each two on the line commute.
import ./history { Command, Conflicts }

pub type Problem {
  pub readonly names: List<Text>,  // Indexed by Command.
  pub readonly conflicts: Conflicts,
}

pub data BadLine { number: Int, mistake: Mistake }

pub type Mistake =
  | unknown_heading
  | unprintable_name
  | repeated(Text)
  | not_listed(Text)
  | too_few_to_commute

pub fn Mistake.message(self) -> Text {
  match self {
    :unknown_heading => "expected a line that starts with \"commands:\" or \"commute:\""
    :unprintable_name => "a name has a character that can't be printed"
    :repeated(name) => "{name} is listed twice"
    :not_listed(name) => "{name} isn't in a \"commands:\" line above"
    :too_few_to_commute => "\"commute:\" needs at least two commands"
  }
}

pub fn parse(text: Str) -> Problem {
  var problem = Problem { names: [], conflicts: Conflicts.new() }
  for index, line in text.lines() {
    (content, _) = line.cut('#')
    if content.is_blank() { continue }
    problem.read_line(content) catch mistake { fail BadLine { number: index + 1, mistake } }
  }

  problem
}

fn Problem.read_line(edit self, line: Str) {
  (heading, some(names)) = line.cut(':') else fail Mistake.unknown_heading
  for name in names.words() {
    if name.char_list().any(char => char.is_unsafe_to_print()) { fail Mistake.unprintable_name }
  }

  match heading.trim() {
    "commands" => for name in names.words() { @declare(name) }
    "commute" => @let_commute(@look_up(names))
    else => fail Mistake.unknown_heading
  }
}

fn Problem.declare(edit self, name: Str) {
  if @names.has(name) { fail Mistake.repeated(name) }
  @names.push(name)
}

fn Problem.let_commute(edit self, group: [Command]) {
  if group.size < 2 { fail Mistake.too_few_to_commute }
  for at, command in group {
    for earlier in group[..at] { @conflicts.let_commute(earlier, command) }
  }
}

fn Problem.look_up(self, names: Str) -> List<Command> {
  var commands = List<Command>()
  for name in names.words() {
    command = @names.find(name) else fail Mistake.not_listed(name)
    if commands.has(command) { fail Mistake.repeated(name) }
    commands.push(command)
  }

  commands
}
