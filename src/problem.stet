// Reads the user's file, which lists the commands and says which of them commute:
//
//   commands: open deposit withdraw audit
//   commute: deposit withdraw  # Each two on the line commute.
//   A1: open withdraw deposit  # Optional: what acceptor 1 receives first.
import unicode
import ./history { Command, Conflicts }

pub type Problem {
  pub readonly names: List<Text>,  // Indexed by Command.
  pub readonly conflicts: Conflicts,
  pub readonly arrivals: Map<Size, List<Command>>,  // By acceptor, counting from 0.
}
  // No command's name begins or ends with a comma.
  claim every name in @names { not name.starts_with(",") and not name.ends_with(",") }

pub data BadLine { number: Int, mistake: Mistake }

pub type Mistake =
  | unknown_heading
  | hash_in_word
  | unprintable_name
  | stray_comma(Text)
  | repeated(Text)
  | not_listed(Text)
  | too_few_to_commute
  | no_such_acceptor(Text)

pub fn Mistake.message(self) -> Text {
  match self {
    :unknown_heading => "expected a line that starts with \"commands:\", \"commute:\" or \"A1:\""
    :hash_in_word => "\"#\" can't be part of a name, and a comment needs a space before it"
    :unprintable_name => "a name has a character that can't be printed"
    :stray_comma(name) => "{name} begins or ends with a comma, but only spaces separate names"
    :repeated(name) => "{name} is listed twice"
    :not_listed(name) => "{name} isn't in a \"commands:\" line above"
    :too_few_to_commute => "\"commute:\" needs at least two commands"
    :no_such_acceptor(name) => "there's no acceptor {name} (see --acceptors)"
  }
}

const byte_order_mark = "\u{feff}"

pub fn parse(text: Str, acceptor_count: Int = 0) -> Problem {
  var problem = Problem { names: [], conflicts: Conflicts.new(), arrivals: Map() }
  content = text.trim_prefix(byte_order_mark).replace("\r\n", "\n")
  for index, line in unicode.split_where(content, ends_line) {
    problem.read_line(line, acceptor_count) catch mistake {
      fail BadLine { number: index + 1, mistake }
    }
  }

  problem
}

// If any of Unicode's line endings were left out, a comment would hide the line after it.
fn ends_line(char: Char) -> Bool { char is '\n'..='\r' | '\u{85}' | '\u{2028}' | '\u{2029}' }

// A comment begins at a # that's first on its line or follows a space.
fn without_comment(line: Str) -> Str {
  (content, some(_)) = line.cut('#') else return line
  if content.char_list().last() is some(char) and not char.is_space() { fail Mistake.hash_in_word }
  content
}

fn Problem.read_line(edit self, line: Str, acceptor_count: Int) {
  content = without_comment(line)
  if unicode.trim(content).is_empty() { return }
  (before, some(after)) = content.cut(':') else fail Mistake.unknown_heading
  (heading, names) = (unicode.trim(before), unicode.words(after))
  for name in names {
    if not is_printable(name) { fail Mistake.unprintable_name }
    if has_stray_comma(name) { fail Mistake.stray_comma(name) }
  }

  match heading {
    "commands" => for name in names { @declare(name) }
    "commute" => @let_commute(@look_up(names))
    else => @set_arrivals(heading, names, acceptor_count)
  }
}

fn is_printable(name: Str) -> Bool {
  chars = name.char_list()
  chars.all(char => not char.is_unsafe_to_print())
    and chars.any(char => not unicode.is_default_ignorable(char))
}

// A comma inside a name is fine, as in (1,2).
fn has_stray_comma(name: Str) -> Bool { name.starts_with(",") or name.ends_with(",") }

fn Problem.declare(edit self, name: Str) {
  proved require not has_stray_comma(name)

  if @names.has(name) { fail Mistake.repeated(name) }
  @names.push(name)
}

fn Problem.let_commute(edit self, group: [Command]) {
  if group.size < 2 { fail Mistake.too_few_to_commute }
  for at, command in group {
    for earlier in group[..at] { @conflicts.let_commute(earlier, command) }
  }
}

fn Problem.set_arrivals(edit self, heading: Str, names: [Str], acceptor_count: Int) {
  digits = heading.strip_prefix("A") else fail Mistake.unknown_heading
  number = digits.parse_digits(10) else fail Mistake.unknown_heading
  if not (1 <= number <= acceptor_count) { fail Mistake.no_such_acceptor(heading) }
  acceptor = Size(number - 1)
  if @arrivals.has(acceptor) { fail Mistake.repeated(heading) }
  @arrivals[acceptor] = @look_up(names)
}

fn Problem.look_up(self, names: [Str]) -> List<Command> {
  var commands = List<Command>()
  for name in names {
    command = @names.find(name) else fail Mistake.not_listed(name)
    if commands.has(command) { fail Mistake.repeated(name) }
    commands.push(command)
  }

  commands
}
