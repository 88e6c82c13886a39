test "each two commands on a commute line commute, and all others conflict" {
  problem = parse("# A bank\r\ncommands: a b\n\n commands : c  σ\ncommute: c a b  # a group\n")
  expect problem.names == ["a", "b", "c", "σ"]
  (one, other) = (each(0..4), each(0..4))
  expect problem.conflicts.between(one, other) == ((one == 3) != (other == 3))
}

test "commuting isn't transitive" {
  expect parse("commands: a b c\ncommute: a b\ncommute: b c").conflicts.between(0, 2)
}

type Letter = a | b | c | d | e | f

fn spelled(letters: [Letter]) -> Text {
  Set.of(letters).keys().map(letter => letter.name).join(" ")
}

test "two commands commute just if a line has both" (
  listed: List<Letter>,
  groups: List<List<Letter>>,
) {
  order = Set.of(listed + Letter.all).keys()
  var file = "commands: {spelled(order[..2])}\ncommands: {spelled(order[2..])}\n"
  for group in groups {
    if Set.of(group).size >= 2 {
      file.add("commute: {spelled(group)}  # and not a b c d e f\n")
    }
  }

  problem = parse(file)
  expect problem.names.join(" ") == spelled(order)
  for one, first in order {
    for other, second in order {
      commutes = one == other or groups.any(group => group.has(first) and group.has(second))
      expect problem.conflicts.between(one, other) != commutes
    }
  }
}

// Every line ending that Unicode has.
table Ending          | characters: Str {
  line_feed           | "\n"
  carriage_return     | "\r"
  both                | "\r\n"
  vertical_tab        | "\u{b}"
  form_feed           | "\u{c}"
  next_line           | "\u{85}"
  line_separator      | "\u{2028}"
  paragraph_separator | "\u{2029}"
}

test "each line is read and counted, however it ends and whether or not it has a comment" (
  endings: [Ending; 4],
  comments: [Bool; 4],
) {
  var file = ""
  for at, line in ["commands: a b c", " ", "commute: a c", "A1: c b"] {
    file.add("{line}{if comments[at] { " # note" } else { "" }}{endings[at].characters}")
  }

  problem = parse(file, 1)
  expect problem.names == ["a", "b", "c"]
  expect problem.conflicts.between(0, 1) and not problem.conflicts.between(0, 2)
  expect problem.arrivals == Map.of_pairs([(0, [2, 1])])
  expect parse("{file}oops", 1) fails BadLine { number: 5, mistake: :unknown_heading }
}

test "a byte order mark is skipped, but only one, and only at the start of the file" {
  expect parse("\u{feff}commands: a").names == ["a"]
  expect parse("\u{feff}\u{feff}commands: a") fails BadLine { number: 1, mistake: :unknown_heading }
  expect parse("\n\u{feff}commands: a") fails BadLine { number: 2, mistake: :unknown_heading }
}

test "any kind of space separates names, and may surround a heading or fill a line" {
  space = each("\u{3000}", "\u{a0}", "\u{2009}", "\u{202f}", "\t")
  problem = parse("commands: 甲 乙 丙\n \n commute : 甲 丙 \n A1 : 丙 乙".replace(" ", space), 1)
  expect problem.names == ["甲", "乙", "丙"]
  expect problem.conflicts.between(0, 1) and not problem.conflicts.between(0, 2)
  expect problem.arrivals == Map.of_pairs([(0, [2, 1])])
}

expect parse("commands: a\u{a0}b c").names == ["a", "b", "c"]
expect parse("commands: a A x:1").names == ["a", "A", "x:1"]
expect parse("commute: a b\ncommands: a b") fails BadLine { number: 1, mistake: :not_listed("a") }
expect parse("").names == []
expect parse("\na b") fails BadLine { number: 2, mistake: :unknown_heading }
expect parse("command: a") fails BadLine { number: 1, mistake: :unknown_heading }
expect parse("commands: a\u{1b}[0m") fails BadLine { number: 1, mistake: :unprintable_name }
expect parse("commands: a \u{200b} b") fails BadLine { number: 1, mistake: :unprintable_name }
expect parse("commands: a\ncommands: a") fails BadLine { number: 2, mistake: :repeated("a") }
expect parse("commands: a\ncommute: a a") fails BadLine { number: 2, mistake: :repeated("a") }
expect parse("commands: a\ncommute: a b") fails BadLine { number: 2, mistake: :not_listed("b") }
expect parse("commands: a\ncommute: a") fails BadLine { number: 2, mistake: :too_few_to_commute }

expect parse("commands: a b\nA2: b a", 2).arrivals == Map.of_pairs([(1, [1, 0])])
expect parse("A0:", 2) fails BadLine { number: 1, mistake: :no_such_acceptor("A0") }
expect parse("A3:", 2) fails BadLine { number: 1, mistake: :no_such_acceptor("A3") }
expect parse("A1:\nA1:", 2) fails BadLine { number: 2, mistake: :repeated("A1") }
expect parse("Ax:", 2) fails BadLine { number: 1, mistake: :unknown_heading }

// A soft hyphen, zero-width spaces and joiners, a Hangul filler, a variation selector and a tag.
const unseen = "\u{ad}\u{200b}\u{200c}\u{200d}\u{2060}\u{feff}\u{3164}\u{fe0f}\u{e0067}"

test "a name has to show something, but may have unseen characters, as emoji and Persian do" {
  hidden = "{each(unseen.char_list())}{each(unseen.char_list())}"
  expect parse("commands: {hidden}") fails BadLine { number: 1, mistake: :unprintable_name }
  expect parse("commands: a{hidden}b").names == ["a{hidden}b"]
}

test "any text is read or refused, without a panic" (heading: Bool, text: Text) {
  _ = parse(if heading { "commands: {text}" } else { text }) catch _ { return }
}

// All that a file says, or else why it's refused.
fn reading_of(file: Str) -> Text {
  problem = parse(file, 1) catch bad { return "line {bad.number}: {bad.mistake.message()}" }
  "{problem.names}, {problem.arrivals}, {problem.conflicts.between(0, 1)}"
}

table Heading | text: Str {
  no_heading  | ""
  commands    | "commands:"
  commute     | "commute:"
  arrivals    | "A1:"
}

table Piece         | text: Str {
  a                 | "a"
  b                 | "b"
  accent            | "à"  // It ends in the same byte as a no-break space.
  comma             | ","
  hash              | "#"
  space             | " "
  tab               | "\t"
  no_break_space    | "\u{a0}"
  ideographic_space | "\u{3000}"
  zero_width_space  | "\u{200b}"
}

test "a comment only takes whole words, from the first that begins with #" (
  heading: Heading,
  pieces: List<Piece>,
) {
  line = heading.text + pieces.map(piece => piece.text).join("")
  words = unicode.words(line)
  kept = words[..words.find_where(word => word.starts_with("#")) else words.size]
  expect reading_of("commands: a b\n{line}")
    == if kept.any(word => word.has('#')) {
      Text(`line 2: "#" can't be part of a name, and a comment needs a space before it`)
    } else {
      reading_of("commands: a b\n{kept.join(" ")}")
    }
}

test "on any kind of line, a name may have commas anywhere but at its ends" (commas: List<Bool>) {
  if commas.is_empty() { return }
  name = commas.map(is_comma => if is_comma { "," } else { "é" }).join("")
  listing = "commands: a b {name}"
  if not commas[0] and not commas[commas.size - 1] {
    problem = parse("{listing}\ncommute: a {name}\nA1: {name}", 1)
    expect problem.names == ["a", "b", name] and not problem.conflicts.between(0, 2)
    expect problem.arrivals == Map.of_pairs([(0, [2])])
    return
  }

  line = each("commands: c {name}", "commute: {name} a", "A1: a {name} b")
  expect reading_of("commands: a b\n{line}")
    == "line 2: {name} begins or ends with a comma, but only spaces separate names"
}
