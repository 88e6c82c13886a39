import ./model { Few, Model, history_of }
import ./problem

// Draws the file's commands in the order that they're listed.
fn drawn(file: Str) -> Text {
  given = problem.parse(file)
  draw(
    History.of(List.filled_by(given.names.size, at => Command(at))),
    given.conflicts,
    given.names,
  )
}

expect drawn("") == ""
expect drawn("commands: a b\ncommute: a b") == "●  a\n\n●  b\n"

test "a diamond" {
  expect drawn("commands: open deposit withdraw audit\ncommute: deposit withdraw") == """
    ●    open
    │
    ├─●  deposit   after open
    │ │
    ● │  withdraw  after open
    │ │
    ●─╯  audit     after deposit, withdraw

    """
}

test "a line passes behind one that it has nothing to do with" {
  expect drawn("commands: a b c d e\ncommute: a b c\ncommute: b d\ncommute: a c e\ncommute: d e")
    == """
      ●      a
      │
      │ ●    b
      │ │
      │ │ ●  c
      │ │ │
      ●─│─╯  d  after a, c
        │
        ●    e  after b

      """
}

const letters: List<Text> = ["a", "b", "c", "d"]

// Reads a picture as a person would, and returns each (upper, lower) pair that a line joins.
fn lines_in(picture: Str) -> Set<(Command, Command)> {
  var joined = Set<(Command, Command)>(), owners = Map<Int, Command>(), above = List<Char>()
  for line in picture.lines() {
    row = line.char_list()
    if row.find('●') is some(dot) {
      name = row.first_where(char => char is 'a'..='d') else panic("a dot has no name")
      command = Command(Int(name) - Int('a'))
      for column, char in row {
        is_joined = every at in min(column, dot) + 1..max(column, dot) { row[at] != ' ' }
        if char is '●' | '├' | '┤' | '┼' | '┴' | '╯' and is_joined and above.get(column) == '│' {
          joined.add((owners[column], command))
        }
      }

      owners[dot] = command
    }

    above = row
  }

  joined
}

test "lines join just the commands that must be in order, with none between" (
  model: Model,
  commands: List<Few>,
) {
  history = history_of(commands)
  spellings = model.spellings(history.commands)
  var ordered = Set<(Command, Command)>()
  for at, later in history.commands {
    for earlier in history.commands[..at] {
      if spellings.all(spelling => History.of(spelling).precedes(earlier, later)) {
        ordered.add((earlier, later))
      }
    }
  }

  direct = ordered.filter(((earlier, later)) => {
    not history.commands.any(
      middle => ordered.has((earlier, middle)) and ordered.has((middle, later))
    )
  })

  picture = draw(history, model.conflicts(), letters)
  expect lines_in(picture) == direct
  expect picture.count("●") == history.size()
  for spelling in spellings {
    expect draw(History.of(spelling), model.conflicts(), letters) == picture
  }
}
