import random
import ./model { Few, Model, history_of }
import ./problem

// Draws the file's commands in the order that they're listed.
fn drawn(file: Str) -> Text {
  given = problem.parse(file)
  draw(
    History.of(List.filled_by(given.names.size, at => Command(at))),
    given.conflicts,
    given.names,
  )
}

expect drawn("") == ""
expect drawn("commands: a b\ncommute: a b") == "●  a\n\n●  b\n"

test "a diamond" {
  expect drawn("commands: open deposit withdraw audit\ncommute: deposit withdraw") == """
    ●    open
    │
    ├─●  deposit   after open
    │ │
    ● │  withdraw  after open
    │ │
    ●─╯  audit     after deposit, withdraw

    """
}

test "a line passes behind one that it has nothing to do with" {
  expect drawn("commands: a b c d e\ncommute: a b c\ncommute: b d\ncommute: a c e\ncommute: d e")
    == """
      ●      a
      │
      │ ●    b
      │ │
      │ │ ●  c
      │ │ │
      ●─│─╯  d  after a, c
        │
        ●    e  after b

      """
}

const letters: List<Text> = "abcdefghijklmnop".char_list().map(letter => "{letter}")

type Way = up | down | left | right

// The ways that a character's strokes point.
table strokes(char: Char) -> List<Way> {
  '│'  => [:up, :down]
  '─'  => [:left, :right]
  '├'  => [:up, :down, :right]
  '┤'  => [:up, :down, :left]
  '┼'  => [:up, :down, :left, :right]
  '┴'  => [:up, :left, :right]
  '╯'  => [:up, :left]
  else => []
}

// Reads a picture as a person would, by following its strokes. It knows nothing of lanes.
type Reader { rows: List<List<Char>> }

fn Reader.new(picture: Str) -> Reader {
  Reader { rows: picture.lines().map(line => line.char_list()) }
}

fn Reader.at(self, row: Int, column: Int) -> Char { @rows.get(row)?.get(column) else ' ' }

// The next column along a horizontal line, which may pass behind a vertical one.
fn Reader.beside(self, row: Int, column: Int, side: Int) -> Int {
  if @at(row, column + side) == '│' { column + 2 * side } else { column + side }
}

fn Reader.is_loose(self, row: Int, column: Int, way: Way) -> Bool {
  (next, back) = match way {
    :up => (@at(row - 1, column), Way.down)
    :down => (@at(row + 1, column), Way.up)
    :left => (@at(row, @beside(row, column, -1)), Way.right)
    :right => (@at(row, @beside(row, column, 1)), Way.left)
  }

  next != '●' and not strokes(next).has(back)
}

fn Reader.command_in(self, row: Int) -> Command {
  name = @rows[row].first_where(char => char is 'a'..='z') else panic("a dot has no name")
  Command(Int(name) - Int('a'))
}

// The commands whose lines come down to a dot, either straight or along its row.
fn Reader.sources(self, row: Int, dot: Int) -> List<Command> {
  var columns: List<Int> = [dot]
  for side in [-1, 1] {
    var column = dot
    while @at(row, column + side) != ' ' {
      column = @beside(row, column, side)
      columns.push(column)
    }
  }

  columns.filter(column => strokes(@at(row - 1, column)).has(:down)).map(column => {
    top = @rows[..row].find_last_where(above => above.get(column) == '●')
    @command_in(top else panic("a line comes from nowhere"))
  })
}

// Each (upper, lower) pair that a line joins. No line may have a loose end, or be drawn twice.
fn lines_in(picture: Str) -> Set<(Command, Command)> {
  reader = Reader.new(picture)
  var joined = Set<(Command, Command)>()
  for row, chars in reader.rows {
    for column, char in chars {
      expect not strokes(char).any(way => reader.is_loose(row, column, way))
      if char != '●' { continue }
      for upper in reader.sources(row, column) {
        expect joined.add((upper, reader.command_in(row)))
      }
    }
  }

  joined
}

test "lines join just the commands that must be in order, with none between" (
  model: Model,
  commands: List<Few>,
) {
  history = history_of(commands)
  spellings = model.spellings(history.commands)
  var ordered = Set<(Command, Command)>()
  for at, later in history.commands {
    for earlier in history.commands[..at] {
      if spellings.all(spelling => History.of(spelling).precedes(earlier, later)) {
        ordered.add((earlier, later))
      }
    }
  }

  direct = ordered.filter(((earlier, later)) => {
    not history.commands.any(
      middle => ordered.has((earlier, middle)) and ordered.has((middle, later))
    )
  })

  picture = draw(history, model.conflicts(), letters)
  expect lines_in(picture) == direct
  expect picture.count("●") == history.size()
  for spelling in spellings {
    expect draw(History.of(spelling), model.conflicts(), letters) == picture
  }
}

// The order that a history fixes, for more commands than every spelling could be tried of.
type Order { commands: List<Command>, pairs: Set<(Command, Command)> }

// Conflicting commands can't pass each other, and so nor can the ends of a chain of them.
fn Order.new(commands: [Command], conflicts: Conflicts) -> Order {
  var pairs = Set<(Command, Command)>()
  for at, later in commands {
    for earlier in commands[..at] {
      if conflicts.between(earlier, later) { pairs.add((earlier, later)) }
    }
  }

  for middle in commands {
    for earlier in commands.filter(each => pairs.has((each, middle))) {
      for later in commands.filter(each => pairs.has((middle, each))) {
        pairs.add((earlier, later))
      }
    }
  }

  Order { commands: commands.sorted(), pairs }
}

fn Order.just_before(self, later: Command) -> List<Command> {
  past = @commands.filter(each => @pairs.has((each, later)))
  past.filter(earlier => not past.any(middle => @pairs.has((earlier, middle))))
}

// Peels off the commands that have nothing left before them, a layer at a time.
fn Order.by_depth(self) -> List<Command> {
  var peeled = List<Command>()
  while peeled.size < @commands.size {
    rest = @commands.filter(each => not peeled.has(each))
    peeled.append(rest.filter(later => not rest.any(earlier => @pairs.has((earlier, later)))))
  }

  peeled
}

// Checks a diagram's lines, its labels and the order of its rows, and returns it.
fn check_diagram(commands: [Command], conflicts: Conflicts) -> Text {
  order = Order.new(commands, conflicts)
  var lines = Set<(Command, Command)>(), labels = List<Text>()
  for command in order.by_depth() {
    before = order.just_before(command)
    lines.extend(before.map(earlier => (earlier, command)))
    after = before.map(earlier => letters[earlier]).join(", ")
    labels.push(
      if before.is_empty() { letters[command] } else { "{letters[command]} after {after}" }
    )
  }

  picture = draw(History.of(commands), conflicts, letters)
  expect lines_in(picture) == lines
  expect labels == picture.lines()
    .filter(line => line.contains("●"))
    .map(line => line.words().filter(word => word.is_ascii()).join(" "))
  picture
}

fn pairs_below(size: Size) -> List<(Command, Command)> {
  List.filled_by(size, b => List.filled_by(b, a => (Command(a), Command(b)))).flat_map(each => each)
}

test "every diagram of five commands shows just their order" {
  pairs = pairs_below(5)
  for choice in 0..1 << pairs.size {
    var conflicts = Conflicts.new()
    for bit, (a, b) in pairs {
      if ((choice >> bit) & 1) == 1 { conflicts.let_commute(a, b) }
    }

    _ = check_diagram([3, 0, 4, 2, 1], conflicts)
  }
}

type Many = Size where 5 <= it <= letters.size

// Checks the diagram of a random history, and that swaps leave it as it is.
fn check_random_diagram(size: Many, seed: Int) -> Text {
  var rng = random.new(seed), conflicts = Conflicts.new()
  chance_of_commuting = 0.3 + 0.65 * rng.float()
  for (a, b) in pairs_below(size) {
    if rng.chance(chance_of_commuting) { conflicts.let_commute(a, b) }
  }

  var commands = List.filled_by(size, at => Command(at))
  rng.shuffle(edit commands)
  picture = check_diagram(commands, conflicts)
  for _ in 0..200 {
    at = rng.below(size - 1)
    if not conflicts.between(commands[at], commands[at + 1]) { commands.swap(at, at + 1) }
  }

  expect draw(History.of(commands), conflicts, letters) == picture
  picture
}

test "a large diagram shows just its history's order, however that's spelled" (
  size: Many,
  seed: Int,
) {
  _ = check_random_diagram(size, seed)
}

// Whether a line ends at a corner, and another command later takes its column.
fn reuses_a_lane(picture: Str) -> Bool {
  rows = Reader.new(picture).rows
  any at, row in rows {
    row.find('╯') is some(column) and rows[at..].any(below => below.get(column) == '●')
  }
}

test "such diagrams have every junction, lines that cross and lanes that are used again" {
  pictures = List.filled_by(60, seed => check_random_diagram(12, seed))
  for piece in ["├─", "─┤", "─┼─", "─┴─", "─╯", "─│─", "─│─│─", "───"] {
    expect pictures.count(picture => picture.contains(piece)) >= 5
  }

  expect pictures.count(picture => reuses_a_lane(picture)) >= 5
}
