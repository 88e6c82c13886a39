// Draws a history as its Hasse diagram, with a row for each command. A line runs down from a
// command to those that come directly after it:
//
//   ●    open
//   │
//   ├─●  deposit   after open
//   │ │
//   ● │  withdraw  after open
//   │ │
//   ●─╯  audit     after deposit, withdraw
import unicode
import ./history { Command, Conflicts, History, chains_connect }

part proofs/diagram

// A command, and the commands that it depends on with none between.
data Step { command: Command, after: List<Command>, depth: Int }

// Each column holds the command whose line runs down it, if any does.
type Lanes = List<Command?>

// Whether the history fixes this order, with no command fixed between the two.
spec fn is_directly_before(
  history: History,
  first: Command,
  last: Command,
  conflicts: Conflicts,
) -> Bool {
  history.fixes(first, last, conflicts) and not any middle: Command {
    history.fixes(first, middle, conflicts) and history.fixes(middle, last, conflicts)
  }
}

spec fn Step.is_exact(self, history: History, conflicts: Conflicts) -> Bool {
  every a: Command {
    @after.has(a) == is_directly_before(history, a, @command, conflicts)
  }
}

// The steps in an order that's the same for every spelling of the history.
fn steps(history: History, conflicts: Conflicts) -> List<Step> {
  // Each command has one step, which lists just the commands that are directly before it.
  claim is_permutation(result.map(step => step.command), history.commands)
  claim every step in result { step.is_exact(history, conflicts) }

  var found = List<Step>()
  var pasts = List<List<Bool>>()  // For each position, which earlier ones it depends on.
  for at, command in history.commands {
    invariant found.size == at and pasts.size == at
    invariant every i in 0..at { found[i].command == history.commands[i] }
    invariant every each in found { each.is_exact(history, conflicts) }
    invariant every i in 0..at { is_past(pasts[i], i, history, conflicts) }

    var past = List.filled(at, false), step = Step { command, after: [], depth: 0 }
    for earlier in reverse 0..at {
      invariant every i in earlier..at {
        past[i] == history.fixes(history.commands[i], command, conflicts)
      }

      invariant every i in 0..earlier {
        past[i] == leads_through(history, history.commands[i], earlier, command, conflicts)
      }

      invariant every a: Command {
        step.after.has(a)
          == (is_directly_before(history, a, command, conflicts)
            and not history.commands[..earlier].has(a))
      }

      proof chains_split(history, earlier, at, conflicts)
      if past[earlier] or not conflicts.between(found[earlier].command, command) { continue }
      past[earlier] = true
      step.after.push(found[earlier].command)
      step.depth = max(step.depth, found[earlier].depth + 1)
      for index, is_in_past in pasts[earlier] {
        if is_in_past { past[index] = true }
      }
    }

    step.after.sort()
    found.push(step)
    pasts.push(past)
  }

  prove found.map(step => step.command) == history.commands
  found.sorted_by(step => (step.depth, step.command))
}

// What a column's line does in a step's row.
type Lane = empty | passes | branches | ends

// Where a column is on the horizontal line that joins a step to the lanes that it depends on.
type Place = outside | left_end | inside | right_end

table glyph(lane: Lane, place: Place) -> Str {
  :empty    | :outside   => " "
  :empty    | _          => "─"
  :passes   | _          => "│"
  :branches | :left_end  => "├"
  :branches | :right_end => "┤"
  :branches | _          => "┼"
  :ends     | :right_end => "╯"
  :ends     | _          => "┴"
}

fn place_of(column: Int, left: Int, right: Int) -> Place {
  if column < left or column > right { return :outside }
  if column == left { :left_end } else if column == right { :right_end } else { :inside }
}

fn draw_row(row: [Lane], dot: Int) -> Text {
  left = min(dot, row.find_where(lane => lane is :branches | :ends) else dot)
  right = max(dot, row.find_last_where(lane => lane is :branches | :ends) else dot)
  var text = ""
  for column, lane in row {
    text.add(if column == dot { "●" } else { glyph(lane, place_of(column, left, right)) })
    text.add(if left <= column < right { "─" } else { " " })
  }

  text.trim_end()
}

// Draws a step's row, and leaves the lanes as they are below it. `last_use` has the last step that
// depends on each command.
fn draw_step(edit lanes: Lanes, step: Step, last_use: Map<Command, Command>) -> Text {
  if not lanes.has(none) { lanes.push(none) }
  row: List<Lane> = lanes.map(owner => match owner {
    none => Lane.empty
    some(command) if not step.after.has(command) => Lane.passes
    some(command) if last_use.get(command) == step.command => Lane.ends
    some(_) => Lane.branches
  })

  dot = row.find(:ends) else row.find(:empty) else panic("a lane was kept free")
  for column, lane in row {
    if lane is :ends { lanes[column] = none }
  }

  if last_use.has(step.command) { lanes[dot] = step.command }
  draw_row(row, dot)
}

pub fn draw(history: History, conflicts: Conflicts, names: [Text]) -> Text {
  in_order = steps(history, conflicts)
  var last_use = Map<Command, Command>()
  for step in in_order {
    for earlier in step.after { last_use[earlier] = step.command }
  }

  var lanes: Lanes = [], rows = List<List<Text>>()
  for step in in_order {
    if not rows.is_empty() {
      rows.push([
        lanes.map(owner => Text(if owner is none { " " } else { "│" })).join(" ").trim_end(),
      ])
    }

    after = step.after.map(earlier => names[earlier]).join(", ")
    rows.push([
      draw_step(edit lanes, step, last_use),
      names[step.command],
      if after.is_empty() { "" } else { "after {after}" },
    ])
  }

  unicode.format_table(rows, [])
}
