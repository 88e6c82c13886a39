import ./model { Few, Model, all_sequences, history_of }

// Commands 0 and 1 commute, and every other pair conflicts.
fn first_two_commute() -> Conflicts { Model { commuting: [(1, 0)] }.conflicts() }

expect History.of([2, 0, 2, 1, 0]).commands == [2, 0, 1]

test "a common prefix sees through swaps, and stops at a conflict" {
  conflicts = first_two_commute()
  expect History.of([0, 1, 2, 3]).meet(History.of([1, 0, 3, 2]), conflicts).commands == [0, 1]
  expect History.of([0, 1, 2]).meet(History.of([1, 2]), conflicts).commands == [1]
  expect History.of([2, 3, 0]).meet(History.of([3, 2, 0]), conflicts).commands == []
}

test "conflicting commands clash even if each history has only one of them" {
  conflicts = first_two_commute()
  expect History.of([0]).clash_with(History.of([1]), conflicts) is none
  expect History.of([0]).clash_with(History.of([2]), conflicts) == Clash { first: 0, second: 2 }
}

test "the meet is the greatest common prefix" (model: Model, a: List<Few>, b: List<Few>) {
  (left, right) = (history_of(a), history_of(b))
  meet = left.meet(right, model.conflicts())
  for sequence in all_sequences() {
    is_common =
      model.is_prefix(sequence, left.commands) and model.is_prefix(sequence, right.commands)
    expect model.is_prefix(sequence, meet.commands) == is_common
  }
}

test "the join is the smallest common extension, and there's a clash if there is none" (
  model: Model,
  a: List<Few>,
  b: List<Few>,
) {
  (left, right) = (history_of(a), history_of(b))
  is_compatible = left.clash_with(right, model.conflicts()) is none
  join = left.join(right)
  for sequence in all_sequences() {
    is_common =
      model.is_prefix(left.commands, sequence) and model.is_prefix(right.commands, sequence)
    expect is_common == (is_compatible and model.is_prefix(join.commands, sequence))
  }
}

test "swapping commuting commands is never a clash" (model: Model, commands: List<Few>) {
  history = history_of(commands)
  for spelling in model.spellings(history.commands) {
    expect history.clash_with(History.of(spelling), model.conflicts()) is none
  }
}
