test "a lifecycle allows just the transitions that were declared" {
  doors = Lifecycle.new(["shut"], [("shut", "open"), ("open", "shut"), ("shut", "locked")])
  expect doors.allows("shut", "open") and doors.allows("open", "shut")
  expect not doors.allows("open", "locked") and not doors.allows("shut", "shut")
  expect not doors.allows("ajar", "shut")
}

test "a lifecycle needs a start" { expect Lifecycle.new([], [("shut", "open")]) fails :no_start }

test "a misspelled state is refused, since nothing leads to it" {
  expect Lifecycle.new(["shut"], [("shut", "open"), ("opne", "shut")]) fails :unreachable("opne")
}

test "a search goes around the state that it avoids" {
  forked = Lifecycle.new(["a"], [("a", "b"), ("a", "c"), ("b", "d"), ("c", "d"), ("b", "e")])
  expect forked.reached_from(["a"], "b").keys() == ["a", "c", "d"]
  expect forked.reached_from(["a"], "a").is_empty()
}

test "a negative duration is refused" {
  expect Lifecycle.new(["a"], [], Timing { clock_skew: -1s }) fails :negative_duration
  expect Lifecycle.new(["a"], [], Timing { patience: -1s }) fails :negative_duration
  patience_in = Map<Text, Duration>.of_pairs([("a", -1s)])
  expect Lifecycle.new(["a"], [], Timing { patience_in }) fails :negative_duration
}

test "the timing can only name declared states" {
  expect Lifecycle.new(["a"], [], Timing { resting: ["b"] }) fails :undeclared("b")
  patience_in = Map<Text, Duration>.of_pairs([("b", 1s)])
  expect Lifecycle.new(["a"], [], Timing { patience_in }) fails :undeclared("b")
}

type Name = a | b | c | d

test "a declaration is accepted just when it has a start that leads to each state" (
  first: List<Name>,
  moves: List<(Name, Name)>,
) {
  var reached = Set.of(first)
  for _ in Name.all {
    for (from, to) in moves {
      if reached.has(from) { _ = reached.add(to) }
    }
  }

  starts: List<Text> = first.map(state => "{state}")
  transitions: List<(Text, Text)> = moves.map(((from, to)) => ("{from}", "{to}"))
  if first.is_empty() {
    expect Lifecycle.new(starts, transitions) fails :no_start
  } else if moves.all(((from, _)) => reached.has(from)) {
    expect Lifecycle.new(starts, transitions).starts == starts
  } else {
    expect Lifecycle.new(starts, transitions) fails :unreachable(_)
  }
}

test "a lifecycle has a loop if any state leads back to itself" {
  forks: List<(Text, Text)> = [("a", "b"), ("a", "c"), ("b", "c")]
  expect not Lifecycle.new(["a"], forks).has_loop()
  expect Lifecycle.new(["a"], forks + [("c", each("a", "b", "c"))]).has_loop()
}
