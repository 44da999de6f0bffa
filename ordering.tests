import ./samples { second }

fn clues(notices: [Notice]) -> List<Clue> { notices.map(notice => Clue { notice }) }

// Lists each pair of states that the evidence orders, as "a<b".
fn orders(notices: [Notice], clock_skew: Duration = 0s) -> List<Text>? {
  found = (try order(clues(notices), clock_skew)).outline
  found.orders.map(((a, b)) => "{found.steps[a].state}<{found.steps[b].state}")
}

test "notices without a common scale have no order" {
  notices = [Notice { state: "a", sequence: 1 }, Notice { state: "b", time: second(2) }]
  expect orders(notices) == []
  expect order(clues(notices), 0s)?.endings.map(groups => groups.sorted()) == [[0], [1]]
}

test "an order carries over from one scale to another" {
  notices = [
    Notice { state: "a", sequence: -5 },
    Notice { state: "b", sequence: 70, time: second(1) },
    Notice { state: "c", time: second(2) },
  ]

  expect orders(notices) == ["a<b", "a<c", "b<c"]
  expect order(clues(notices), 0s)?.endings == [[2]]
}

test "times give an order only if they differ by more than the skew" {
  notices = [Notice { state: "a", time: second(1) }, Notice { state: "b", time: second(3) }]
  expect orders(notices, clock_skew: 1999ms) == ["a<b"]
  expect orders(notices, clock_skew: 2s) == []
  expect orders([notices[0], Notice { state: "b", time: second(1) }]) == []
}

test "a skew that outlasts the calendar leaves any two times unordered" {
  far = 500_000_000_000
  notices = [Notice { state: "a", time: second(-far) }, Notice { state: "b", time: second(far) }]
  expect orders(notices, clock_skew: Duration.from_ms(Int.max_value())) == []
}

test "notices with one sequence number have to agree" {
  first = Notice { state: "b", previous: "a", sequence: 1 }
  expect orders([first, Notice { state: "b", sequence: 1 }]) is not none
  expect orders([first, Notice { state: "c", sequence: 1 }]) is none
  expect orders([first, Notice { state: "b", previous: "c", sequence: 1 }]) is none
}

test "two scales can only disagree about notices of the same visit" {
  first = Notice { state: "a", sequence: 1, time: second(9) }
  expect orders([first, Notice { state: "a", sequence: 2, time: second(8) }]) == []
  expect orders([first, Notice { state: "b", sequence: 2, time: second(8) }]) is none
}

test "the ends of each scale's range are ordered like any other values" {
  far = Moment.from_seconds(576_460_752_303)
  notices = [
    Notice { state: "a", sequence: Int.min_value() },
    Notice { state: "b", sequence: Int.max_value(), time: second(0) },
    Notice { state: "c", time: far },
  ]

  expect orders(notices, clock_skew: 24h) == ["a<b", "a<c", "b<c"]
}
