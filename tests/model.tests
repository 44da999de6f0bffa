// A slow, plain version of the spec. It follows every legal path, and tries every way to lay the
// notices along it. It calls nothing of the package's.

import lifecycle { Notice }

pub data World {
  starts: List<Text>,
  transitions: List<(Text, Text)>,
  clock_skew: Duration,
  // For each of the source's answers, the notices that were in hand when it was asked.
  asked_after: Map<Notice, List<Notice>> = Map(),
}

pub fn has_id(notice: Notice) -> Bool { (notice.id else "") != "" }

pub fn are_one_event(a: Notice, b: Notice) -> Bool {
  a == b
    or (has_id(a)
      and a.time is not none
      and b.time is not none
      and (a.state, a.previous, a.sequence, a.id, a.answers)
        == (b.state, b.previous, b.sequence, b.id, b.answers))
}

// The delivery of this notice's event that was sent first, of those that there are.
pub fn first_sent(deliveries: [Notice], notice: Notice) -> Notice {
  var first = copy notice
  for other in deliveries {
    if are_one_event(other, first) and other.time is some(a) and first.time is some(b) and a < b {
      first = other
    }
  }

  first
}

// A path that accounts for all the notices, and stops at the last of them. `at_end` has a bit for
// each notice that's placed there.
pub data History { last: Text, visited: List<Text>, at_end: Int }

// All that matters about the path so far. `placed` has a bit for each notice that's accounted for.
data Walk { previous: Text?, state: Text, visited: List<Text>, placed: Int }

pub fn histories(world: World, notices: [Notice]) -> List<History> {
  everything = (1 << notices.size) - 1
  var found = List<History>(), seen = Set<Walk>()
  var pending =
    world.starts.map(state => Walk { previous: none, state, visited: [state], placed: 0 })

  while pending.pop() is some(walk) {
    if not seen.add(walk) { continue }
    for placed in placements(world, notices, walk) {
      if placed == everything {
        found.push(History {
          last: walk.state,
          visited: walk.visited,
          at_end: placed - walk.placed,
        })

        continue
      }

      for (from, to) in world.transitions {
        if from != walk.state { continue }
        var visited = copy walk.visited
        visited.push_unique(to)
        pending.push(Walk { previous: from, state: to, visited: visited.sorted(), placed })
      }
    }
  }

  found
}

// The fewest visits to the state on any path that fits the notices, of which there has to be one.
pub fn fewest_visits(world: World, notices: [Notice], state: Text) -> Int {
  var seen = Set<Walk>(), visits = 0
  var pending = first_walks(world).filter(walk => walk.state != state)
  var one_more = first_walks(world).filter(walk => walk.state == state)
  while not pending.is_empty() or not one_more.is_empty() {
    while pending.pop() is some(walk) {
      if not seen.add(walk) { continue }
      if is_complete(world, notices, walk) { return visits }
      for next in next_walks(world, notices, walk) {
        if next.state == state { one_more.push(next) } else { pending.push(next) }
      }
    }

    swap(edit pending, edit one_more)
    visits += 1
  }

  panic("the notices fit a path")
}

// Whether there are no two notices that fitting paths can put each way round, at different visits.
pub fn has_one_order(world: World, notices: [Notice]) -> Bool {
  var walks = Set.of(first_walks(world)), moves = List<(Walk, Walk)>()
  var pending = walks.keys()
  while pending.pop() is some(walk) {
    for next in next_walks(world, notices, walk) {
      moves.push((walk, next))
      if walks.add(next) { pending.push(next) }
    }
  }

  var fitting = walks.filter(walk => is_complete(world, notices, walk)), size = 0
  while size < fitting.size {
    size = fitting.size
    for (from, to) in reverse moves {
      if fitting.has(to) { fitting.add(from) }
    }
  }

  // Of any two sets of notices that can be placed ahead of the rest, one has to contain the other.
  beginnings = Set.of(fitting.map(walk => walk.placed))
  beginnings.all(a => beginnings.all(b => (a | b) == max(a, b)))
}

fn first_walks(world: World) -> List<Walk> {
  world.starts.map(state => Walk { previous: none, state, visited: [], placed: 0 })
}

fn next_walks(world: World, notices: [Notice], walk: Walk) -> List<Walk> {
  ways_on = world.transitions.filter(((from, _)) => from == walk.state)
  placements(world, notices, walk).flat_map(placed => {
    ways_on.map(((from, to)) => Walk { previous: from, state: to, visited: [], placed })
  })
}

fn is_complete(world: World, notices: [Notice], walk: Walk) -> Bool {
  placements(world, notices, walk).has((1 << notices.size) - 1)
}

// Every subset of the notices but the empty one.
pub fn subsets(notices: [Notice]) -> List<List<Notice>> {
  var found: List<List<Notice>> = [[]]
  for notice in notices { found.append(found.map(subset => subset + [notice])) }
  found.filter(subset => not subset.is_empty())
}

// A path, with the positions on it where notices have been put, in order.
data Journey { path: List<Text>, stops: List<Stop> = [] }

// `placed` has a bit for each notice that's put here.
data Stop { at: Int, placed: Int }

// Whether a path that fits the notices, with no needless loop, visits the states in order. A state
// that's listed again stands for the path's next visit to it.
pub fn is_direct_order(world: World, notices: [Notice], states: [Text]) -> Bool {
  everything = (1 << notices.size) - 1
  var pending = world.starts.map(state => Journey { path: [state] })
  while pending.pop() is some(journey) {
    path = journey.path
    var visited = List<Text>()
    for state in path {
      if times_in(visited, state) < times_in(states, state) { visited.push(state) }
    }

    if visited != states[..visited.size] { continue }

    end = path.size - 1
    before = journey.stops.sum(stop => stop.placed)
    walk = Walk { previous: path.get(end - 1), state: path[end], visited, placed: before }
    for placed in placements(world, notices, walk) {
      var stops = copy journey.stops
      if placed != before { stops.push(Stop { at: end, placed: placed - before }) }
      if placed == everything {
        if visited == states and not has_needless_loop(notices, path, stops) { return true }
        continue
      }

      // A loop that has closed without reaching a notice is needless, whatever comes next.
      if path[(stops.last()?.at else 0)..end].has(walk.state) { continue }
      for (from, to) in Set.of(world.transitions) {
        if from == walk.state { pending.push(Journey { path: path + [to], stops }) }
      }
    }
  }

  false
}

pub fn times_in(states: [Text], state: Text) -> Int { states.count(other => other == state) }

// Whether a loop on the way to one of the stops could be cut out.
fn has_needless_loop(notices: [Notice], path: [Text], stops: [Stop]) -> Bool {
  var from = 0
  for stop in stops {
    for j in from..=stop.at {
      for i in from..j {
        if path[i] == path[j] and fit_in_order(notices, path[..i] + path[j..], stops) {
          return true
        }
      }
    }

    from = stop.at
  }

  false
}

// Whether the stops' notices fit this path in the same order, at any positions.
fn fit_in_order(notices: [Notice], path: [Text], stops: [Stop]) -> Bool {
  var done = 0
  for at, state in path {
    var fitting = 0
    for i, notice in notices {
      if describes(notice, path.get(at - 1), state) { fitting += 1 << i }
    }

    while done < stops.size and (stops[done].placed | fitting) == fitting { done += 1 }
  }

  done == stops.size
}

fn describes(notice: Notice, previous: Text?, state: Text) -> Bool {
  notice.state == state and (notice.previous is none or notice.previous == previous)
}

// Each value that `placed` can have once some more notices, or none, are put at the walk's end.
fn placements(world: World, notices: [Notice], walk: Walk) -> List<Int> {
  var choices: List<Int> = [walk.placed]
  for at, notice in notices {
    if describes(notice, walk.previous, walk.state) and not has_bit(walk.placed, at) {
      choices.append(choices.map(placed => placed | (1 << at)))
    }
  }

  choices.filter(placed => keeps_order(world, notices, placed))
}

// Whether no notice has been placed while one that can't be later is still waiting.
fn keeps_order(world: World, notices: [Notice], placed: Int) -> Bool {
  for i, waiting in notices {
    for j, done in notices {
      if has_bit(placed, i) or not has_bit(placed, j) { continue }
      if is_no_later(world, waiting, done) { return false }
    }
  }

  true
}

fn is_no_later(world: World, first: Notice, second: Notice) -> Bool {
  (first.sequence is some(a) and second.sequence is some(b) and a <= b)
    or (world.asked_after.get(second) is some(earlier) and earlier.has(first))
    or (first.time is some(a) and second.time is some(b) and b - a > world.clock_skew)
}

// The notices that some path ends with, apart from those that the evidence puts before another.
pub fn could_be_latest(world: World, notices: [Notice]) -> List<Notice> {
  all = List.filled_by(notices.size, at => at)
  var leads = notices.map(a => notices.map(b => is_no_later(world, a, b)))
  for via in all {
    for i in all {
      for j in all {
        if leads[i][via] and leads[via][j] { leads[i][j] = true }
      }
    }
  }

  paths = histories(world, notices)
  all
    .filter(i => paths.any(path => has_bit(path.at_end, i)))
    .filter(i => all.all(j => leads[j][i] or not leads[i][j]))
    .map(i => notices[i])
}

fn has_bit(bits: Int, at: Int) -> Bool { ((bits >> at) & 1) == 1 }
