// A slow, plain version of the spec. It follows every legal path, and tries every way to lay the
// notices along it. It calls nothing of the package's.

import lifecycle { Notice }

pub data World {
  starts: List<Text>,
  transitions: List<(Text, Text)>,
  clock_skew: Duration,
  // For each of the source's answers, the notices that were in hand when it was asked.
  asked_after: Map<Notice, List<Notice>> = Map(),
}

// A path that accounts for all the notices, and stops at the last of them. `at_end` has a bit for
// each notice that's placed there.
pub data History { last: Text, visited: List<Text>, at_end: Int }

// All that matters about the path so far. `placed` has a bit for each notice that's accounted for.
data Walk { previous: Text?, state: Text, visited: List<Text>, placed: Int }

// Leaves out the paths that reach one of `in_order` before those that are listed ahead of it.
pub fn histories(world: World, notices: [Notice], in_order: [Text] = []) -> List<History> {
  everything = (1 << notices.size) - 1
  var found = List<History>(), seen = Set<Walk>()
  var pending =
    world.starts.map(state => Walk { previous: none, state, visited: [state], placed: 0 })

  while pending.pop() is some(walk) {
    is_early = in_order.find(walk.state) is some(rank)
      and in_order[..rank].any(state => not walk.visited.has(state))
    if is_early or not seen.add(walk) { continue }
    for placed in placements(world, notices, walk) {
      if placed == everything {
        found.push(History {
          last: walk.state,
          visited: walk.visited,
          at_end: placed - walk.placed,
        })

        continue
      }

      for (from, to) in world.transitions {
        if from != walk.state { continue }
        var visited = copy walk.visited
        visited.push_unique(to)
        pending.push(Walk { previous: from, state: to, visited: visited.sorted(), placed })
      }
    }
  }

  found
}

// Each value that `placed` can have once some more notices, or none, are put at the walk's end.
fn placements(world: World, notices: [Notice], walk: Walk) -> List<Int> {
  var choices: List<Int> = [walk.placed]
  for at, notice in notices {
    describes_visit =
      notice.state == walk.state and (notice.previous is none or notice.previous == walk.previous)
    if describes_visit and not has_bit(walk.placed, at) {
      choices.append(choices.map(placed => placed | (1 << at)))
    }
  }

  choices.filter(placed => keeps_order(world, notices, placed))
}

// Whether no notice has been placed while one that can't be later is still waiting.
fn keeps_order(world: World, notices: [Notice], placed: Int) -> Bool {
  for i, waiting in notices {
    for j, done in notices {
      if has_bit(placed, i) or not has_bit(placed, j) { continue }
      if is_no_later(world, waiting, done) { return false }
    }
  }

  true
}

fn is_no_later(world: World, first: Notice, second: Notice) -> Bool {
  (first.sequence is some(a) and second.sequence is some(b) and a <= b)
    or (world.asked_after.get(second) is some(earlier) and earlier.has(first))
    or (first.time is some(a) and second.time is some(b) and b - a > world.clock_skew)
}

// The notices that some path ends with, apart from those that the evidence puts before another.
pub fn could_be_latest(world: World, notices: [Notice]) -> List<Notice> {
  all = List.filled_by(notices.size, at => at)
  var leads = notices.map(a => notices.map(b => is_no_later(world, a, b)))
  for via in all {
    for i in all {
      for j in all {
        if leads[i][via] and leads[via][j] { leads[i][j] = true }
      }
    }
  }

  paths = histories(world, notices)
  all
    .filter(i => paths.any(path => has_bit(path.at_end, i)))
    .filter(i => all.all(j => leads[j][i] or not leads[i][j]))
    .map(i => notices[i])
}

fn has_bit(bits: Int, at: Int) -> Bool { ((bits >> at) & 1) == 1 }
