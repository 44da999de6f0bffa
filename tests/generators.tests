// Draws random lifecycles and notices.

import lifecycle { Lifecycle, Notice, Timing }
import random { Rng }
import ./model { World }

pub const names: List<Text> = ["a", "b", "c", "d", "e", "f", "g", "h", "i"]

const usual_states = 5

pub fn pick<T: Copy + Owned>(edit rng: Rng, items: [T]) -> T { items[rng.below(items.size)] }

// Every state can be reached, and the extra transitions make forks, loops and self-loops.
pub fn random_world(edit rng: Rng, most_states: Size = usual_states) -> World {
  var states = copy names[..2 + rng.below(most_states - 1)]
  rng.shuffle(edit states)
  var starts: List<Text> = [states[0]], transitions = List<(Text, Text)>()
  if rng.below(4) == 0 { starts.push(pick(edit rng, states)) }
  for at in 1..states.size { transitions.push((pick(edit rng, states[..at]), states[at])) }
  for _ in 0..rng.below(most_states + 1) {
    transitions.push((pick(edit rng, states), pick(edit rng, states)))
  }

  World { starts, transitions, clock_skew: 1s * rng.below(2) }
}

pub fn looping_world(edit rng: Rng, most_states: Size) -> World {
  var world = random_world(edit rng, most_states)
  ways_back = world.transitions.filter(_ => rng.below(2) == 0).map(((from, to)) => (to, from))
  world.transitions.append(ways_back)
  world
}

pub fn declare(world: World) -> Lifecycle {
  Lifecycle.new(world.starts, world.transitions, Timing { clock_skew: world.clock_skew })
}

pub fn random_timing(edit rng: Rng, world: World) -> Timing {
  var timing = Timing { clock_skew: world.clock_skew, patience: 1m * rng.below(30) }
  for (_, state) in world.transitions {
    if rng.below(4) == 0 { timing.patience_in[state] = 1m * rng.below(30) }
    if rng.below(12) == 0 { timing.resting.push(state) }
  }

  timing
}

pub fn random_path(edit rng: Rng, world: World, longest: Int) -> List<Text> {
  var path: List<Text> = [pick(edit rng, world.starts)]
  while path.size < longest {
    ways_on = world.transitions.filter(((from, _)) => from == path[path.size - 1])
    if ways_on.is_empty() { break }
    path.push(pick(edit rng, ways_on).1)
  }

  path
}

// A true notice of one visit, with some of the evidence.
pub fn notice_of(edit rng: Rng, path: [Text], at: Int) -> Notice {
  var notice = Notice { state: path[at] }
  if at > 0 and rng.below(3) == 0 { notice.previous = path[at - 1] }
  if rng.below(2) == 0 { notice.sequence = 2 * at + rng.below(2) }
  if rng.below(2) == 0 { notice.time = Moment.from_seconds(at + rng.below(2)) }
  notice
}

// Most are true of one path, so that they often fit, but any field may be false.
pub fn random_notices(edit rng: Rng, world: World) -> List<Notice> {
  path = random_path(edit rng, world, 8)
  List.filled_by(1 + rng.below(6), _ => {
    var notice = notice_of(edit rng, path, rng.below(path.size))
    match rng.below(20) {
      0 => notice.state = pick(edit rng, names[..usual_states])
      1 => notice.previous = pick(edit rng, names[..usual_states])
      2 => notice.sequence = rng.below(8)
      3 => notice.time = Moment.from_seconds(rng.below(8))
      4 | 5 => {
        other = random_path(edit rng, world, 8)
        notice = notice_of(edit rng, other, rng.below(other.size))
      }
      else => {}
    }

    notice
  })
}

// Most have an id, which they may share, and which may be empty.
pub fn with_ids(edit rng: Rng, notices: [Notice]) -> List<Notice> {
  notices.map(notice => if rng.below(5) == 0 {
    notice
  } else {
    Notice { ..notice, id: pick<Text>(edit rng, ["0", "1", "2", ""]) }
  })
}

pub fn retimed(edit rng: Rng, notice: Notice) -> Notice {
  Notice { ..notice, time: Moment.from_seconds(rng.below(12)) }
}
