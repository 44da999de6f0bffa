// The slow, plain model's advice. Like the rest of the model, it calls nothing of the package's.

import lifecycle { Advice, Notice, Status, Timing }
import ./model { World, are_one_event, could_be_latest, first_sent, has_id }

// What a caller could have written down about its own calls.
pub data Diary {
  created: Moment,
  arrivals: Map<Notice, Moment> = Map(),
  dismissed: List<Notice> = [],
}

// The same diary, with each event in place of its deliveries.
pub fn Diary.of_events(self) -> Diary {
  deliveries = @arrivals.keys()
  var events = Diary { created: @created, dismissed: @dismissed }  // Some may never have arrived.
  for notice, moment in @arrivals {
    event = first_sent(deliveries, notice)
    if not events.arrivals.has(event) { events.arrivals[event] = moment }
    if @dismissed.any(other => are_one_event(other, notice)) { events.dismissed.push(event) }
  }

  events
}

pub fn modeled_advice(
  world: World,
  timing: Timing,
  diary: Diary,
  status: Status,
  now: Moment,
) -> Advice {
  believed = diary.arrivals.keys().filter(notice => not diary.dismissed.has(notice))
  var patience = timing.patience
  news: List<Moment> = match status {
    :unheard => [diary.created]
    :known(state) => {
      can_move = world.transitions.any(((from, to)) => from == state and to != state)
      may_rest = not diary.dismissed.any(notice => has_only_a_state(world, notice))
      if (may_rest and timing.resting.has(state)) or not can_move { return :no_need }
      patience = timing.patience_in.get(state) else timing.patience
      could_be_latest(world, believed).map(notice => diary.arrivals[notice])
    }
    :one_of(_) => return :ask_now(:ambiguous)
    :conflict(culprits) => {
      for answer, in_hand in world.asked_after {
        known_by_then = Set.of(in_hand + [answer])
        if believed.has(answer) and culprits.all(notice => known_by_then.has(notice)) {
          return :needs_review
        }
      }

      return :ask_now(:conflict)
    }
  }

  deadlines = news.filter(arrival => arrival <= now + patience).map(arrival => arrival + patience)
  if deadlines.sorted().last() is some(last) and now < last { return :wait_until(last) }
  :ask_now(:overdue)
}

fn has_only_a_state(world: World, notice: Notice) -> Bool {
  declared = world.starts + world.transitions.map(((_, to)) => to)
  declared.has(notice.state)
    and not has_id(notice)
    and (notice.sequence, notice.time, notice.answers) == (none, none, none)
}
