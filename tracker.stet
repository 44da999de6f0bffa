// What has been heard about one object, and what has been announced about it.

import ./assessment { Assessment, Milestone, Status, assess }
import ./declaration { Lifecycle }
import ./notice { Clue, Notice, Question, in_standard_order }

// Follows one object. It doesn't hold its lifecycle, so that many trackers can share one.
pub type Tracker {
  // In the order that they first arrived. None is ever removed, since a Question counts them.
  notices: Map<Notice, Standing>,
  announced: Set<Text>,
}

// A dismissed notice is kept, so that delivering it again doesn't bring it back.
type Standing = believed | dismissed

pub data Update {
  status: Status,
  // The milestones that no earlier update had, in an order that they could have been reached in.
  milestones: List<Milestone>,
}

// A notice answers a question that this tracker can't have made.
pub data UnknownQuestion {}

UnknownQuestion is Shown {
  fn text(self) -> Text { "the notice answers a question from another tracker" }
}

pub fn Tracker.new() -> Tracker { Tracker { notices: Map(), announced: Set() } }

// Takes in a notice, and says where the object now stands.
pub fn Tracker.receive(edit self, lifecycle: Lifecycle, notice: Notice) -> Update
    fails UnknownQuestion {
  // Such an answer would be put after notices that haven't arrived yet.
  if notice.answers is some(question) and question.heard > @notices.size { fail UnknownQuestion {} }

  if not @notices.has(notice) { @notices[notice] = :believed }
  @update(lifecycle)
}

// Stops believing a notice, now and whenever it's delivered again. This is how a conflict ends. A
// milestone that was announced on its word isn't announced a second time.
pub fn Tracker.dismiss(edit self, lifecycle: Lifecycle, notice: Notice) -> Update {
  @notices[notice] = :dismissed
  @update(lifecycle)
}

// Call this just before you ask the source, and put the result in its reply's `answers`.
pub fn Tracker.question(self) -> Question { Question { heard: @notices.size } }

fn Tracker.update(edit self, lifecycle: Lifecycle) -> Update {
  assessment = @assess(lifecycle)
  Update { status: assessment.status, milestones: announce(edit @announced, assessment.milestones) }
}

pub fn Tracker.status(self, lifecycle: Lifecycle) -> Status { @assess(lifecycle).status }

// All the milestones that the notices establish, announced or not. A conflict establishes none.
pub fn Tracker.milestones(self, lifecycle: Lifecycle) -> List<Milestone> {
  @assess(lifecycle).milestones
}

fn Tracker.assess(self, lifecycle: Lifecycle) -> Assessment { assess(lifecycle, @clues()) }

fn Tracker.clues(self) -> List<Clue> {
  believed = in_standard_order(@notices.filter((_, standing) => standing is :believed).keys())
  questions = believed.filter_map(notice => notice.answers)
  newest =
    questions.max_by(question => question.heard) else return believed.map(notice => Clue { notice })
  believed.map(notice => {
    arrival = @arrival(notice)
    Clue { notice, arrival: if arrival < newest.heard { arrival } else { none } }
  })
}

// How many notices arrived before this one.
fn Tracker.arrival(self, notice: Notice) -> Size {
  @notices.position(notice) else panic("the notice is one of this tracker's")
}

// Returns the milestones that haven't been announced, and records that they now have.
fn announce(edit announced: Set<Text>, milestones: [Milestone]) -> List<Milestone> {
  var fresh = List<Milestone>()
  for milestone in milestones {
    if announced.add(milestone.state) { fresh.push(milestone) }
  }

  fresh
}
