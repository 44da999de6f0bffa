// Works out an object's status from notices that arrive late, twice or never.

pub module

import ./advice
import ./assessment
import ./declaration
import ./notice
import ./tracing
import ./tracker

pub type Lifecycle = declaration.Lifecycle
pub type Timing = declaration.Timing
pub type DeclarationError = declaration.DeclarationError

pub type Notice = notice.Notice
pub type Question = notice.Question

pub type Tracker = tracker.Tracker
pub type Update = tracker.Update
pub type UnknownQuestion = tracker.UnknownQuestion
pub type Status = assessment.Status
pub type Milestone = assessment.Milestone
pub type Visit = tracing.Visit
pub type Advice = advice.Advice
pub type Reason = advice.Reason
