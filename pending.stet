// The token for a request that is waiting. It can't be copied or discarded, and the only way to be
// rid of one is `finish`, which turns it into a report.
import ./ids { StreamId, ViewerId }

pub unique type Pending {
  pub readonly asked_at: MonotonicTime,
  pub readonly repeats: Size,
} must finish

pub type Ending =
  | answered  // A keyframe arrived.
  | carried   // It was still waiting at the close, and rides on a later upstream request.
  | dropped   // Its viewer left.

// How a request ended.
pub data Report {
  stream: StreamId,
  viewer: ViewerId,
  ending: Ending,
  waited: Duration,  // This runs from the viewer's first ask.
  repeats: Size,     // How many more times the viewer asked while it waited.
}

pub fn Pending.new(now: MonotonicTime) -> Pending { Pending { asked_at: now, repeats: 0 } }

pub fn Pending.repeat(edit self) { count_one(edit @repeats) }

// This panics past 2^56. It's a function so that a claim can allow that panic and no other.
pub fn count_one(edit count: Size) { count += 1 }

pub fn Pending.finish(
  take self,
  stream: StreamId,
  viewer: ViewerId,
  ending: Ending,
  now: MonotonicTime,
) -> Report {
  Pending { asked_at, repeats } = take self
  Report { stream, viewer, ending, waited: now - asked_at, repeats }
}
