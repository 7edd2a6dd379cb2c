// Names, times and values that the library's tests share.
import ./ids { StreamId, ViewerId }
import ./pending { Ending, Report }
import ./stalls { Notice, StallEnding }

pub const camera = StreamId("camera")
pub const screen = StreamId("screen")
pub const ann = ViewerId("ann")
pub const bob = ViewerId("bob")

pub fn at(ms: Int) -> MonotonicTime { MonotonicTime.distant_past() + ms * 1ms }

pub fn report(
  stream: StreamId,
  viewer: ViewerId,
  ending: Ending,
  waited: Duration,
  repeats: Size = 0,
) -> Report {
  Report { stream, viewer, ending, waited, repeats }
}

pub fn stalled(stream: StreamId, ms: Int, waiting: Size) -> Notice {
  Notice { stream, at: at(ms), change: :stalled(waiting) }
}

pub fn ended(stream: StreamId, ms: Int, ending: StallEnding, lasted: Duration) -> Notice {
  Notice { stream, at: at(ms), change: :ended(ending, lasted) }
}

// The models' tests draw these. There are few streams and viewers, so that calls often overlap.
pub type Few = Int where 0 <= it <= 2
pub type Call = request(Few, Few) | keyframe(Few) | leave(Few) | reconnect(Few) | tick
pub type PauseMs = Int where 0 <= it <= 6  // The time between one call and the next.
