// Names and times that the tests share.
import ./ids { StreamId, ViewerId }
import ./pending { Ending, Report }

pub const camera = StreamId("camera")
pub const screen = StreamId("screen")
pub const ann = ViewerId("ann")
pub const bob = ViewerId("bob")

pub fn at(ms: Int) -> MonotonicTime { MonotonicTime.distant_past() + ms * 1ms }

pub fn report(
  stream: StreamId,
  viewer: ViewerId,
  ending: Ending,
  waited: Duration,
  repeats: Size = 0,
) -> Report {
  Report { stream, viewer, ending, waited, repeats }
}
