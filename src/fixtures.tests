// Names and times that the tests share.
import ./ids { StreamId }

pub const camera = StreamId("camera")
pub const screen = StreamId("screen")

pub fn at(ms: Int) -> MonotonicTime { MonotonicTime.distant_past() + ms * 1ms }
