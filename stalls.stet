// Decides when a stream has stalled and how far to back off, and holds the notices until the
// forwarder takes them.
import ./ids { StreamId }

pub type StallAfter = Int where 1 <= it <= 1_000_000

pub type StallEnding =
  | recovered   // A keyframe arrived.
  | deserted    // Its last waiting viewer left.
  | unresolved  // It was still stalled at the close.

pub type StallChange =
  | stalled(waiting: Size)  // The stall began, with this many viewers waiting.
  | ended(ending: StallEnding, lasted: Duration)

pub data Notice { stream: StreamId, at: MonotonicTime, change: StallChange }

pub type Stalls {
  pub readonly stall_after: StallAfter?,  // This is none if stalls are off.
  pub readonly max_interval: Duration,
  // Each stream's upstream requests since it last had nobody waiting, up to `stall_after`.
  pub readonly sends: Map<StreamId, Size> = Map(),
  // When each stalled stream stalled.
  pub readonly since: Map<StreamId, MonotonicTime> = Map(),
  pub readonly notices: List<Notice> = [],
}

pub fn Stalls.new(stall_after: StallAfter?, max_interval: Duration) -> Stalls {
  Stalls { stall_after, max_interval }
}

// Counts an upstream request, and stalls its stream if enough have gone unanswered before it.
pub fn Stalls.count_send(edit self, stream: StreamId, waiting: Size, now: MonotonicTime) {
  limit = @stall_after else return
  count = @sends.get(stream) else 0
  if count < limit {
    @sends[stream] = count + 1
  } else if not @since.has(stream) {
    @since[stream] = now
    @notices.push(Notice { stream, at: now, change: :stalled(waiting) })
  }
}

// The gap that follows one of this length, or none if the stream isn't stalled.
pub fn Stalls.back_off(self, stream: StreamId, last_gap: Duration) -> Duration? {
  if @since.has(stream) { min(last_gap * 2, @max_interval) } else { none }
}

// Forgets a stream that nobody waits on any more, and ends its stall if it has one.
pub fn Stalls.forget(edit self, stream: StreamId, ending: StallEnding, now: MonotonicTime) {
  @sends.swap_remove(stream)
  since = @since.swap_remove(stream) else return
  @notices.push(Notice { stream, at: now, change: :ended(ending, now - since) })
}

pub fn Stalls.take_notices(edit self) -> List<Notice> { replace(edit @notices, []) }

// Ends every stall as unresolved, and returns all the notices that haven't been taken.
pub fn Stalls.close(take self, now: MonotonicTime) -> List<Notice> {
  var stalls = self
  for stream in stalls.since.keys().sorted() { stalls.forget(stream, :unresolved, now) }
  stalls.take_notices()
}
