// Decides when a stream has stalled and how far to back off, and holds the notices until the
// forwarder takes them.
import ./ids { StreamId }

pub type StallAfter = Int where 1 <= it <= 1_000_000

pub type StallEnding =
  | recovered   // A keyframe arrived.
  | deserted    // Its last waiting viewer left.
  | unresolved  // It was still stalled at the close.

pub type StallChange =
  | stalled(waiting: Size)  // The stall began, with this many viewers waiting.
  | ended(ending: StallEnding, lasted: Duration)

pub data Notice { stream: StreamId, at: MonotonicTime, change: StallChange }

pub type Stalls {
  pub readonly stall_after: StallAfter?,  // This is none if stalls are off.
  pub readonly max_interval: Duration,
  // Each stream's upstream requests since it last had nobody waiting, up to `stall_after`.
  pub readonly sends: Map<StreamId, Size> = Map(),
  // When each stalled stream stalled.
  pub readonly since: Map<StreamId, MonotonicTime> = Map(),
  pub readonly notices: List<Notice> = [],
  // Every notice that the forwarder has taken.
  pub readonly taken: ProofOnly<List<Notice>> = proof_only([]),
}
  // The notices tell of exactly the stalls that there have been.
  claim is_paired(@taken + @notices)
  claim every s: StreamId { stalled_since(@taken + @notices, s) == @since.get(s) }

  claim if @stall_after is none {
    @sends.is_empty() and @since.is_empty() and @taken + @notices == []
  }

// When the stream stalled, if these notices leave it stalled.
pub spec fn stalled_since(notices: [Notice], stream: StreamId) -> MonotonicTime? {
  last = try notices.last()
  if last.stream != stream { return stalled_since(notices[..notices.size - 1], stream) }
  if last.change is :stalled(_) { last.at } else { none }
}

// Each stream's notices begin and end a stall by turns, and each ending has its stall's length.
pub spec fn is_paired(notices: [Notice]) -> Bool {
  last = notices.last() else return true
  earlier = notices[..notices.size - 1]
  is_paired(earlier) and match last.change {
    :stalled(_) => stalled_since(earlier, last.stream) is none
    :ended(_, lasted) =>
      stalled_since(earlier, last.stream) is some(since) and lasted == last.at - since
  }
}

// Every stall that began has ended.
pub spec fn is_complete(notices: [Notice]) -> Bool {
  is_paired(notices) and every s: StreamId { stalled_since(notices, s) is none }
}

// `after` adds only notices that end a stall at `now`, in this way.
pub spec fn adds_endings(
  before: [Notice],
  after: [Notice],
  ending: StallEnding,
  now: MonotonicTime,
) -> Bool {
  before.is_prefix_of(after) and every i in before.size..after.size {
    after[i].at == now and after[i].change is :ended(how, _) and how == ending
  }
}

pub fn Stalls.new(stall_after: StallAfter?, max_interval: Duration) -> Stalls {
  Stalls { stall_after, max_interval }
}

// Counts the upstream request that's sent for a stream's only waiting viewer, as it begins to wait.
pub fn Stalls.count_first_send(edit self, stream: StreamId) {
  proved require (@sends.get(stream) else 0) == 0
  claim every s: StreamId {
    @sends.get(s) == if s == stream and @stall_after is not none { 1 } else { (old @sends).get(s) }
  }

  claim identical(@since, old @since) and @notices == old @notices

  if @stall_after is not none { @sends[stream] = 1 }
}

// Counts an upstream request that's sent at the end of a gap. If enough have gone unanswered before
// it, the stream stalls, and the notice says that `waiting` viewers wait.
pub fn Stalls.count_resend(edit self, stream: StreamId, waiting: Size, now: MonotonicTime) {
  spec before = (old @sends).get(stream) else 0
  spec is_counted = (old @stall_after) is some(enough) and before < enough
  spec does_stall =
    (old @stall_after) is not none and not is_counted and not (old @since).has(stream)

  claim every s: StreamId {
    @sends.get(s) == (if s == stream and is_counted { before + 1 } else { (old @sends).get(s) })
      and @since.get(s) == if s == stream and does_stall { now } else { (old @since).get(s) }
  }

  claim @notices
    == old @notices
      + if does_stall { [Notice { stream, at: now, change: :stalled(waiting) }] } else { [] }

  limit = @stall_after else return
  count = @sends.get(stream) else 0
  if count < limit {
    @sends[stream] = count + 1
  } else if not @since.has(stream) {
    @since[stream] = now
    @notices.push(Notice { stream, at: now, change: :stalled(waiting) })
  }
}

// The gap that follows one of this length, or none if the stream isn't stalled.
pub fn Stalls.back_off(self, stream: StreamId, last_gap: Duration) -> Duration? {
  if @since.has(stream) { min(last_gap * 2, @max_interval) } else { none }
}

// Forgets a stream that nobody waits on any more, and ends its stall if it has one.
pub fn Stalls.forget(edit self, stream: StreamId, ending: StallEnding, now: MonotonicTime) {
  @sends.swap_remove(stream)
  since = @since.swap_remove(stream) else return
  @notices.push(Notice { stream, at: now, change: :ended(ending, now - since) })
}

pub fn Stalls.take_notices(edit self) -> List<Notice> {
  @taken = proof_only(@taken + @notices)
  replace(edit @notices, [])
}

// Ends every stall as unresolved, and returns all the notices that haven't been taken.
pub fn Stalls.close(take self, now: MonotonicTime) -> List<Notice> {
  claim is_complete(old @taken + result) and adds_endings(old @notices, result, :unresolved, now)
  claim if old @stall_after is none { result == [] }

  var stalls = self
  streams = stalls.since.keys().sorted()
  for done, stream in streams {
    invariant every s, _ in stalls.since { streams[done..].has(s) }

    stalls.forget(stream, :unresolved, now)
  }

  stalls.take_notices()
}
