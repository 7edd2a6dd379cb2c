// The library's entry point. A forwarder tells a Throttler of each keyframe request, each keyframe,
// each viewer that leaves and each sender that reconnects, and the Throttler says when to send a
// request upstream.
//
// It reads no clock and sends nothing itself. Each call takes the current time, which must never be
// earlier than in the call before. In claims, `s` is any stream and `v` is any viewer, and the
// other terms are defined in throttler_terms.stet.
//
// A forwarder may read `next_tick` and the counts after every call, so none of those may loop over
// the streams or the viewers.

pub module

part throttler_terms

import maps
import ./ids
import ./pacer { GapLengths, Pacer, Sent, end_time }
import ./pending
import ./settling { emptied_streams, settle, settle_deserted }
import ./stage { Stage, backs_off_for_stalls, stage_of }
import ./stalls { Stalls, adds_endings, is_complete, stalled_since }
import ./waitlist { Waitlist, after_ask, reports_each_once, times_reported }

// The other modules are private, so callers get their types from here.
pub type StreamId = ids.StreamId
pub type ViewerId = ids.ViewerId
pub type Interval = pacer.Interval
pub type Ending = pending.Ending
pub type Report = pending.Report
pub type Totals = waitlist.Totals
pub type StallAfter = stalls.StallAfter
pub type StallEnding = stalls.StallEnding
pub type StallChange = stalls.StallChange
pub type Notice = stalls.Notice

// The most that `max_interval` may be, which is about 3,000 years. It's the command's limit on
// times and intervals too, and is a plain number so that the command's messages can give it.
internal const max_interval_ms = 100_000_000_000_000
const max_interval_limit = max_interval_ms * 1ms

// It holds the waiting requests' tokens, so it can't be discarded. End it with `close`.
// The command can read its fields, so that the replay's claims can build on the ones here.
pub type Throttler {
  internal readonly pacer: Pacer,
  internal readonly waitlist: Waitlist,
  internal readonly stalls: Stalls,
}
  // Whoever waits has a gap open, at whose end `tick` will ask again.
  claim every stream, _ in @waitlist.streams { @pacer.open.has(stream) }

  // Nobody began to wait in the future, so no report has a negative wait.
  claim every s: StreamId, v: ViewerId {
    if @waitlist.wait(s, v) is some(wait) { wait.since <= @pacer.now }
  }

  // A stream is stalled, or on its way there, only while someone waits on it.
  claim every s: StreamId {
    @waitlist.streams.has(s) or (@stalls.sends.get(s) else 0) == 0
  }
  claim every s, since in @stalls.since { @waitlist.streams.has(s) and since <= @pacer.now }

  claim @stalls.max_interval >= @pacer.interval() and backs_off_for_stalls(@pacer, @stalls)

  claim every method { @pacer.interval() == old @pacer.interval() }
  claim every method {
    @stalls.stall_after == old @stalls.stall_after
      and @stalls.max_interval == old @stalls.max_interval
  }

  // A notice only counts as taken once it has been returned.
  claim every method except [take_notices] { @stalls.taken == old @stalls.taken }

  // No call takes the time backward.
  claim every method { @pacer.now >= old @pacer.now }

pub type Verdict =
  | send_upstream  // Send a request for this stream now.
  | held           // One was sent recently, or nobody waits, so send nothing.

// What a closed throttler leaves to whoever takes over from it.
pub data Handover {
  // The requests that were still waiting. Each rides on its stream's next upstream request.
  carried: List<Report>,
  // When each stream with an open gap was last asked for. That includes every carried request's
  // stream, whose next upstream request is due one interval later, unless it's stalled.
  last_sent: Map<StreamId, MonotonicTime>,
}

// What `close_with_stalls` returns. It's a type of its own because a field added to Handover would
// break the forwarders that take one apart.
pub type Closing {
  pub handover: Handover,
  // The notices that hadn't been taken, and then one for each stall that's left unresolved.
  pub notices: List<Notice>,
  gap_lengths: GapLengths,
}

// When a stream in `handover.last_sent`, such as a carried request's, is next due upstream. It's
// none for any other stream, or if the time is beyond the clock's range.
pub fn Closing.due(self, stream: StreamId) -> MonotonicTime? {
  began = try @handover.last_sent.get(stream)
  end_time(began, @gap_lengths.of(stream))
}

// `stall_after` turns stalls on. A stream then stalls if someone still waits on it at the end of an
// interval, after that many upstream requests. While it's stalled, each gap between its requests is
// twice the last, up to `max_interval`, which defaults to the interval.
pub fn Throttler.new(
  interval: Interval,
  stall_after: StallAfter? = none,
  max_interval: Duration? = none,
) -> Throttler {
  require if max_interval is some(longest) {
    stall_after is not none and interval <= longest <= max_interval_limit
  }

  claim result.pacer.interval() == interval and result.pacer.history == []
  claim result.waitlist.streams.is_empty() and result.totals() == Totals {}
  claim result.stalls.stall_after == stall_after
  claim result.stalls.max_interval == (max_interval else interval)
  claim result.stalls.notices == [] and result.stalls.taken == []
  claim result.now() == MonotonicTime.distant_past()

  Throttler {
    pacer: Pacer(interval),
    waitlist: Waitlist(),
    stalls: Stalls(stall_after, max_interval else interval),
  }
}

// A viewer asks for a keyframe. It waits from now on, whatever the verdict.
pub fn Throttler.request(
  edit self,
  stream: StreamId,
  viewer: ViewerId,
  now: MonotonicTime,
) -> Verdict {
  require now >= @now()
  claim never panics except [pending.count_one]
  claim @now() == now
  claim (result == :held) == (old @pacer.open).has(stream)
  claim @pacer.history == match result {
    :send_upstream => old @pacer.history + [Sent { stream, at: now }]
    :held => old @pacer.history
  }

  claim every s, began in @pacer.open { began == now or (old @pacer.open).get(s) == began }
  claim @waitlist.wait(stream, viewer) == after_ask((old @waitlist).wait(stream, viewer), now)
  claim every s: StreamId, v: ViewerId {
    (s == stream and v == viewer) or @waitlist.wait(s, v) == (old @waitlist).wait(s, v)
  }

  claim @totals()
    == if (old @waitlist).wait(stream, viewer) is none {
      Totals { ..old @totals(), received: old @totals().received + 1 }
    } else {
      Totals { ..old @totals(), repeats: old @totals().repeats + 1 }
    }

  // It never begins or ends a stall, or changes an open gap.
  claim @stalls.notices == old @stalls.notices
  claim every s: StreamId {
    before = (old self).stage(s)
    @stage(s)
      == if s == stream and result == :send_upstream { @after_send(before, now) } else { before }
  }

  @pacer.advance(now)
  @waitlist.add(stream, viewer, now)
  if not @pacer.try_send(stream) { return :held }

  // With no gap open, nobody else was waiting, so this request starts the count and can't stall.
  @stalls.count_first_send(stream)
  :send_upstream
}

// A keyframe answers everyone who is waiting on its stream. It ends a stall and its back-off, but
// the next upstream request still waits until one interval after the last.
pub fn Throttler.keyframe(edit self, stream: StreamId, now: MonotonicTime) -> List<Report> {
  require now >= @now()
  claim never panics
  claim @now() == now
  claim every s: StreamId, v: ViewerId {
    @waitlist.wait(s, v) == if s == stream { none } else { (old @waitlist).wait(s, v) }
  }

  claim reports_each_once(old @waitlist, @waitlist, result)
  claim (old @waitlist).ended_as(result, :answered, now)
  claim every report in result { report.waited >= 0s }
  claim @totals() == Totals { ..old @totals(), answered: old @totals().answered + result.size }
  claim @pacer.history == old @pacer.history
  claim @has_settled(old self, :recovered)

  @pacer.advance(now)
  settle(edit @pacer, edit @stalls, stream, :recovered)
  @waitlist.answer(stream, now)
}

// A viewer leaves, which drops its requests on every stream.
pub fn Throttler.leave(edit self, viewer: ViewerId, now: MonotonicTime) -> List<Report> {
  require now >= @now()
  claim never panics
  claim @now() == now
  claim every s: StreamId, v: ViewerId {
    @waitlist.wait(s, v) == if v == viewer { none } else { (old @waitlist).wait(s, v) }
  }

  claim reports_each_once(old @waitlist, @waitlist, result)
  claim (old @waitlist).ended_as(result, :dropped, now)
  claim every report in result { report.waited >= 0s }
  claim @totals() == Totals { ..old @totals(), dropped: old @totals().dropped + result.size }
  claim @pacer.history == old @pacer.history
  claim @has_settled(old self, :deserted)

  @pacer.advance(now)
  reports = @waitlist.drop_viewer(viewer, now)
  if @stalls.stall_after is not none {
    settle_deserted(edit @pacer, edit @stalls, emptied_streams(@waitlist, reports))
  }

  reports
}

// A stream's sender has a new connection, which never heard the requests so far. If someone waits,
// it's asked again, either now or by the `tick` that's due one interval after the last request. A
// stall goes on, but its back-off starts over.
pub fn Throttler.reconnect(edit self, stream: StreamId, now: MonotonicTime) -> Verdict {
  require now >= @now()
  claim never panics
  claim @now() == now
  claim (result == :send_upstream)
    == (old @is_stalled(stream) and now - old @pacer.open[stream] >= @pacer.interval())
  claim @pacer.history == match result {
    :send_upstream => old @pacer.history + [Sent { stream, at: now }]
    :held => old @pacer.history
  }

  claim every s: StreamId {
    before = (old self).stage(s)
    @stage(s)
      == if s == stream {
        before.after_reconnect(now, @pacer.interval(), @stalls.max_interval)
      } else {
        before
      }
  }

  // No viewer is left waiting for more than an interval before the new connection is asked, and
  // no sender is bothered for nobody.
  claim if @waiting_on(stream) > 0 {
    result == :send_upstream or @stage(stream).is_due_within(@pacer.interval(), now)
  } else {
    result == :held
  }

  // It ends no wait, and begins or ends no stall.
  claim identical(@waitlist, old @waitlist) and identical(@stalls, old @stalls)

  @pacer.advance(now)

  // Only a stalled stream has a gap that can be cut short.
  if not @stalls.since.has(stream) { return :held }
  @pacer.cut_short(stream)

  // This request isn't counted toward a stall, since the stream has already stalled.
  first_back_off = @stalls.back_off(stream, @pacer.interval())
  if @pacer.try_send(stream, first_back_off) { :send_upstream } else { :held }
}

// When `tick` should next be called, or none if there's no need. Any other call may change it.
pub fn Throttler.next_tick(self) -> MonotonicTime? {
  claim @pacer.ends_next_at(result)

  @pacer.next_end()
}

// Closes the gaps that have ended, and returns the streams that someone still waits on. Send a
// request upstream for each of them now. Their new gaps start at `now`, so even if the call is
// late, that has to be the present time, and not the one that `next_tick` gave.
pub fn Throttler.tick(edit self, now: MonotonicTime) -> List<StreamId> {
  require now >= @now()
  claim never panics
  claim @now() == now
  claim @pacer.history == old @pacer.history + result.map(stream => Sent { stream, at: now })
  claim identical(@waitlist, old @waitlist)
  claim terminates

  // Nobody waits unheard, and no sender is bothered for nobody.
  claim every stream, _ in @waitlist.streams {
    limit = if @is_stalled(stream) { @stalls.max_interval } else { @pacer.interval() }
    @pacer.history.any(sent => sent.stream == stream and now - sent.at < limit)
  }

  claim every stream in result {
    any v: ViewerId { @waitlist.wait(stream, v) is not none }
  }

  // No gap that has ended is left open, to hold back a later request.
  claim every s, began in @pacer.open { now - began < @pacer.gap(s) }

  // It asks for just the streams whose gaps have ended, and only those can stall or back off.
  claim every s: StreamId {
    result.has(s) == ((old self).stage(s).is_due(now) and @waitlist.streams.has(s))
  }

  claim every s: StreamId {
    before = (old self).stage(s)
    @stage(s) == if before.is_due(now) { @after_gap(before, s, now) } else { before }
  }

  // The new notices are of those stalls, in the order of the result.
  claim @stalls.notices == old @stalls.notices + (old self).stall_notices(result, now)

  // A timer that follows `next_tick` never spins.
  claim if @next_tick() is some(due) { due > now }

  @pacer.advance(now)
  var resend = List<StreamId>()
  while @pacer.close_ended() is some((stream, last_gap)) {
    decreases @pacer.ended_count()
    invariant backs_off_for_stalls(@pacer, @stalls)
    invariant @stalls.notices == old @stalls.notices + (old self).stall_notices(resend, now)
    invariant every s: StreamId {
      before = (old self).stage(s)
      after = stage_of(@pacer, @stalls, s)
      if before.is_due(now) and not after.is_due(now) {
        after == (old self).after_gap(before, s, now) and resend.has(s) == @waitlist.streams.has(s)
      } else {
        after == before and not resend.has(s)
      }
    }

    waiting = @waitlist.waiting_on(stream)
    if waiting == 0 { continue }

    // The gap is closed, so the request is sure to go. It's counted first because that may stall
    // the stream, which decides how long the next gap is.
    @stalls.count_resend(stream, waiting, now)
    if @pacer.try_send(stream, @stalls.back_off(stream, last_gap)) { resend.push(stream) }
  }

  resend
}

// Returns the notices of the stalls that have begun or ended since this was last called, in order.
// `tick`, `keyframe` and `leave` can add to them.
pub fn Throttler.take_notices(edit self) -> List<Notice> {
  claim never panics
  claim result == old @stalls.notices and @stalls.notices == []
  claim @stalls.taken == old @stalls.taken + result
  claim identical(@pacer, old @pacer) and identical(@waitlist, old @waitlist)
  claim identical(@stalls.since, old @stalls.since) and identical(@stalls.sends, old @stalls.sends)

  @stalls.take_notices()
}

pub fn Throttler.is_stalled(self, stream: StreamId) -> Bool {
  claim result == (stalled_since(@stalls.taken + @stalls.notices, stream) is not none)
  claim if result { @waiting_on(stream) > 0 }

  @stalls.since.has(stream)
}

// Ends the throttler, and reports each request that's still waiting as carried. If stalls are on,
// call `close_with_stalls` instead, since a Handover has no room for the last notices.
pub fn Throttler.close(take self, now: MonotonicTime) -> Handover {
  require now >= @now()
  claim never panics except [refuse_with_stalls]
  claim before refuse_with_stalls() { old @stalls.stall_after is not none }
  claim old @stalls.stall_after is none and (old self).hands_over(result, now)

  // This isn't a `require`, which a forwarder that proves its guards would have no way to meet.
  if @stalls.stall_after is not none { refuse_with_stalls() }
  @close_with_stalls(now).handover
}

fn refuse_with_stalls() -> never { panic("stalls are on, so call close_with_stalls") }

// Closes a throttler whose stalls are on or off, and reports each stall that's left as unresolved.
pub fn Throttler.close_with_stalls(take self, now: MonotonicTime) -> Closing {
  require now >= @now()
  claim never panics
  claim (old self).hands_over(result.handover, now)
  claim is_complete(old @stalls.taken + result.notices)
  claim adds_endings(old @stalls.notices, result.notices, :unresolved, now)
  claim every s, began in old @pacer.open {
    gap = (old @pacer).gap(s)
    if result.due(s) is some(due) {
      due - began == gap
    } else {
      MonotonicTime.distant_future() - began < gap
    }
  }

  Throttler { pacer, waitlist, stalls } = take self
  Closing {
    handover: Handover { carried: waitlist.close(now), last_sent: pacer.open },
    notices: stalls.close(now),
    gap_lengths: pacer.lengths,
  }
}

// The time of the latest call.
pub fn Throttler.now(self) -> MonotonicTime { @pacer.now }

pub fn Throttler.totals(self) -> Totals { @waitlist.totals }

// Counts the viewers who are waiting, once for each stream that they wait on.
pub fn Throttler.waiting(self) -> Size {
  claim result == maps.sum(@waitlist.streams, viewers => viewers.size)
  claim result == @totals().received - @totals().answered - @totals().dropped

  @waitlist.waiting()
}

pub fn Throttler.waiting_on(self, stream: StreamId) -> Size {
  claim result == if @waitlist.streams.get(stream) is some(viewers) { viewers.size } else { 0 }

  @waitlist.waiting_on(stream)
}
