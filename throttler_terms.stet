// The terms that throttler.stet's claims use. None of this is built into a program.
part of throttler

internal spec fn Throttler.stage(self, stream: StreamId) -> Stage {
  stage_of(@pacer, @stalls, stream)
}

internal spec fn Throttler.after_send(self, before: Stage, now: MonotonicTime) -> Stage {
  before.after_send(now, @pacer.interval(), @stalls.stall_after, @stalls.max_interval)
}

// A stream whose gap has ended is asked for again if someone waits, and otherwise its gap closes.
internal spec fn Throttler.after_gap(
  self,
  before: Stage,
  stream: StreamId,
  now: MonotonicTime,
) -> Stage {
  if @waitlist.streams.has(stream) {
    @after_send(before, now)
  } else {
    Stage { ..before, asked_at: none }
  }
}

// The notices that are owed if these streams are asked for at `now`.
internal spec fn Throttler.stall_notices(
  self,
  streams: [StreamId],
  now: MonotonicTime,
) -> [Notice] {
  streams.flat_map(stream => if @stage(stream).is_about_to_stall(@stalls.stall_after) {
    [Notice { stream, at: now, change: :stalled(@waitlist.waiting_on(stream)) }]
  } else {
    []
  })
}

// Each stall that nobody waits on any more has ended in this way, and the other streams are as they
// were.
internal spec fn Throttler.has_settled(self, before: Throttler, ending: StallEnding) -> Bool {
  adds_endings(before.stalls.notices, @stalls.notices, ending, @now()) and every s: StreamId {
    @stage(s)
      == if @waitlist.streams.has(s) {
        before.stage(s)
      } else {
        before.stage(s).after_last_wait(@now(), @pacer.interval())
      }
  }
}

// The handover reports each waiting request once, as carried at `now`, and lists every open gap.
internal spec fn Throttler.hands_over(self, handover: Handover, now: MonotonicTime) -> Bool {
  Handover { carried, last_sent } = handover
  has_each_once = every s: StreamId, v: ViewerId {
    times_reported(carried, s, v) == if @waitlist.wait(s, v) is none { 0 } else { 1 }
  }

  has_each_once
    and @waitlist.ended_as(carried, :carried, now)
    and carried.size == @totals().received - @totals().answered - @totals().dropped
    and (every report in carried { report.waited >= 0s and last_sent.has(report.stream) })
    and last_sent == @pacer.open
}
