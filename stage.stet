// The rules for one stream's gaps and stalls. Only claims use this module.
import ./ids { StreamId }
import ./pacer { Pacer }
import ./stalls { StallAfter, Stalls }

// All that's known of a stream, apart from who waits on it.
pub spec data Stage {
  asked_at: MonotonicTime?,  // When its open gap began, or none if a request may go at once.
  gap: Duration,
  sends: Int,  // Its upstream requests since nobody waited, up to the number that stalls it.
  stalled_at: MonotonicTime?,
}

pub spec fn stage_of(pacer: Pacer, stalls: Stalls, stream: StreamId) -> Stage {
  Stage {
    asked_at: pacer.open.get(stream),
    gap: pacer.gap(stream),
    sends: stalls.sends.get(stream) else 0,
    stalled_at: stalls.since.get(stream),
  }
}

// Each stalled stream has a flexible gap, which is no longer than the maximum. Any other stream's
// gap is one interval.
pub spec fn backs_off_for_stalls(pacer: Pacer, stalls: Stalls) -> Bool {
  every s: StreamId {
    if stalls.since.has(s) {
      pacer.lengths.flexible.has(s) and pacer.gap(s) <= stalls.max_interval
    } else {
      pacer.gap(s) == pacer.interval()
    }
  }
}

pub spec fn Stage.is_due(self, now: MonotonicTime) -> Bool {
  @asked_at is some(began) and now - began >= @gap
}

pub spec fn Stage.is_due_within(self, limit: Duration, now: MonotonicTime) -> Bool {
  @asked_at is some(began) and @gap - (now - began) <= limit
}

// One more upstream request would begin a stall.
pub spec fn Stage.is_about_to_stall(self, stall_after: StallAfter?) -> Bool {
  @stalled_at is none and stall_after is some(limit) and @sends >= limit
}

// What an upstream request at `now` makes of it.
pub spec fn Stage.after_send(
  self,
  now: MonotonicTime,
  interval: Duration,
  stall_after: StallAfter?,
  max_interval: Duration,
) -> Stage {
  stalled_at: MonotonicTime? = if @is_about_to_stall(stall_after) { now } else { @stalled_at }
  Stage {
    asked_at: now,
    gap: if stalled_at is none { interval } else { min(@gap + @gap, max_interval) },
    sends: if stall_after is some(limit) and @sends < limit { @sends + 1 } else { @sends },
    stalled_at,
  }
}

// What it becomes when its sender reconnects at `now`. Only a stalled stream has a back-off to
// lose.
pub spec fn Stage.after_reconnect(
  self,
  now: MonotonicTime,
  interval: Duration,
  max_interval: Duration,
) -> Stage {
  if @stalled_at is none { return self }
  if @asked_at is some(began) and now - began < interval { return Stage { ..self, gap: interval } }
  Stage { ..self, asked_at: now, gap: min(interval + interval, max_interval) }
}

// What it becomes when nobody waits on it any more.
pub spec fn Stage.after_last_wait(self, now: MonotonicTime, interval: Duration) -> Stage {
  is_over = @stalled_at is not none and @asked_at is some(began) and now - began >= interval
  Stage {
    asked_at: if is_over { none } else { @asked_at },
    gap: interval,
    sends: 0,
    stalled_at: none,
  }
}
