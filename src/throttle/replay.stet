// Plays a trace through a Throttler, as a forwarder whose timer is never late, and prints what
// happens a line at a time.
import ./account {
  after_event, ask_count, asks_in, asks_reported, asks_waiting, count_ended, count_new_reports,
  ending_by, gap_ends_are_later, is_full_account, is_longest_wait_first, rides_at_gap_end,
  same_new_reports, still_tells_of, tells_of,
}
import ./batches {
  print_carried, print_notices, print_reports, print_sends, print_verdict,
  stall_notices_are_in_order,
}
import /ids { StreamId, ViewerId }
import /throttler { StallAfter, Throttler }
import ./trace { Entry, Problem }
import ./transcript {
  Line, Summary, Transcript, added, has_printed, notices_in, origin, reports_in, sends_in,
  stalls_in,
}
import /waitlist { times_reported }

pub type IntervalMs = Int where 1 <= it <= trace.max_ms

pub type Replay {
  pub readonly throttler: Throttler,
  transcript: Transcript,
  pub readonly played: ProofOnly<List<Entry>> = proof_only([]),
}
  // Each upstream request has been printed once, in order, and no other has.
  claim sends_in(@transcript.lines) == @throttler.pacer.history

  // So has each notice.
  claim notices_in(@transcript.lines) == @throttler.stalls.taken and @throttler.stalls.notices == []

  // Each ask so far is either in a printed report or still waiting.
  claim every s: StreamId, v: ViewerId {
    asks_in(@played, s, v)
      == asks_reported(reports_in(@transcript.lines), s, v)
        + asks_waiting(@throttler.waitlist, s, v)
  }

  claim ask_count(@played) == @throttler.totals().received + @throttler.totals().repeats

  // No tick is overdue.
  claim every s, began in @throttler.pacer.open {
    @throttler.now() - began < @throttler.pacer.gap(s)
  }

  // The totals count the reports that have been printed. The rest are left for `finish`.
  claim count_ended(@transcript.lines, :answered) == @throttler.totals().answered
  claim count_ended(@transcript.lines, :dropped) == @throttler.totals().dropped
  claim count_ended(@transcript.lines, :carried) == 0
  claim every line in @transcript.lines { line is :upstream(_) | :ended(_) | :notice(_) }

  // Every time is one that a trace could have, so printing it loses nothing, and no sum clamps.
  claim fits_a_trace(@throttler.pacer.interval()) and fits_a_trace(@throttler.now() - origin)
  claim every _, began in @throttler.pacer.open { fits_a_trace(began - origin) }
  claim fits_a_trace(@throttler.stalls.max_interval)
  claim every s: StreamId { fits_a_trace(@throttler.pacer.gap(s)) }

  claim every method {
    @throttler.pacer.interval() == old @throttler.pacer.interval()
  }
  claim every method {
    @throttler.stalls.max_interval == old @throttler.stalls.max_interval
  }

spec fn fits_a_trace(time: Duration) -> Bool {
  time.micros() % 1000 == 0 and time <= trace.max_ms * 1ms
}

pub spec fn Replay.lines(self) -> [Line] { @transcript.lines }

pub fn Replay.new(
  interval_ms: IntervalMs,
  stall_after: StallAfter?,
  max_interval_ms: IntervalMs?,
) -> Replay {
  proved require if max_interval_ms is some(longest) {
    stall_after is not none and longest >= interval_ms
  }

  claim result.lines() == [] and result.played == []
  claim result.throttler.pacer.interval() == interval_ms * 1ms
  claim result.throttler.stalls.stall_after == stall_after
  claim result.throttler.stalls.max_interval == (max_interval_ms else interval_ms) * 1ms

  throttler = Throttler(interval_ms * 1ms, stall_after, max_interval_ms.map(ms => ms * 1ms))
  Replay { throttler, transcript: Transcript() }
}

pub fn Replay.play(edit self, entry: Entry) {
  claim fails == (origin + entry.at * 1ms < old @throttler.now())
  claim if fails { identical(self, old self) } else { @throttler.now() == origin + entry.at * 1ms }
  claim if succeeds { @played == old @played + [entry] }
  claim has_printed(old @lines(), @lines())
  claim if succeeds {
    every s: StreamId, v: ViewerId {
      @throttler.waitlist.wait(s, v)
        == after_event((old @throttler.waitlist).wait(s, v), s, v, entry.event, @throttler.now())
    }
  }

  claim tells_of(
    added(old @lines(), @lines()),
    old @throttler.waitlist,
    @throttler.waitlist,
    entry.event,
    @throttler.now(),
  )

  // A reconnect changes no wait, so the claims above would let it be passed over.
  claim if succeeds and entry.event is :reconnect(stream) {
    Throttler.reconnect(_, stream, origin + entry.at * 1ms) called
  }

  now = origin + entry.at * 1ms
  if now < @throttler.now() { fail Problem.out_of_order }

  // A gap that ends at the very time of this event ends first.
  @tick_until(now)
  spec ticked = @lines()
  @apply(entry, now)

  // The ticks print no reports, so the new ones are all the event's.
  prove added(old @lines(), @lines()) == added(old @lines(), ticked) + added(ticked, @lines())
  prove reports_in(added(old @lines(), ticked)) == []
}

// Passes an event to the throttler, and prints what comes of it. Its claims repeat those of `play`,
// whose proof rests on them.
fn Replay.apply(edit self, entry: Entry, now: MonotonicTime) {
  proved require now >= @throttler.now() and now == origin + entry.at * 1ms
  proved require every s, began in @throttler.pacer.open { now - began < @throttler.pacer.gap(s) }
  claim @throttler.now() == now and @played == old @played + [entry]
  claim has_printed(old @lines(), @lines())
  claim every s: StreamId, v: ViewerId {
    @throttler.waitlist.wait(s, v)
      == after_event((old @throttler.waitlist).wait(s, v), s, v, entry.event, now)
  }

  claim tells_of(
    added(old @lines(), @lines()),
    old @throttler.waitlist,
    @throttler.waitlist,
    entry.event,
    now,
  )

  match entry.event {
    :request(stream, viewer) =>
      print_verdict(edit @transcript, @throttler.request(stream, viewer, now), stream, now)
    :keyframe(stream) => print_reports(edit @transcript, @throttler.keyframe(stream, now), now)
    :leave(viewer) => print_reports(edit @transcript, @throttler.leave(viewer, now), now)
    :reconnect(stream) =>
      print_verdict(edit @transcript, @throttler.reconnect(stream, now), stream, now)
  }

  spec reported = @transcript.lines
  print_notices(edit @transcript, @throttler.take_notices())
  @played = proof_only(@played + [entry])

  // The lines up to `reported` tell of the event, and the notices after them don't change that.
  proof still_tells_of(
    old @transcript.lines,
    reported,
    @transcript.lines,
    old @throttler.waitlist,
    @throttler.waitlist,
    entry.event,
    now,
  )

  // So the counts in Replay's claims still add up.
  proof count_new_reports(
    old @transcript.lines,
    @transcript.lines,
    old @throttler.waitlist,
    ending_by(entry.event),
    now,
  )
}

// Makes each tick that's due by `now`. main.stet claims that every one is exactly on time.
fn Replay.tick_until(edit self, now: MonotonicTime) {
  proved require now >= @throttler.now() and fits_a_trace(now - origin)
  claim @throttler.now() <= now
  claim every s, began in @throttler.pacer.open { now - began < @throttler.pacer.gap(s) }
  claim identical(@throttler.waitlist, old @throttler.waitlist) and @played == old @played
  claim has_printed(old @lines(), @lines())
  claim every line in added(old @lines(), @lines()) { line is :upstream(_) | :notice(_) }

  while @throttler.next_tick() is some(due) and due <= now {
    invariant fits_a_trace(@throttler.now() - origin)
    invariant every _, began in @throttler.pacer.open { fits_a_trace(began - origin) }
    invariant every s: StreamId { fits_a_trace(@throttler.pacer.gap(s)) }
    invariant has_printed(old @lines(), @lines())
    invariant every i in old @lines().size..@lines().size {
      @lines()[i] is :upstream(_) | :notice(_)
    }

    spec last_time = @throttler.now()
    prove fits_a_trace(due - origin)
    spec before = @throttler
    streams = @throttler.tick(due)
    proof stall_notices_are_in_order(before, streams, due)
    print_sends(edit @transcript, streams, @throttler.take_notices(), due)

    // The loop never spins. `claim terminates` can't say so, since printing may wait for a reader,
    // and without that claim a `decreases` isn't checked.
    prove last_time < @throttler.now() <= now
  }
}

// Ends the replay at the time of its last event, and prints who was still waiting, the stalls that
// are left, and the totals.
pub fn Replay.finish(take self) -> Transcript {
  spec end = old @throttler.now()

  claim has_printed(old @lines(), result.lines)
  claim sends_in(result.lines) == old @throttler.pacer.history
  claim every s: StreamId, v: ViewerId {
    times_reported(reports_in(added(old @lines(), result.lines)), s, v)
      == if (old @throttler.waitlist).wait(s, v) is none { 0 } else { 1 }
  }

  claim (old @throttler.waitlist).ended_as(
    reports_in(added(old @lines(), result.lines)),
    :carried,
    end,
  )
  claim is_longest_wait_first(reports_in(added(old @lines(), result.lines)))
  claim rides_at_gap_end(result.lines, old @throttler.pacer)
  claim is_full_account(
    result.lines,
    old @played,
    old @throttler.pacer.interval(),
    old @throttler.stalls.max_interval,
    end,
  )

  // These are all whole milliseconds, so a gap that hasn't ended has at least one left.
  prove every s, began in @throttler.pacer.open { @throttler.pacer.gap(s) - (end - began) >= 1ms }

  Replay { throttler, transcript: so_far, .. } = take self
  var output = so_far
  now = throttler.now()
  totals = throttler.totals()
  stalled = throttler.stalls.stall_after.map(_ => output.stall_count)
  closing = throttler.close_with_stalls(now)
  summary = Summary {
    totals,
    carried: closing.handover.carried.size,
    upstream: output.upstream_count,
    stalled,
  }

  print_carried(edit output, closing, now)
  spec reported = output.lines
  print_notices(edit output, closing.notices)
  output.print(:total(summary))

  // The only new reports are the carried ones, which end at `reported`.
  proof same_new_reports(old @lines(), reported, output.lines)

  // Each of those rides upstream at the end of its gap, which is after the trace's end.
  prove rides_at_gap_end(output.lines, old @throttler.pacer)
  proof gap_ends_are_later(output.lines, old @throttler.pacer, old @throttler.stalls.max_interval)

  // They account for every ask that was still waiting, so the totals add up.
  proof count_new_reports(old @lines(), output.lines, old @throttler.waitlist, :carried, now)
  output
}

// Ends a replay that can't go on. How its waiting requests would have ended is unknown.
pub fn Replay.abandon(take self) {
  Replay { throttler, .. } = take self
  now = throttler.now()
  _ = throttler.close_with_stalls(now)
}
