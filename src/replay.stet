// Plays a trace through a Throttler, as a forwarder whose timer is never late, and prints what
// happens a line at a time.
import ./ids { StreamId, ViewerId }
import ./pacer { Sent }
import ./pending { Report }
import ./throttler { Throttler }
import ./trace { Entry, Event, Problem }
import ./transcript {
  Ended, Line, Summary, Transcript, added, has_printed, origin, reports_in, sends_in,
}
import ./waitlist { Wait, Waitlist, after_ask, reports_each_once }

pub type IntervalMs = Int where 1 <= it <= trace.max_ms

pub type Replay { throttler: Throttler, transcript: Transcript }
  // Each upstream request has been printed once, in order, and no other has.
  claim sends_in(@transcript.lines) == @throttler.pacer.history

  // No tick is overdue.
  claim every _, began in @throttler.pacer.open {
    @throttler.now() - began < @throttler.pacer.interval
  }

pub spec fn Replay.lines(self) -> [Line] { @transcript.lines }

// What an event at `now` makes of one viewer's wait on one stream.
pub spec fn after_event(
  before: Wait?,
  stream: StreamId,
  viewer: ViewerId,
  event: Event,
  now: MonotonicTime,
) -> Wait? {
  match event {
    :request(s, v) if s == stream and v == viewer => after_ask(before, now)
    :keyframe(s) if s == stream => none
    :leave(v) if v == viewer => none
    else => before
  }
}

// The lines report each request that an event at `now` ended, once and truly, and no other.
pub spec fn tells_of(
  lines: [Line],
  before: Waitlist,
  after: Waitlist,
  event: Event,
  now: MonotonicTime,
) -> Bool {
  reports = reports_in(lines)
  reports_each_once(before, after, reports)
    and before.ended_as(reports, if event is :keyframe(_) { :answered } else { :dropped }, now)
    and is_longest_wait_first(reports)
    and every line in lines {
      line is :upstream(_) or (line is :ended(ended) and ended.at == now)
    }
}

pub spec fn is_longest_wait_first(reports: [Report]) -> Bool {
  every i in 1..reports.size { reports[i - 1].waited.ms() >= reports[i].waited.ms() }
}

pub fn Replay.new(interval_ms: IntervalMs) -> Replay {
  claim result.lines() == [] and result.throttler.pacer.interval == interval_ms * 1ms

  Replay { throttler: Throttler(interval_ms * 1ms), transcript: Transcript() }
}

pub fn Replay.play(edit self, entry: Entry) {
  claim fails == (origin + entry.at * 1ms < old @throttler.now())
  claim if fails { identical(self, old self) } else { @throttler.now() == origin + entry.at * 1ms }
  claim has_printed(old @lines(), @lines())
  claim if succeeds {
    every s: StreamId, v: ViewerId {
      @throttler.waitlist.wait(s, v)
        == after_event((old @throttler.waitlist).wait(s, v), s, v, entry.event, @throttler.now())
    }
  }

  claim tells_of(
    added(old @lines(), @lines()),
    old @throttler.waitlist,
    @throttler.waitlist,
    entry.event,
    @throttler.now(),
  )

  now = origin + entry.at * 1ms
  if now < @throttler.now() { fail Problem.out_of_order }

  // An interval that ends at the very time of this event ends first.
  @tick_until(now)
  spec ticked = @lines()
  @apply(entry.event, now)
  prove added(old @lines(), @lines()) == added(old @lines(), ticked) + added(ticked, @lines())
  prove reports_in(added(old @lines(), ticked)) == []
  prove reports_in(added(old @lines(), @lines())) == reports_in(added(ticked, @lines()))
}

fn Replay.apply(edit self, event: Event, now: MonotonicTime) {
  proved require now >= @throttler.now()
  proved require every _, began in @throttler.pacer.open { now - began < @throttler.pacer.interval }
  claim @throttler.now() == now
  claim has_printed(old @lines(), @lines())
  claim every s: StreamId, v: ViewerId {
    @throttler.waitlist.wait(s, v)
      == after_event((old @throttler.waitlist).wait(s, v), s, v, event, now)
  }

  claim tells_of(
    added(old @lines(), @lines()),
    old @throttler.waitlist,
    @throttler.waitlist,
    event,
    now,
  )

  match event {
    :request(stream, viewer) => match @throttler.request(stream, viewer, now) {
      :send_upstream => @transcript.print(:upstream(Sent { stream, at: now }))
      :held => {}
    }
    :keyframe(stream) => print_reports(edit @transcript, @throttler.keyframe(stream, now), now)
    :leave(viewer) => print_reports(edit @transcript, @throttler.leave(viewer, now), now)
  }
}

// Makes each tick that's due by `now`.
fn Replay.tick_until(edit self, now: MonotonicTime) {
  proved require now >= @throttler.now()
  claim before Throttler.tick(throttler, at) { throttler.next_tick() == at }
  claim @throttler.now() <= now
  claim every _, began in @throttler.pacer.open { now - began < @throttler.pacer.interval }
  claim identical(@throttler.waitlist, old @throttler.waitlist)
  claim has_printed(old @lines(), @lines())
  claim every line in added(old @lines(), @lines()) { line is :upstream(_) }

  while @throttler.next_tick() is some(due) and due <= now {
    decreases (now - @throttler.now()).micros()

    print_sends(edit @transcript, @throttler.tick(due), due)
  }
}

// Ends the replay at the time of its last event, and prints who was still waiting, and the totals.
pub fn Replay.finish(take self) {
  Replay { throttler, transcript: so_far } = take self
  var output = so_far
  now = throttler.now()
  interval = throttler.pacer.interval
  totals = throttler.totals()
  handover = throttler.close(now)
  carried = handover.carried.size
  for report in take longest_wait_first(take handover.carried) {
    rides_at = handover.last_sent[report.stream] + interval
    output.print(:carried(Ended { at: now, report }, rides_at))
  }

  output.print(:total(Summary { totals, carried, upstream: output.upstream_count }))
}

// Ends a replay that can't go on. How its waiting requests would have ended is unknown.
pub fn Replay.abandon(take self) {
  Replay { throttler, .. } = take self
  now = throttler.now()
  _ = throttler.close(now)
}

fn print_sends(edit output: Transcript, take streams: List<StreamId>, at: MonotonicTime) {
  claim output.lines
    == old output.lines + (old streams).map(stream => Line.upstream(Sent { stream, at }))
  claim sends_in(output.lines)
    == sends_in(old output.lines) + (old streams).map(stream => Sent { stream, at })
  claim has_printed(old output.lines, output.lines)

  for stream in take streams { output.print(:upstream(Sent { stream, at })) }
}

fn print_reports(edit output: Transcript, take reports: List<Report>, now: MonotonicTime) {
  claim has_printed(old output.lines, output.lines)
  claim sends_in(output.lines) == sends_in(old output.lines)
  claim is_permutation(reports_in(added(old output.lines, output.lines)), old reports)
    and is_longest_wait_first(reports_in(added(old output.lines, output.lines)))
  claim every line in added(old output.lines, output.lines) {
    line is :ended(ended) and ended.at == now
  }

  sorted = longest_wait_first(reports)
  spec all = sorted
  for done, report in take sorted {
    invariant output.lines
      == old output.lines + all[..done].map(each => Line.ended(Ended { at: now, report: each }))

    output.print(:ended(Ended { at: now, report }))
  }

  prove added(old output.lines, output.lines)
    == all.map(each => Line.ended(Ended { at: now, report: each }))
  prove reports_in(added(old output.lines, output.lines)) == all
}

fn longest_wait_first(take reports: List<Report>) -> List<Report> {
  claim is_permutation(result, old reports) and is_longest_wait_first(result)

  reports.sorted_by(report => (-report.waited.ms(), report.stream, report.viewer))
}
