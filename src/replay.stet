// Plays a trace through a Throttler, as a forwarder whose timer is never late, and prints what
// happens a line at a time.
import ./ids { StreamId }
import ./pacer { Sent }
import ./pending { Report }
import ./throttler { Throttler }
import ./trace { Entry, Problem }
import ./transcript { Ended, Line, Summary, Transcript, has_printed, origin, sends_in }

pub type IntervalMs = Int where 1 <= it <= trace.max_ms

pub type Replay { throttler: Throttler, transcript: Transcript }
  // Each upstream request has been printed once, in order, and no other has.
  claim sends_in(@transcript.lines) == @throttler.pacer.history

  // No tick is overdue.
  claim every _, began in @throttler.pacer.open {
    @throttler.now() - began < @throttler.pacer.interval
  }

pub spec fn Replay.lines(self) -> [Line] { @transcript.lines }

pub fn Replay.new(interval_ms: IntervalMs) -> Replay {
  claim result.lines() == [] and result.throttler.pacer.interval == interval_ms * 1ms

  Replay { throttler: Throttler(interval_ms * 1ms), transcript: Transcript() }
}

pub fn Replay.play(edit self, entry: Entry) {
  claim fails == (origin + entry.at * 1ms < old @throttler.now())
  claim if fails { identical(self, old self) } else { @throttler.now() == origin + entry.at * 1ms }
  claim has_printed(old @lines(), @lines())

  now = origin + entry.at * 1ms
  if now < @throttler.now() { fail Problem.out_of_order }

  // An interval that ends at the very time of this event ends first.
  @tick_until(now)
  match entry.event {
    :request(stream, viewer) => match @throttler.request(stream, viewer, now) {
      :send_upstream => @transcript.print(:upstream(Sent { stream, at: now }))
      :held => {}
    }
    :keyframe(stream) => print_reports(edit @transcript, @throttler.keyframe(stream, now), now)
    :leave(viewer) => print_reports(edit @transcript, @throttler.leave(viewer, now), now)
  }
}

// Makes each tick that's due by `now`.
fn Replay.tick_until(edit self, now: MonotonicTime) {
  proved require now >= @throttler.now()
  claim before Throttler.tick(throttler, at) { throttler.next_tick() == at }
  claim @throttler.now() <= now
  claim every _, began in @throttler.pacer.open { now - began < @throttler.pacer.interval }
  claim identical(@throttler.waitlist, old @throttler.waitlist)
  claim has_printed(old @lines(), @lines())

  while @throttler.next_tick() is some(due) and due <= now {
    decreases (now - @throttler.now()).micros()

    print_sends(edit @transcript, @throttler.tick(due), due)
  }
}

// Ends the replay at the time of its last event, and prints who was still waiting, and the totals.
pub fn Replay.finish(take self) {
  Replay { throttler, transcript: so_far } = take self
  var output = so_far
  now = throttler.now()
  interval = throttler.pacer.interval
  totals = throttler.totals()
  handover = throttler.close(now)
  carried = handover.carried.size
  for report in take longest_wait_first(take handover.carried) {
    rides_at = handover.last_sent[report.stream] + interval
    output.print(:carried(Ended { at: now, report }, rides_at))
  }

  output.print(:total(Summary { totals, carried, upstream: output.upstream_count }))
}

// Ends a replay that can't go on. How its waiting requests would have ended is unknown.
pub fn Replay.abandon(take self) {
  Replay { throttler, .. } = take self
  now = throttler.now()
  _ = throttler.close(now)
}

fn print_sends(edit output: Transcript, take streams: List<StreamId>, at: MonotonicTime) {
  claim sends_in(output.lines)
    == sends_in(old output.lines) + (old streams).map(stream => Sent { stream, at })
  claim has_printed(old output.lines, output.lines)

  for stream in take streams { output.print(:upstream(Sent { stream, at })) }
}

fn print_reports(edit output: Transcript, take reports: List<Report>, now: MonotonicTime) {
  claim sends_in(output.lines) == sends_in(old output.lines)
  claim has_printed(old output.lines, output.lines)

  for report in take longest_wait_first(reports) { output.print(:ended(Ended { at: now, report })) }
}

fn longest_wait_first(take reports: List<Report>) -> List<Report> {
  reports.sorted_by(report => (-report.waited.ms(), report.stream, report.viewer))
}
