// Plays a trace through a Throttler, as a forwarder whose timer is never late, and prints what
// happens a line at a time.
import ./pacer { Sent }
import ./pending { Report }
import ./throttler { Throttler }
import ./trace { Entry, Problem }
import ./transcript { Ended, Summary, Transcript, origin }

pub type IntervalMs = Int where 1 <= it <= trace.max_ms

pub type Replay {
  throttler: Throttler,
  interval: Duration,
  upstream_count: Size = 0,
  transcript: Transcript = Transcript(),
}

pub fn Replay.new(interval_ms: IntervalMs) -> Replay {
  interval = interval_ms * 1ms
  Replay { throttler: Throttler(interval), interval }
}

pub fn Replay.play(edit self, entry: Entry) {
  now = origin + entry.at * 1ms
  if now < @throttler.now() { fail Problem.out_of_order }

  // An interval that ends at the very time of this event ends first.
  while @throttler.next_tick() is some(due) and due <= now {
    for stream in @throttler.tick(due) { @send_upstream(Sent { stream, at: due }) }
  }

  match entry.event {
    :request(stream, viewer) => match @throttler.request(stream, viewer, now) {
      :send_upstream => @send_upstream(Sent { stream, at: now })
      :held => {}
    }
    :keyframe(stream) => print_reports(edit @transcript, @throttler.keyframe(stream, now), now)
    :leave(viewer) => print_reports(edit @transcript, @throttler.leave(viewer, now), now)
  }
}

// Ends the replay at the time of its last event, and prints who was still waiting, and the totals.
pub fn Replay.finish(take self) {
  Replay { throttler, interval, upstream_count, transcript: so_far } = take self
  var output = so_far
  now = throttler.now()
  totals = throttler.totals()
  handover = throttler.close(now)
  carried = handover.carried.size
  for report in take longest_wait_first(take handover.carried) {
    rides_at = handover.last_sent[report.stream] + interval
    output.print(:carried(Ended { at: now, report }, rides_at))
  }

  output.print(:total(Summary { totals, carried, upstream: upstream_count }))
}

// Ends a replay that can't go on. How its waiting requests would have ended is unknown.
pub fn Replay.abandon(take self) {
  Replay { throttler, .. } = take self
  now = throttler.now()
  _ = throttler.close(now)
}

fn Replay.send_upstream(edit self, take sent: Sent) {
  @upstream_count += 1
  @transcript.print(:upstream(sent))
}

fn print_reports(edit output: Transcript, take reports: List<Report>, now: MonotonicTime) {
  for report in take longest_wait_first(reports) { output.print(:ended(Ended { at: now, report })) }
}

fn longest_wait_first(take reports: List<Report>) -> List<Report> {
  reports.sorted_by(report => (-report.waited.ms(), report.stream, report.viewer))
}
