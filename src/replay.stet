// Plays a trace through a Throttler, as a forwarder whose timer is never late, and describes what
// happens a line at a time.
import ./ids { StreamId }
import ./pending { Report }
import ./throttler { Throttler }
import ./trace { Entry, Problem }

pub type IntervalMs = Int where 1 <= it <= trace.max_ms

pub type Replay { throttler: Throttler, interval: Duration, upstream_count: Size = 0 }

// The clock's reading at time 0 of a trace.
const origin = MonotonicTime.distant_past()

pub fn Replay.new(interval_ms: IntervalMs) -> Replay {
  interval = interval_ms * 1ms
  Replay { throttler: Throttler(interval), interval }
}

pub fn Replay.play(edit self, entry: Entry, print: fn(Str)) {
  now = origin + entry.at * 1ms
  if now < @throttler.now() { fail Problem.out_of_order }

  // An interval that ends at the very time of this event ends first.
  while @throttler.next_tick() is some(due) and due <= now {
    for stream in @throttler.tick(due) { @send_upstream(stream, due, print) }
  }

  match entry.event {
    :request(stream, viewer) => match @throttler.request(stream, viewer, now) {
      :send_upstream => @send_upstream(stream, now, print)
      :held => {}
    }
    :keyframe(stream) => print_reports(@throttler.keyframe(stream, now), now, print)
    :leave(viewer) => print_reports(@throttler.leave(viewer, now), now, print)
  }
}

// Ends the replay at the time of its last event, and prints who was still waiting, and the totals.
pub fn Replay.finish(take self, print: fn(Str)) {
  Replay { throttler, interval, upstream_count } = take self
  now = throttler.now()
  totals = throttler.totals()
  handover = throttler.close(now)
  for report in longest_wait_first(handover.carried) {
    due = handover.last_sent[report.stream] + interval
    print("{describe(report, now)}, rides upstream at {trace_time(due)}")
  }

  endings = "{totals.answered} answered, {totals.dropped} dropped, {handover.carried.size} carried"
  traffic = "{totals.repeats} repeated, {upstream_count} upstream"
  print("total: {totals.received} received, {endings}, {traffic}")
}

// Ends a replay that can't go on. How its waiting requests would have ended is unknown.
pub fn Replay.abandon(take self) {
  Replay { throttler, .. } = take self
  now = throttler.now()
  _ = throttler.close(now)
}

fn Replay.send_upstream(edit self, stream: StreamId, now: MonotonicTime, print: fn(Str)) {
  @upstream_count += 1
  print("{trace_time(now)} upstream {stream}")
}

fn print_reports(take reports: List<Report>, now: MonotonicTime, print: fn(Str)) {
  for report in longest_wait_first(reports) { print(describe(report, now)) }
}

fn longest_wait_first(take reports: List<Report>) -> List<Report> {
  reports.sorted_by(report => (-report.waited.ms(), report.stream, report.viewer))
}

fn describe(report: Report, now: MonotonicTime) -> Text {
  request = "{report.stream} {report.viewer}"
  asks = if report.repeats > 0 { ", asked {report.repeats + 1} times" } else { "" }
  "{trace_time(now)} {report.ending.name} {request}, waited {report.waited.ms()} ms{asks}"
}

fn trace_time(time: MonotonicTime) -> Int { (time - origin).ms() }
