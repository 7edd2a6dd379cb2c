// What has to be true of a replay's output. Only claims use this module.
import ./ids { StreamId, ViewerId }
import ./pending { Ending, Report }
import ./trace { Event }
import ./transcript { Line, reports_in, sends_in }
import ./waitlist { Wait, Waitlist, after_ask, reports_each_once }

// What an event at `now` makes of one viewer's wait on one stream.
pub spec fn after_event(
  before: Wait?,
  stream: StreamId,
  viewer: ViewerId,
  event: Event,
  now: MonotonicTime,
) -> Wait? {
  match event {
    :request(s, v) if s == stream and v == viewer => after_ask(before, now)
    :keyframe(s) if s == stream => none
    :leave(v) if v == viewer => none
    else => before
  }
}

// The lines report each request that an event at `now` ended, once and truly, and no other.
pub spec fn tells_of(
  lines: [Line],
  before: Waitlist,
  after: Waitlist,
  event: Event,
  now: MonotonicTime,
) -> Bool {
  reports = reports_in(lines)
  reports_each_once(before, after, reports)
    and before.ended_as(reports, if event is :keyframe(_) { :answered } else { :dropped }, now)
    and is_longest_wait_first(reports)
    and every line in lines {
      line is :upstream(_) or (line is :ended(ended) and ended.at == now)
    }
}

pub spec fn is_longest_wait_first(reports: [Report]) -> Bool {
  every i in 1..reports.size { reports[i - 1].waited.ms() >= reports[i].waited.ms() }
}

pub spec fn count_ended(lines: [Line], ending: Ending) -> Int {
  reports_in(lines).count(report => report.ending == ending)
}

// The last line has the totals, which count the lines above it. Every request received has a line.
pub spec fn adds_up(lines: [Line]) -> Bool {
  lines.last() is some(:total(summary))
    and lines.count(line => line is :total(_)) == 1
    and summary.upstream == sends_in(lines).size
    and summary.totals.answered == count_ended(lines, :answered)
    and summary.totals.dropped == count_ended(lines, :dropped)
    and summary.carried == count_ended(lines, :carried)
    and summary.totals.received
      == summary.totals.answered + summary.totals.dropped + summary.carried
}

// Each carried request is reported at the trace's end. It rides upstream in a later millisecond,
// which is one interval after a request that was printed for its stream.
pub spec fn rides_after(lines: [Line], end: MonotonicTime, interval: Duration) -> Bool {
  every line in lines {
    if line is :carried(ended, rides_at) {
      ended.at == end and rides_at - end >= 1ms and any sent in sends_in(lines) {
        sent.stream == ended.report.stream and rides_at - sent.at == interval
      }
    }
  }
}
