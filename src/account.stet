// What has to be true of a finished replay's output. Only claims use this module.
import ./pending { Ending }
import ./transcript { Line, reports_in, sends_in }

pub spec fn count_ended(lines: [Line], ending: Ending) -> Int {
  reports_in(lines).count(report => report.ending == ending)
}

// The last line has the totals, which count the lines above it. Every request received has a line.
pub spec fn adds_up(lines: [Line]) -> Bool {
  lines.last() is some(:total(summary))
    and lines.count(line => line is :total(_)) == 1
    and summary.upstream == sends_in(lines).size
    and summary.totals.answered == count_ended(lines, :answered)
    and summary.totals.dropped == count_ended(lines, :dropped)
    and summary.carried == count_ended(lines, :carried)
    and summary.totals.received
      == summary.totals.answered + summary.totals.dropped + summary.carried
}

// Each carried request is reported at the trace's end. It rides upstream in a later millisecond,
// which is one interval after a request that was printed for its stream.
pub spec fn rides_after(lines: [Line], end: MonotonicTime, interval: Duration) -> Bool {
  every line in lines {
    if line is :carried(ended, rides_at) {
      ended.at == end and rides_at - end >= 1ms and any sent in sends_in(lines) {
        sent.stream == ended.report.stream and rides_at - sent.at == interval
      }
    }
  }
}
