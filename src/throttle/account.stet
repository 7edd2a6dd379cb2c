// What has to be true of a replay's output. Only claims use this module.
import /ids { StreamId, ViewerId }
import /pacer { Pacer, Sent, is_spaced }
import /pending { Ending, Report }
import /stalls { is_complete }
import ./trace { Entry, Event }
import ./transcript { Line, added, notices_in, origin, reports_in, sends_in, stalls_in }
import /waitlist { Wait, Waitlist, after_ask, reports_each_once, times_reported }

// What an event at `now` makes of one viewer's wait on one stream.
pub spec fn after_event(
  before: Wait?,
  stream: StreamId,
  viewer: ViewerId,
  event: Event,
  now: MonotonicTime,
) -> Wait? {
  match event {
    :request(s, v) if s == stream and v == viewer => after_ask(before, now)
    :keyframe(s) if s == stream => none
    :leave(v) if v == viewer => none
    else => before
  }
}

// A request or a reconnect ends no waits, so it has no reports for this to describe.
pub spec fn ending_by(event: Event) -> Ending {
  if event is :keyframe(_) { :answered } else { :dropped }
}

// The lines report each request that an event at `now` ended, once and truly, and no other.
pub spec fn tells_of(
  lines: [Line],
  before: Waitlist,
  after: Waitlist,
  event: Event,
  now: MonotonicTime,
) -> Bool {
  reports = reports_in(lines)
  reports_each_once(before, after, reports)
    and before.ended_as(reports, ending_by(event), now)
    and is_longest_wait_first(reports)
    and every line in lines {
      line is :upstream(_) | :notice(_) or (line is :ended(ended) and ended.at == now)
    }
}

pub spec fn is_longest_wait_first(reports: [Report]) -> Bool {
  every i in 1..reports.size { reports[i - 1].waited.ms() >= reports[i].waited.ms() }
}

pub spec fn ask_count(entries: [Entry]) -> Int {
  entries.count(entry => entry.event is :request(_, _))
}

pub spec fn count_ended(lines: [Line], ending: Ending) -> Int {
  reports_in(lines).count(report => report.ending == ending)
}

// The last line has the totals, which count the lines above it. Every request received has a line,
// and every ask in the trace was either received or a repeat.
pub spec fn adds_up(lines: [Line], entries: [Entry]) -> Bool {
  lines.last() is some(:total(summary))
    and lines.count(line => line is :total(_)) == 1
    and summary.upstream == sends_in(lines).size
    and (summary.stalled else 0) == stalls_in(lines)
    and summary.totals.answered == count_ended(lines, :answered)
    and summary.totals.dropped == count_ended(lines, :dropped)
    and summary.carried == count_ended(lines, :carried)
    and summary.totals.received
      == summary.totals.answered + summary.totals.dropped + summary.carried
    and summary.totals.received + summary.totals.repeats == ask_count(entries)
}

// Each carried request is reported at the trace's end. It rides upstream in a later millisecond,
// which is from one interval to the longest gap after a request that was printed for its stream.
pub spec fn rides_after(
  lines: [Line],
  end: MonotonicTime,
  interval: Duration,
  longest: Duration,
) -> Bool {
  every line in lines {
    if line is :carried(ended, rides_at) {
      ended.at == end and rides_at - end >= 1ms and any sent in sends_in(lines) {
        sent.stream == ended.report.stream and interval <= rides_at - sent.at <= longest
      }
    }
  }
}

// Each carried request is reported now, and rides upstream at the end of its stream's present gap.
pub spec fn rides_at_gap_end(lines: [Line], pacer: Pacer) -> Bool {
  every line in lines {
    if line is :carried(ended, rides_at) {
      stream = ended.report.stream
      ended.at == pacer.now
        and pacer.open.get(stream) is some(began)
        and rides_at - began == pacer.gap(stream)
    }
  }
}

pub spec fn asks_in(entries: [Entry], stream: StreamId, viewer: ViewerId) -> Int {
  entries.count(entry => entry.event is :request(s, v) and s == stream and v == viewer)
}

pub spec fn asks_reported(reports: [Report], stream: StreamId, viewer: ViewerId) -> Int {
  reports.sum(report => if report.stream == stream and report.viewer == viewer {
    1 + report.repeats
  } else {
    0
  })
}

pub spec fn asks_waiting(waitlist: Waitlist, stream: StreamId, viewer: ViewerId) -> Int {
  if waitlist.wait(stream, viewer) is some(wait) { wait.asks } else { 0 }
}

// No ask in the trace is lost or counted twice, for any viewer of any stream.
pub spec fn has_every_ask(lines: [Line], entries: [Entry]) -> Bool {
  every s: StreamId, v: ViewerId {
    asks_reported(reports_in(lines), s, v) == asks_in(entries, s, v)
  }
}

pub spec fn last_event_time(entries: [Entry]) -> MonotonicTime {
  if entries.last() is some(last) { origin + last.at * 1ms } else { origin }
}

// The rules for the whole output of a replay of these entries.
pub spec fn is_full_account(
  lines: [Line],
  entries: [Entry],
  interval: Duration,
  longest: Duration,
  end: MonotonicTime,
) -> Bool {
  is_spaced(sends_in(lines), interval)
    and has_every_ask(lines, entries)
    and is_complete(notices_in(lines))
    and adds_up(lines, entries)
    and rides_after(lines, end, interval, longest)
}

pub proof fn gap_ends_are_later(lines: [Line], pacer: Pacer, longest: Duration) {
  require rides_at_gap_end(lines, pacer) and sends_in(lines) == pacer.history
  require every s, began in pacer.open {
    pacer.gap(s) - (pacer.now - began) >= 1ms and pacer.gap(s) <= longest
  }

  claim rides_after(lines, pacer.now, pacer.interval(), longest)
}

// Printing lines that hold no reports leaves the reports that were added as they were.
pub proof fn same_new_reports(before: [Line], middle: [Line], after: [Line]) {
  require before.is_prefix_of(middle) and middle.is_prefix_of(after)
  require every line in added(middle, after) { line is :notice(_) | :total(_) }

  claim added(before, after) == added(before, middle) + added(middle, after)
  claim reports_in(added(before, after)) == reports_in(added(before, middle))
}

// Lines that tell of an event still do once its notices have been printed after them.
pub proof fn still_tells_of(
  before: [Line],
  middle: [Line],
  after: [Line],
  waiting: Waitlist,
  left: Waitlist,
  event: Event,
  now: MonotonicTime,
) {
  require before.is_prefix_of(middle) and middle.is_prefix_of(after)
  require every line in added(middle, after) { line is :notice(_) }
  require tells_of(added(before, middle), waiting, left, event, now)

  claim tells_of(added(before, after), waiting, left, event, now)

  same_new_reports(before, middle, after)
}

// How the counts change when the lines added to `before` are true reports with one ending.
pub proof fn count_new_reports(
  before: [Line],
  after: [Line],
  waiting: Waitlist,
  ending: Ending,
  now: MonotonicTime,
) {
  spec reports = reports_in(added(before, after))

  require before.is_prefix_of(after) and waiting.ended_as(reports, ending, now)

  claim every s: StreamId, v: ViewerId {
    asks_reported(reports_in(after), s, v)
      == asks_reported(reports_in(before), s, v)
        + times_reported(reports, s, v) * asks_waiting(waiting, s, v)
  } by {
    asks_of_each(reports, waiting, s, v)
  }

  claim every other: Ending {
    count_ended(after, other)
      == count_ended(before, other) + if other == ending { reports.size } else { 0 }
  }

  prove after == before + added(before, after)
}

proof fn asks_of_each(reports: [Report], waiting: Waitlist, stream: StreamId, viewer: ViewerId) {
  require every report in reports {
    report.repeats + 1 == asks_waiting(waiting, report.stream, report.viewer)
  }

  claim asks_reported(reports, stream, viewer)
    == times_reported(reports, stream, viewer) * asks_waiting(waiting, stream, viewer)

  if reports.size > 0 {
    asks_of_each(reports[..reports.size - 1], waiting, stream, viewer)
  }
}
