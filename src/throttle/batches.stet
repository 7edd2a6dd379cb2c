// Prints what one call of the throttler returned, with one line for each item.
import ./account { is_longest_wait_first }
import /ids { StreamId }
import /pacer { Sent }
import /pending { Report }
import /stalls { Notice }
import /throttler { Closing, Throttler, Verdict }
import ./transcript {
  Ended, Line, Transcript, added, has_printed, notices_in, reports_in, sends_in,
}

pub fn print_verdict(
  edit output: Transcript,
  verdict: Verdict,
  stream: StreamId,
  at: MonotonicTime,
) {
  claim has_printed(old output.lines, output.lines)
  claim sends_in(output.lines) == match verdict {
    :send_upstream => sends_in(old output.lines) + [Sent { stream, at }]
    :held => sends_in(old output.lines)
  }

  claim notices_in(output.lines) == notices_in(old output.lines)
  claim reports_in(output.lines) == reports_in(old output.lines)
  claim reports_in(added(old output.lines, output.lines)) == []
  claim every line in added(old output.lines, output.lines) { line is :upstream(_) }

  if verdict == :send_upstream { output.print(:upstream(Sent { stream, at })) }
}

// Prints a tick's upstream requests, with each notice just before its own stream's.
pub fn print_sends(
  edit output: Transcript,
  take streams: List<StreamId>,
  notices: [Notice],
  at: MonotonicTime,
) {
  proved require are_in_order(notices, streams)
  claim notices_in(output.lines) == notices_in(old output.lines) + notices
  claim every i in old output.lines.size..output.lines.size {
    output.lines[i] is :upstream(_) | :notice(_)
  }

  claim reports_in(output.lines) == reports_in(old output.lines)
  claim sends_in(output.lines)
    == sends_in(old output.lines) + (old streams).map(stream => Sent { stream, at })
  claim has_printed(old output.lines, output.lines)

  var told = 0
  for done, stream in take streams {
    invariant 0 <= told <= notices.size and are_in_order(notices[told..], (old streams)[done..])
    invariant notices_in(output.lines) == notices_in(old output.lines) + notices[..told]
    invariant reports_in(output.lines) == reports_in(old output.lines)
    invariant sends_in(output.lines)
      == sends_in(old output.lines) + (old streams)[..done].map(each => Sent { stream: each, at })

    if notices.get(told) is some(notice) and notice.stream == stream {
      proof rest_are_in_order(notices[told..], (old streams)[done + 1..])
      output.print(:notice(notice))
      told += 1
    }

    output.print(:upstream(Sent { stream, at }))
  }
}

// The notices are of some of the streams, in the same order.
pub spec fn are_in_order(notices: [Notice], streams: [StreamId]) -> Bool {
  if notices.size == 0 { return true }
  if streams.size == 0 { return false }
  are_in_order(notices, streams[1..])
    or (notices[0].stream == streams[0] and are_in_order(notices[1..], streams[1..]))
}

proof fn rest_are_in_order(notices: [Notice], streams: [StreamId]) {
  claim if notices.size > 0 and are_in_order(notices, streams) {
    are_in_order(notices[1..], streams)
  }

  if streams.size > 0 { rest_are_in_order(notices, streams[1..]) }
}

pub proof fn stall_notices_are_in_order(
  throttler: Throttler,
  streams: [StreamId],
  now: MonotonicTime,
) {
  claim are_in_order(throttler.stall_notices(streams, now), streams)

  if streams.size > 0 { stall_notices_are_in_order(throttler, streams[1..], now) }
}

pub fn print_notices(edit output: Transcript, take notices: List<Notice>) {
  claim has_printed(old output.lines, output.lines)
  claim output.lines == old output.lines + (old notices).map(notice => Line.notice(notice))

  // These follow from the exact lines, but the replay's proofs fail unless they're spelled out.
  claim notices_in(output.lines) == notices_in(old output.lines) + old notices
  claim reports_in(output.lines) == reports_in(old output.lines)
  claim sends_in(output.lines) == sends_in(old output.lines)

  for notice in take notices { output.print(:notice(notice)) }
}

pub fn print_reports(edit output: Transcript, take reports: List<Report>, now: MonotonicTime) {
  claim has_printed(old output.lines, output.lines)
  claim sends_in(output.lines) == sends_in(old output.lines)
  claim notices_in(output.lines) == notices_in(old output.lines)
  claim reports_in(output.lines)
    == reports_in(old output.lines) + reports_in(added(old output.lines, output.lines))
  claim is_permutation(reports_in(added(old output.lines, output.lines)), old reports)
    and is_longest_wait_first(reports_in(added(old output.lines, output.lines)))
  claim every line in added(old output.lines, output.lines) {
    line is :ended(ended) and ended.at == now
  }

  sorted = longest_wait_first(reports)
  spec all = sorted
  for done, report in take sorted {
    invariant output.lines
      == old output.lines + all[..done].map(each => Line.ended(Ended { at: now, report: each }))

    output.print(:ended(Ended { at: now, report }))
  }

  prove added(old output.lines, output.lines)
    == all.map(each => Line.ended(Ended { at: now, report: each }))
  prove reports_in(added(old output.lines, output.lines)) == all
}

pub fn print_carried(edit output: Transcript, closing: Closing, now: MonotonicTime) {
  proved require every report in closing.handover.carried { closing.due(report.stream) is not none }
  claim has_printed(old output.lines, output.lines)
  claim sends_in(output.lines) == sends_in(old output.lines)
  claim notices_in(output.lines) == notices_in(old output.lines)
  claim is_permutation(reports_in(added(old output.lines, output.lines)), closing.handover.carried)
    and is_longest_wait_first(reports_in(added(old output.lines, output.lines)))
  claim every line in added(old output.lines, output.lines) {
    line is :carried(ended, rides_at)
      and ended.at == now
      and closing.due(ended.report.stream) == rides_at
  }

  sorted = longest_wait_first(closing.handover.carried)
  spec all = sorted
  for done, report in take sorted {
    invariant has_printed(old output.lines, output.lines)
    invariant reports_in(added(old output.lines, output.lines)) == all[..done]

    // So the panic below can't be reached.
    prove closing.due(report.stream) is not none
    rides_at = closing.due(report.stream) else panic("a trace's gaps end within the clock's range")
    spec before = output.lines
    spec line = Line.carried(Ended { at: now, report }, rides_at)
    output.print(:carried(Ended { at: now, report }, rides_at))
    prove added(old output.lines, output.lines) == added(old output.lines, before) + [line]
  }
}

fn longest_wait_first(reports: [Report]) -> List<Report> {
  claim is_permutation(result, reports) and is_longest_wait_first(result)

  reports.sorted_by(report => (-report.waited.ms(), report.stream, report.viewer))
}
