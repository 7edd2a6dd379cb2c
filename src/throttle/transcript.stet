// Prints the lines of a replay. For proofs, it also keeps them as values, so that a claim about the
// kept lines is a claim about the command's output.
import io
import /pacer { Sent }
import /pending { Report }
import /stalls { Notice }
import /waitlist { Totals }

// The clock's reading at time 0 of a trace.
pub const origin = MonotonicTime.distant_past()

pub data Ended { at: MonotonicTime, report: Report }

pub data Summary {
  totals: Totals,
  carried: Size,
  upstream: Size,
  stalled: Size?,  // This is none if stalls are off.
}

pub type Line =
  | upstream(Sent)
  | ended(Ended)
  | carried(Ended, MonotonicTime)  // The time is when the request will ride upstream.
  | notice(Notice)
  | total(Summary)

pub unique type Transcript {
  pub readonly lines: ProofOnly<List<Line>> = proof_only([]),
  pub readonly upstream_count: Size = 0,
  pub readonly stall_count: Size = 0,
}
  claim @upstream_count == sends_in(@lines).size
  claim @stall_count == stalls_in(@lines)

// The upstream requests that the lines show, in order.
pub spec fn sends_in(lines: [Line]) -> [Sent] {
  lines.flat_map(line => if line is :upstream(sent) { [sent] } else { [] })
}

// The reports that the lines show, in order.
pub spec fn reports_in(lines: [Line]) -> [Report] {
  lines.flat_map(line => match line {
    :ended(ended) | :carried(ended, _) => [ended.report]
    :upstream(_) | :notice(_) | :total(_) => []
  })
}

// The notices that the lines show, in order.
pub spec fn notices_in(lines: [Line]) -> [Notice] {
  lines.flat_map(line => if line is :notice(notice) { [notice] } else { [] })
}

// How many stalls the lines show beginning.
pub spec fn stalls_in(lines: [Line]) -> Int {
  notices_in(lines).count(notice => notice.change is :stalled(_))
}

// The output's format, which is stated apart from the code that writes it.
pub spec fn wording(line: Line) -> [u8] {
  opaque

  match line {
    :upstream(sent) => "{time_in_ms(sent.at)} upstream {sent.stream}".bytes
    :ended(ended) => report_wording(ended)
    :carried(ended, rides_at) =>
      report_wording(ended) + ", rides upstream at {time_in_ms(rides_at)}".bytes
    :notice(notice) => notice_wording(notice)
    :total(summary) => "total: {summary.totals.received} received".bytes
      + ", {summary.totals.answered} answered, {summary.totals.dropped} dropped".bytes
      + ", {summary.carried} carried, {summary.totals.repeats} repeated".bytes
      + ", {summary.upstream} upstream".bytes
      + if summary.stalled is some(count) { ", {count} stalled".bytes } else { [] }
  }
}

spec fn notice_wording(notice: Notice) -> [u8] {
  time = time_in_ms(notice.at)
  match notice.change {
    :stalled(waiting) => "{time} stalled {notice.stream}, {waiting} waiting".bytes
    :ended(ending, lasted) => "{time} {ending.name} {notice.stream}, stalled {lasted.ms()} ms".bytes
  }
}

spec fn report_wording(ended: Ended) -> [u8] {
  report = ended.report
  "{time_in_ms(ended.at)} {report.ending.name} {report.stream} {report.viewer}".bytes
    + ", waited {report.waited.ms()} ms".bytes
    + if report.repeats == 0 { [] } else { ", asked {report.repeats + 1} times".bytes }
}

spec fn time_in_ms(time: MonotonicTime) -> Int { (time - origin) / 1ms }

pub spec fn output_of(lines: [Line]) -> [u8] { lines.flat_map(line => wording(line) + ['\n']) }

// The function has printed the lines that `after` adds to `before`, and nothing else.
pub spec fn has_printed(before: [Line], after: [Line]) -> Bool {
  before.is_prefix_of(after)
    and io.printed() is some(output)
    and output_of(after) == output_of(before) + output
}

pub spec fn added(before: [Line], after: [Line]) -> [Line] {
  if before.size <= after.size { after[before.size..] } else { [] }
}

pub fn Transcript.new() -> Transcript { Transcript {} }

pub fn Transcript.print(edit self, line: Line) {
  claim @lines == old @lines + [line]
  claim has_printed(old @lines, @lines)

  Console.print(text_of(line))
  if line is :upstream(_) { @upstream_count += 1 }
  if line is :notice(notice) and notice.change is :stalled(_) { @stall_count += 1 }
  @lines = proof_only(@lines + [line])
}

fn text_of(line: Line) -> Text {
  claim result.bytes == wording(line)

  match line {
    :upstream(sent) => "{trace_time(sent.at)} upstream {sent.stream}"
    :ended(ended) => describe(ended)
    :carried(ended, rides_at) => "{describe(ended)}, rides upstream at {trace_time(rides_at)}"
    :notice(Notice { stream, at, change }) => match change {
      :stalled(waiting) => "{trace_time(at)} stalled {stream}, {waiting} waiting"
      :ended(how, lasted) => "{trace_time(at)} {how.name} {stream}, stalled {lasted.ms()} ms"
    }
    :total(Summary { totals, carried, upstream, stalled }) => {
      endings = "{totals.answered} answered, {totals.dropped} dropped, {carried} carried"
      traffic = "{totals.repeats} repeated, {upstream} upstream"
      stalls = if stalled is some(count) { ", {count} stalled" } else { "" }
      "total: {totals.received} received, {endings}, {traffic}{stalls}"
    }
  }
}

fn describe(ended: Ended) -> Text {
  Ended { at, report } = ended
  request = "{report.stream} {report.viewer}"
  asks = if report.repeats > 0 { ", asked {report.repeats + 1} times" } else { "" }
  "{trace_time(at)} {report.ending.name} {request}, waited {report.waited.ms()} ms{asks}"
}

fn trace_time(time: MonotonicTime) -> Int { (time - origin).ms() }
