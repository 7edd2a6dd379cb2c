// Reads a trace a line at a time, so that it needn't fit in memory, and replays each entry.
import io
import ./account
import ./options { Options }
import ./replay { Replay }
import ./splitter { Splitter }
import ./trace
import ./transcript { Transcript, has_printed, output_of }

pub data BadLine { number: Size, problem: trace.Problem }

// The entries that have been read, in order.
spec fn entries_read() -> [trace.Entry] {
  trace.parse_line.calls.filter_map(call => call.result else none)
}

spec fn is_at_last_event(replay: Replay) -> Bool {
  replay.throttler.now() == account.last_event_time(replay.played)
}

// The last line that was read is an event with no LF.
spec fn has_unended_event() -> Bool {
  last Splitter.line returned line and not line.has_lf and last trace.parse_line returned some(_)
}

// Returns whether the line is an event.
fn play_line(edit replay: Replay, line: [u8]) -> Bool {
  claim trace.parse_line(line) called
  claim has_printed(old replay.lines(), replay.lines())
  claim if succeeds {
    trace.parse_line never failed and replay.played == old replay.played + entries_read()
  }

  claim if is_at_last_event(old replay) { is_at_last_event(replay) }
  claim if succeeds { result == last trace.parse_line returned some(_) }

  entry = trace.parse_line(line) else return false
  replay.play(entry)
  true
}

// Reads a line at a time, so that a trace needn't fit in memory. It returns the number of the last
// line if that may have been cut off.
fn play_lines(edit replay: Replay, take input: io.Reader) -> Size? {
  claim has_printed(old replay.lines(), replay.lines())
  claim replay.throttler.pacer.interval() == old replay.throttler.pacer.interval()
  claim replay.throttler.stalls.max_interval == old replay.throttler.stalls.max_interval
  claim if succeeds {
    trace.parse_line never failed and replay.played == old replay.played + entries_read()
  }

  claim if is_at_last_event(old replay) { is_at_last_event(replay) }

  // No line is passed over: each is parsed before the next is read.
  claim before Splitter.advance { trace.parse_line.calls.size == Splitter.advance.calls.size }
  claim before Splitter.line { Splitter.line.calls.size + 1 == Splitter.advance.calls.size }
  claim before trace.parse_line(bytes) {
    Splitter.line.calls.size == Splitter.advance.calls.size
      and last Splitter.line returned line
      and bytes == line.bytes
  }

  claim if succeeds {
    last Splitter.advance returned false and (result is not none) == has_unended_event()
  }

  var lines = Splitter(input), cut_off: Size? = none
  while lines.advance() {
    line = lines.line()
    is_event = play_line(edit replay, line.bytes) catch trace.Problem(problem) {
      fail BadLine { number: line.number, problem }
    }

    cut_off = if is_event and not line.has_lf { line.number } else { none }
  }

  cut_off
}

pub fn replay_trace(options: Options) -> Transcript {
  claim if succeeds {
    io.printed() == output_of(result.lines)
      and account.is_full_account(
        result.lines,
        entries_read(),
        options.interval * 1ms,
        (options.max_interval else options.interval) * 1ms,
        account.last_event_time(entries_read()),
      )
  }

  // The input is the trace that was named, and it's read to its end.
  claim before io.reader_or_stdin(path) { identical(path, options.trace?.path()) }
  claim if succeeds {
    io.reader_or_stdin returned _ and last Splitter.advance returned false
  }

  claim never uses files except [io.reader_or_stdin, Splitter.advance]

  // A bad line is never skipped, and a replay that stops prints no carried lines or totals.
  claim if succeeds { trace.parse_line never failed } else { Replay.finish never called }
  claim never uses Stdout except [Replay.play, Replay.finish]

  // A replay that finishes warns exactly when its last line is an event with no LF.
  claim Log.line.calls.size == if succeeds and has_unended_event() { 1 } else { 0 }

  input = io.reader_or_stdin(options.trace?.path())
  var replay = Replay(options.interval, options.stall_after, options.max_interval)
  cut_off = play_lines(edit replay, input) catch failure {
    replay.abandon()
    fail failure
  }

  transcript = replay.finish()
  if cut_off is some(number) {
    Log.line("throttle: line {number}: warning: no line ending, so the trace may have been cut off")
  }

  transcript
}
