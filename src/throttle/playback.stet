// Reads a trace a line at a time, so that it needn't fit in memory, and replays each entry.
import io
import ./account
import ./options { Options }
import ./replay { Replay }
import ./splitter { Splitter }
import ./trace
import ./transcript { Transcript, has_printed, output_of }

pub data BadLine { number: Size, problem: trace.Problem }

// A trace counts as cut off if its last line is an event with no LF.
type TraceEnd = clean | cut_off(line_number: Size)

// The entries that have been read, in order.
spec fn entries_read() -> [trace.Entry] {
  trace.parse_line.calls.filter_map(call => call.result else none)
}

// A replay finishes at its throttler's time, so this is what dates the carried lines at the trace's
// last event. It can't be a claim on Replay, whose ticks move that time on between events.
spec fn is_at_last_event(replay: Replay) -> Bool {
  replay.throttler.now() == account.last_event_time(replay.played)
}

// The last line that was read is an event with no LF.
spec fn is_cut_off() -> Bool {
  last Splitter.line returned line and not line.has_lf and last trace.parse_line returned some(_)
}

// Plays every line of the input, and returns how the trace ended.
fn play_to_end(edit replay: Replay, take input: io.Reader) -> TraceEnd {
  claim has_printed(old replay.lines(), replay.lines())
  claim replay.throttler.pacer.interval() == old replay.throttler.pacer.interval()
  claim replay.throttler.stalls.max_interval == old replay.throttler.stalls.max_interval
  claim if succeeds {
    trace.parse_line never failed and replay.played == old replay.played + entries_read()
  }

  claim if is_at_last_event(old replay) { is_at_last_event(replay) }

  // No line is passed over: each is parsed before the next is read.
  claim before Splitter.advance { trace.parse_line.calls.size == Splitter.advance.calls.size }
  claim before Splitter.line { Splitter.line.calls.size + 1 == Splitter.advance.calls.size }
  claim before trace.parse_line(bytes) {
    Splitter.line.calls.size == Splitter.advance.calls.size
      and last Splitter.line returned line
      and bytes == line.bytes
  }

  claim if succeeds {
    last Splitter.advance returned false and (result is :cut_off(_)) == is_cut_off()
  }

  var lines = Splitter(input), end = TraceEnd.clean
  while lines.advance() {
    // The proof is much slower without these.
    invariant replay.played == old replay.played + entries_read()
    invariant (end is :cut_off(_)) == is_cut_off()

    line = lines.line()
    end = :clean
    {
      if trace.parse_line(line.bytes) is some(entry) {
        replay.play(entry)
        if not line.has_lf { end = :cut_off(line.number) }
      }
    } catch trace.Problem(problem) {
      fail BadLine { number: line.number, problem }
    }
  }

  end
}

// Prints the report of the trace that the options name, and then a warning if it was cut off.
pub fn replay_trace(options: Options) -> Transcript {
  claim if succeeds {
    io.printed() == output_of(result.lines)
      and account.is_full_account(
        result.lines,
        entries_read(),
        options.interval * 1ms,
        (options.max_interval else options.interval) * 1ms,
        account.last_event_time(entries_read()),
      )
  }

  // The input is the trace that was named, and it's read to its end.
  claim before io.reader_or_stdin(path) { identical(path, options.trace?.path()) }
  claim if succeeds {
    io.reader_or_stdin returned _ and last Splitter.advance returned false
  }

  claim never uses files except [io.reader_or_stdin, Splitter.advance]

  // A bad line is never skipped, and a replay that stops prints no carried lines or totals.
  claim if succeeds { trace.parse_line never failed } else { Replay.finish never called }
  claim never uses Stdout except [Replay.play, Replay.finish]

  // A replay that finishes warns exactly when its last line is an event with no LF.
  claim Log.line.calls.size == if succeeds and is_cut_off() { 1 } else { 0 }

  input = io.reader_or_stdin(options.trace?.path())
  var replay = Replay(options.interval, options.stall_after, options.max_interval)
  end = play_to_end(edit replay, input) catch failure {
    replay.abandon()
    fail failure
  }

  transcript = replay.finish()
  if end is :cut_off(number) {
    Log.line("throttle: line {number}: warning: no line ending, so the trace may have been cut off")
  }

  transcript
}
