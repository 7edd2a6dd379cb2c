// throttle --interval MS [TRACE]
import cli
import io
import ./replay { IntervalMs, Replay }
import ./trace

// Replays a trace of keyframe requests, and reports how long each viewer waited.
data Options {
  interval: IntervalMs,    // the least time between a stream's upstream requests, in milliseconds
  trace: cli.FileOrDash?,  // the recorded trace, or else standard input
}

Options is cli.Cli { interval as "-i --interval MS", trace as "TRACE" }

type BadLine { number: Size, problem: trace.Problem }

// Reads a line at a time, so that a trace needn't fit in memory.
fn play_lines(edit replay: Replay, take input: io.Reader) {
  var number: Size = 0
  input.each_line(line => {
    number += 1
    if trace.parse_line(line) is some(entry) { replay.play(entry) }
  }) catch trace.Problem(problem) {
    fail BadLine { number, problem }
  }
}

fn replay_trace(options: Options) {
  input = io.reader_or_stdin(options.trace?.path())
  var replay = Replay(options.interval)
  play_lines(edit replay, input) catch failure {
    replay.abandon()
    fail failure
  }

  _ = replay.finish()
}

fn main() -> u8 {
  options = cli.read<Options>("throttle") catch e { return cli.report(e) }
  replay_trace(options) catch failure {
    return match failure {
      BadLine(bad) => io.report(1, "throttle: line {bad.number}: {bad.problem.message}")
      io.Error(error) => io.report(2, "throttle: {error}")
    }
  }

  0
}
