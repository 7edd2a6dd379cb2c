// The command's options. The comments on Options and its fields are what --help prints.
import cli
import /throttler { StallAfter }
import ./replay { IntervalMs }

// Replays a trace of keyframe requests, and reports how long each viewer waited.
pub data Options {
  interval: IntervalMs,  // the least time between a stream's upstream requests, in milliseconds
  stall_after: StallAfter?,  // report a stream as stalled after this many unanswered requests
  max_interval: IntervalMs?,  // the most that a stalled stream's gap grows to, in milliseconds
  trace: cli.FileOrDash?,  // the recorded trace, or else standard input
}
  where max_interval is none or stall_after is not none, "--max-interval needs --stall-after",
    (max_interval else interval) >= interval, "--max-interval can't be less than --interval"

pub Options is cli.Cli {
  interval as "-i --interval MS",
  stall_after as "--stall-after N",
  max_interval as "--max-interval MS",
  trace as "TRACE"
}
