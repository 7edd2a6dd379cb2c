// throttle --interval MS [--stall-after N [--max-interval MS]] [TRACE]

// No trace can break one of the throttler's `require`s, or look up a stream that isn't there.
must only panic explicitly

import cli
import io
import /throttler { Throttler }
import ./options { Options }
import ./playback { BadLine, replay_trace }

// Every tick is made exactly when a gap ends, wherever in the command it's made.
claim before Throttler.tick(throttler, at) { throttler.next_tick() == at }

fn main() -> u8 {
  // The output is that of one replay, with the options given, and it's complete if the code is 0.
  claim never uses Stdout except [replay_trace, cli.read, cli.report]
  claim replay_trace.calls.size <= 1
  claim before replay_trace(chosen) {
    any cli.read<Options>(_, _, _, _, _) returned given { identical(given, chosen) }
  }

  claim cli.read failed _ or (result == 0) == (replay_trace returned _)

  options = cli.read<Options>("throttle") catch e { return cli.report(e) }
  _ = replay_trace(options) catch failure {
    return match failure {
      BadLine(bad) => io.report(1, "throttle: line {bad.number}: {bad.problem.message}")
      io.Error(error) => io.report(2, "throttle: {error}")
    }
  }

  0
}
