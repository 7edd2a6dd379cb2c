#!/bin/sh
# Checks the library's interface from another project: that its public names and types are there,
# and that a forwarder can prove its guards. forwarder.sh covers the calls in README.md's examples.
. test/helpers.sh

start_forwarder_project

cat > src/main.stet <<'END'
import media/throttler {
  Closing, Ending, Handover, Interval, Report, StallAfter, StallChange, StallEnding, StreamId,
  Throttler, Totals, Verdict, ViewerId,
}

fn name_request_types(interval: Interval, start: MonotonicTime) {
  camera = StreamId("camera")
  var throttler = Throttler(interval)
  verdict: Verdict = throttler.request(camera, ViewerId("ann"), start)
  totals: Totals = throttler.totals()
  Console.print("{verdict.name}, {totals.received} received, {throttler.now() - start} later")
  Console.print("{throttler.waiting()} waiting, {throttler.waiting_on(camera)} on {camera}")

  handover: Handover = throttler.close(start + 5ms)
  report: Report = handover.carried[0]
  ending: Ending = report.ending
  sent_at = handover.last_sent[camera]
  Console.print("{report.stream} {ending.name}, sent at start: {sent_at == start}")

  // These patterns name every field, so a field added to either type would break such a forwarder.
  Handover { carried: _, last_sent: _ } = handover
  Totals { received: _, answered: _, dropped: _, repeats: _ } = totals
}

fn name_stall_types(stall_after: StallAfter, start: MonotonicTime) {
  var throttler = Throttler(100ms, stall_after)
  _ = throttler.request(StreamId("camera"), ViewerId("ann"), start)
  _ = throttler.tick(start + 100ms)
  closing: Closing = throttler.close_with_stalls(start + 105ms)
  change: StallChange = closing.notices[1].change
  Console.print("unresolved: {change == :ended(StallEnding.unresolved, 5ms)}")
}

fn main() {
  name_request_types(100ms, Clock.monotonic())
  name_stall_types(1, Clock.monotonic())
}
END

cat > expected <<'END'
send_upstream, 1 received, 0s later
1 waiting, 1 on camera
camera carried, sent at start: true
unresolved: true
END

stet run src/main.stet > out
diff expected out

# A forwarder without stalls that proves its guards has nothing to prove about stalls.
cat > src/main.stet <<'END'
must only panic explicitly

import media/throttler { Throttler }

pub fn shut_down(take throttler: Throttler) -> Int {
  now = throttler.now()
  throttler.close(now).carried.size
}

fn main() { Console.print("{shut_down(Throttler(100ms))}") }
END

stet prove
