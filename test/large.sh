#!/bin/sh
# Runs long traces through the built program, $PROGRAM. If a call's work grew with the number of
# streams or viewers, these would take many minutes.
. test/helpers.sh

expect_totals() {
  totals=$(tail -n 1 out)
  [ "$totals" = "total: $1" ] || { echo "expected 'total: $1', but got '$totals'"; exit 1; }
}

# One stream has 300,000 viewers. They all ask twice, a third leave, and one keyframe comes late.
awk 'BEGIN {
  for (ms = 0; ms < 2; ms++) for (v = 0; v < 300000; v++) print ms, "request camera v" v
  for (v = 0; v < 100000; v++) print 2, "leave v" v
  print 100050, "keyframe camera"
}' > wide.trace
timeout 60 "$PROGRAM" --interval 100 wide.trace > out
expect_totals "300000 received, 200000 answered, 100000 dropped, 0 carried, 300000 repeated, 1001 upstream"

# 200,000 streams each have a viewer of their own, and one viewer waits on them all. After one
# resend, half of the streams get a keyframe, and the others' own viewers leave.
awk 'BEGIN {
  for (s = 0; s < 200000; s++) { print 0, "request s" s, "v" s; print 0, "request s" s, "recorder" }
  for (s = 0; s < 200000; s++) print 150, (s % 2 ? "keyframe s" s : "leave v" s)
}' > many.trace
timeout 60 "$PROGRAM" --interval 100 many.trace > out
expect_totals "400000 received, 200000 answered, 100000 dropped, 100000 carried, 0 repeated, 400000 upstream"

# 200,000 streams stall, 200 in each millisecond, so their gaps are at different stages. Each is
# asked for at 0, 100, 300, 700 and 1,500 ms after its first request, and next at 3,100. At 3,000,
# a quarter get a keyframe and a quarter lose their viewer.
awk 'BEGIN {
  for (s = 0; s < 200000; s++) print int(s / 200), "request s" s, "v" s
  for (s = 0; s < 200000; s += 2) print 3000, (s % 4 ? "keyframe s" s : "leave v" s)
}' > stalled.trace
timeout 60 "$PROGRAM" --interval 100 --stall-after 1 --max-interval 10000 stalled.trace > out
expect_totals "200000 received, 50000 answered, 50000 dropped, 100000 carried, 0 repeated, 1000000 upstream, 200000 stalled"

# One departure ends 200,000 stalls.
awk 'BEGIN {
  for (s = 0; s < 200000; s++) print int(s / 200), "request s" s, "recorder"
  print 3000, "leave recorder"
}' > deserted.trace
timeout 60 "$PROGRAM" --interval 100 --stall-after 1 --max-interval 10000 deserted.trace > out
expect_totals "200000 received, 0 answered, 200000 dropped, 0 carried, 0 repeated, 1000000 upstream, 200000 stalled"
[ "$(grep -c ' deserted ' out)" = 200000 ] || { echo "expected 200000 deserted lines"; exit 1; }

# 200,000 streams stall, and are each asked for at 0, 100, 300 and 700. They all reconnect at 900,
# and are asked for at once. They all reconnect five more times within that interval, and are asked
# for once at its end, and then at 1,200.
awk 'BEGIN {
  for (s = 0; s < 200000; s++) print 0, "request s" s, "v" s
  for (ms = 900; ms <= 950; ms += 10) for (s = 199999; s >= 0; s--) print ms, "reconnect s" s
  print 1599, "reconnect unseen"
}' > reconnected.trace
timeout 60 "$PROGRAM" --interval 100 --stall-after 1 --max-interval 10000 reconnected.trace > out
expect_totals "200000 received, 0 answered, 0 dropped, 200000 carried, 0 repeated, 1400000 upstream, 200000 stalled"

# The largest count stalls a stream, which is then asked for only 45 more times by the last time there is.
printf '0 request camera ann\n100000000000000 keyframe camera\n' > long.trace
timeout 60 "$PROGRAM" --interval 1 --stall-after 1000000 --max-interval 100000000000000 long.trace > out
expect_totals "1 received, 1 answered, 0 dropped, 0 carried, 0 repeated, 1000046 upstream, 1 stalled"
