#!/bin/sh
# Runs the built program, $PROGRAM, on the examples in README.md.
set -eu

scratch=$(mktemp -d)
trap 'rm -rf "$scratch"' EXIT
cd "$scratch"

cat > call.trace <<'END'
# Ann and Bob lose packets, and the sender is slow to respond.
0 request camera ann
10 request camera bob
20 request camera ann
50 leave bob
130 keyframe camera
140 request camera cy
160 keyframe screen
END

cat > expected <<'END'
0 upstream camera
50 dropped camera bob, waited 40 ms
100 upstream camera
130 answered camera ann, waited 130 ms, asked 2 times
160 carried camera cy, waited 20 ms, rides upstream at 200
total: 3 received, 1 answered, 1 dropped, 1 carried, 1 repeated, 2 upstream
END

"$PROGRAM" --interval 100 call.trace > out
diff expected out

cat call.trace | "$PROGRAM" --interval 100 > out
diff expected out

cat > expected <<'END'
0 upstream camera
100 upstream camera
200 stalled camera, 1 waiting
200 upstream camera
400 upstream camera
800 upstream camera
1000 answered camera ann, waited 1000 ms
1000 recovered camera, stalled 800 ms
total: 1 received, 1 answered, 0 dropped, 0 carried, 0 repeated, 5 upstream, 1 stalled
END

printf '0 request camera ann\n1000 keyframe camera\n' |
  "$PROGRAM" --interval 100 --stall-after 2 --max-interval 500 > out
diff expected out

printf '0 request camera ann\n950 reconnect camera\n1000 keyframe camera\n' |
  "$PROGRAM" --interval 100 --stall-after 2 --max-interval 500 > out
awk '{ sub(/5 upstream/, "6 upstream"); print } /^800 / { print "950 upstream camera" }' expected |
  diff - out

# A trace that's cut off in its last event gets the same report, and then a warning.
"$PROGRAM" --interval 100 call.trace > expected
echo 'throttle: line 8: warning: no line ending, so the trace may have been cut off' >> expected
printf '%s' "$(cat call.trace)" | "$PROGRAM" --interval 100 > out 2>&1
diff expected out

# A report that can't be written isn't a success.
if [ -w /dev/full ]; then
  code=0
  "$PROGRAM" --interval 100 call.trace > /dev/full 2> err || code=$?
  [ "$code" = 101 ] || { echo "lost output should exit with 101, but gave $code"; exit 1; }
fi
