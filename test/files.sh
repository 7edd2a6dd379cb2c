#!/bin/sh
# Checks how the built program, $PROGRAM, uses real files and pipes: where it reads a trace, where
# its report and its warning go, and that it notices a report that can't be written.
. test/helpers.sh

printf '0 request camera ann\n40 keyframe camera\n' > call.trace
cat > expected <<'END'
0 upstream camera
40 answered camera ann, waited 40 ms
total: 1 received, 1 answered, 0 dropped, 0 carried, 0 repeated, 1 upstream
END

"$PROGRAM" --interval 100 call.trace > out
diff expected out

cat call.trace | "$PROGRAM" --interval 100 > out
diff expected out

# A trace that's cut off in its last event gets the same report, and then a warning.
echo 'throttle: line 2: warning: no line ending, so the trace may have been cut off' >> expected
printf '%s' "$(cat call.trace)" | "$PROGRAM" --interval 100 > out 2>&1
diff expected out

# A report that can't be written isn't a success.
if [ -w /dev/full ]; then
  code=0
  "$PROGRAM" --interval 100 call.trace > /dev/full 2> err || code=$?
  [ "$code" = 101 ] || { echo "lost output should exit with 101, but gave $code"; exit 1; }
fi
