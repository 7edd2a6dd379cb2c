#!/bin/sh
# Copies README.md's examples into a forwarder's own project, and runs them there, first as
# they're shown and then in tests on a simulated clock.
. test/helpers.sh

start_forwarder_project
readme_blocks "The library" stet > src/main.stet
readme_blocks "The library" text > expected
stet run src/main.stet > out

# The waits depend on the real clock. The tests below check them exactly.
hide_waits() { sed 's/after [0-9][0-9]*ms$/after a wait/' "$1"; }
hide_waits expected > expected.hidden
hide_waits out | diff expected.hidden -

cp "$project/test/forwarder.tests.txt" src/main.tests
stet test --thorough
