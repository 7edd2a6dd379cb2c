#!/bin/sh
# Runs README.md's examples of the command, and expects the output that it shows.
. test/helpers.sh

mkdir tmp
ln -s "$PROGRAM" tmp/throttle

readme_blocks "The command" sh > examples.sh
readme_blocks "The command" text > expected
sh -e examples.sh > out 2>&1
diff expected out
