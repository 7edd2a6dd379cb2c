#!/bin/sh
# Copies README.md's examples into a forwarder's own project, and runs them on a simulated clock.
. test/helpers.sh

start_forwarder_project
readme_blocks "The library" stet > src/main.stet
echo 'fn main() { shut_down(start()) }' >> src/main.stet

cp "$project/test/forwarder.tests.txt" src/main.tests
stet test --thorough
