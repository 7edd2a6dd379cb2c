#!/bin/sh
# Uses the library as a forwarder's author would, by adding it to a project of their own.
set -eu

library=$(cd "$(dirname "$0")/.." && pwd)
scratch=$(mktemp -d)
trap 'rm -rf "$scratch"' EXIT
cd "$scratch"

stet new . tool empty > /dev/null
stet add "$library" media/throttler
