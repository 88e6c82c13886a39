#!/bin/sh
# Checks that 1,000 commands never take much longer than they do in the plainest run. That run sets
# the time limit, so that it suits any machine.
set -eu

echo "commands: $(seq -s ' ' 1000)" > conflicting
{ cat conflicting; echo "commute: $(seq -s ' ' 1000)"; } > commuting

start=$(date +%s)
"$PROGRAM" conflicting --quiet --gap 20 > out
limit=$((5 * ($(date +%s) - start + 1)))

timeout "$limit" "$PROGRAM" commuting --quiet --gap 0 > out ||
  { echo "commuting --gap 0: exit code $?, with a limit of $limit s"; exit 1; }
