#!/bin/sh
# Checks that 1,000 commands never take much longer than they do in the plainest run. That run sets
# the time limit, so that it suits any machine. Run `stet build` first.
set -eu

PROGRAM=${PROGRAM:-$(cd "$(dirname "$0")/.." && pwd)/tmp/main}
folder=$(mktemp -d)
trap 'rm -r "$folder"' EXIT
cd "$folder"

echo "commands: $(seq -s ' ' 1000)" > conflicting
{ cat conflicting; echo "commute: $(seq -s ' ' 999)"; } > nearly_commuting
{ cat conflicting; echo "commute: $(seq -s ' ' 1000)"; } > commuting

start=$(date +%s)
"$PROGRAM" conflicting --quiet --gap 20 > out
limit=$((5 * ($(date +%s) - start + 1)))

for file in conflicting nearly_commuting commuting; do
  for network in '--gap 0' '--loss 30' '--gap 0 --loss 60' '--down 2'; do
    timeout "$limit" "$PROGRAM" "$file" --quiet $network > out ||
      { echo "$file $network: exit code $?, with a limit of $limit s"; exit 1; }
  done
done
