#!/bin/sh
# Runs the built program on far more commands, and far more acceptors, than a seminar would use.
set -eu

# Ten commands in a row commute, so the diagram is 60 layers of ten.
{
  echo "commands: $(seq -s ' ' -f 'c%g' 0 599)"
  for first in $(seq 0 10 590); do
    echo "commute: $(seq -s ' ' -f 'c%g' "$first" $((first + 9)))"
  done
} > layers

"$PROGRAM" layers --quiet --loss 20 --down 1 > out
sed -n '/^L1 /,/^L2 /p' out | grep '●' > first
sed -n '/^L2 /,$p' out | grep '●' > second
test "$(wc -l < first)" -eq 600
cmp first second

echo 'commands: a b c d' | "$PROGRAM" --quiet --acceptors 301 > out
test "$(grep -c '●' out)" -eq 8

# There are far too many quorums to try each, and the story still tells them apart.
printf 'commands: a b c d e f\ncommute: a b c d e f\n' |
  "$PROGRAM" --acceptors 301 --gap 0 --seed 13 > out
grep -qF "L1 learns [a c b] = [a] ⊔ [c] ⊔ [b], joining 2 quorums' common prefixes" out

# Explaining 1,000 acceptors names a whole majority and whole quorums, and adds nothing else.
printf 'commands: a b c d e f\ncommute: a b c d e\n' > six
"$PROGRAM" six --acceptors 1000 --gap 0 --loss 30 > plain
"$PROGRAM" six --acceptors 1000 --gap 0 --loss 30 --explain > out
grep -v '^            ' out | cmp - plain
test "$(sed '/C keeps/q' out | grep -c ' promised, with ')" -eq 501
grep -A1 ' learns ' out | grep '⊓' | awk -F '⊓' '
  NF != (/[13579]$/ ? 501 : 750) { exit 1 }
  END { if (NR == 0) exit 1 }'

# Chosen sizes are kept to just as exactly, here with the recovery quorum as the larger.
"$PROGRAM" six --acceptors 1000 --fast 551 --recovery 900 --down 100 --gap 0 --explain > out
test "$(sed '/C keeps/q' out | grep -c ' promised, with ')" -eq 900
grep -A1 ' learns ' out | grep '⊓' | awk -F '⊓' '
  NF != (/[13579]$/ ? 900 : 551) { exit 1 }
  END { if (NR == 0) exit 1 }'
