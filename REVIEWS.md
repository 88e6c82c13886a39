# Reviews

## 2027-01-08, at 94d72f5: no bug found

### What I tried
- 43,000 random runs, with up to 12 commands and 12 acceptors, allowed quorum sizes, loss of up to 70%,
  acceptors down and `A1:` lines. A separate checker read the output. It checked each ⊓ and ⊔ equation, each
  quorum's size, collisions, what C keeps, that learners grow and agree, and the diagrams' labels. All was
  learned whenever a recovery quorum was up, and deleting the working gave the plain run.
- 400 diagrams of up to 80 commands, some with very long names. Their strokes matched their labels.
- Empty input, names that look like the syntax, emoji and right-to-left names, control characters, repeated
  lines, sizes and counts at and past their limits, closed input and output, and the program piped into itself.
- 1,000 commands, 10,000 acceptors and 65,535 learners. The first two were also tried with too few up.

### For the owner to decide
These follow NOTES.md or README.md, or are only about speed or wording, so I don't count them as bugs.

1. **A `#` inside a word drops the rest of the line, without warning.** `commands: pay#1 pay#2 ship` runs
   with the one command `pay`, and exits with 0. NOTES.md says that names have no `#`, but README.md and the
   help don't. Should such a word be refused, or be a name?
2. **With `--loss`, incompatible votes can end as "0 collisions".** Give `commands: a b`, with `A1: a b` and the
   same for A2 to A4, and `A5: b a`. With `--loss 10 --learners 1 --seed 10`, the story shows A5 accepting
   `[b a]`, and no recovery follows. Lost messages aren't shown, so a seminar can't see why, and SPEC.md says
   that incompatible histories trigger a recovery. What's learned is right.
3. **Giving up always points to `--retries`, even when no number of them would help.** `commands: a b` with
   `--fast 5 --recovery 5 --down 1` says "gave up before every command was learned (see --retries)". Nothing
   says that the round needed five acceptors and had four.
4. **Sizes whose quorums needn't overlap are refused,** so `--fast 3` alone exits with 2, and a seminar can't
   watch it go wrong. That's the open question in NOTES.md.
5. **Names that look alike can be different commands.** `café` typed with a combining accent and with `é`
   gives a diagram with the row `café  after café`. So does a name with a zero-width space after it.
6. **README.md's times are low for some runs.** With `--quiet`, four conflicting commands on 10,000 acceptors
   took 129 s, where it says about 40. 1,000 commands took 5 s if all conflict, but 13 s if all commute. A stuck
   run is slower than it suggests: four commands with `--acceptors 3000 --recovery 3000 --down 1` took 38 s to
   give up.

## 2027-01-08, at 55474e5: no bug found

This review looked where the one above didn't: at timing, `--steps`, files, and large runs with the story on.

### What I tried
- 20,000 random runs, with up to 30 commands, 15 acceptors and 8 learners, `--delay` and `--gap` up to 65,535,
  `--retries` down to 0 and loss of up to 90%. A separate checker read each story. It checked when commands are
  proposed and arrive, that no timeout comes early, how many promises C waits for, that no recovery ends early,
  each `--steps` diagram's labels, `--quiet`, the counts and the exit code. Without loss, no collision was missed,
  a recovery ordered every waiting command, and nothing timed out if a fast quorum was up.
- About half of those had the default sizes. Each matched the program from before `--fast` and `--recovery`
  (855d251) byte for byte, with the sizes left out and with them given.
- 93 of the runs gave up with a recovery quorum up and the default `--retries`. All had 90% loss, and all
  finished with more retries. On thousands of acceptors, the share of messages lost and the spread of delays
  fit the options.
- The 23 given cases, and README.md's commands.
- Links, a link loop, a folder, a pipe and odd names as FILE. UTF-16, Latin-1, a file cut inside a character,
  a second byte order mark, a full disk, and repeated or malformed options.
- 42 large runs, such as 1,000 commands with `--explain`, `--steps`, five shuffled `A1:` lines or 90% loss,
  100 commands on 100 acceptors, and 65,535 futile retries. None took over 15 s or 500 MB.

### For the owner to decide
These follow NOTES.md, so I don't count them as bugs. The six points above are still open.

1. **A list with commas is misread, and the message doesn't say why.** `commands: a,b,c` runs with the one
   command `a,b,c`, and exits with 0. `commands: a, b, c` with `commute: a, b` is refused with `b isn't in a
   "commands:" line above`, since that line lists `b,`. Only NOTES.md says that commas stay in names, and the
   diagrams themselves write `after a, b`. Should README.md, the help or that message say so?
2. **With `--loss`, C can time out on a command that every learner already has.** Give `commands: a b`, with
   `--learners 1 --loss 50 --gap 20 --seed 4`. L1 learns `[a]` at tick 28, and then `C has waited too long for a`
   comes at ticks 33 and 121, when `b` is the only command left to learn. C goes by the votes that reached it,
   which only `--explain` shows. What's learned is right.
