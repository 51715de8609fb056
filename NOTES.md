# Notes

## Open questions
- SPEC.md doesn't say what the "tuned band" is, or what becomes of a tone below the dial, whose
  frequency minus the dial's is negative. Here the band is from 1 to 11 kHz above the dial, and a
  tone below the dial is silenced. Many real detectors mirror it into hearing instead.
- SPEC.md doesn't say what becomes of a file that `--out` names. Here it's emptied at once, so that a
  recording plays even if it's interrupted, but a run that then fails has lost the old one. The
  alternative is to replace it only at the end, and keep nothing of an interrupted run.

## Rules that must always hold
1. A tone in the tuned band comes out at its own frequency minus the dial's, to within 0.01 Hz.
2. I don't hear bats that I'm not tuned to.
3. The sound and the trace are the same however the input is divided into chunks.
4. Even the loudest call never wraps the arithmetic around.
5. A minute of meadow takes seconds at most, and a longer one takes no more memory.
6. The game is fair: I can hear every hunter that's out, and a guess is right exactly when that bat
   is hunting.

## Other rules
- Guessing takes no light, and goes on after dark. A repeated guess or a mistyped line costs nothing.
- A line of over 1,024 bytes, with its ending, counts as mistyped.
- A bat answers to either word of its name, in any case.
- The end of input is like `quit`: it shows the hunters and the score, which can be below zero.
- The meadow only moves on while you listen. A game's recording is its turns, end to end, and turns
  at one dial sound just like one long `listen`.
- `--out` has to be an ordinary file, and is overwritten as soon as the command starts. It can be
  played even if the command is interrupted. It then plays about as far as the trace had got, and
  may have bytes after that which a player ignores.
- It's a wrong option if `--out` is the same file as standard input or output, by any name.
- `listen` runs for a day at most, since a WAV file holds little more. A chunk is a second at most.
- Frequencies are in kHz, with up to three decimals.
- The exit code is 2 for a wrong option, 1 if reading or writing fails, and 141 for a closed pipe.
