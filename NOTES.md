# Notes

## Rules that must always hold
1. A tone in the tuned band comes out at its own frequency minus the dial's, to within 0.01 Hz. In a
   file of 192,000 or 256,000 samples a second, that's only promised up to 45% of the rate, and its
   height is then right to within 1%, so long as it fits in 16 bits.
2. I don't hear bats that I'm not tuned to, at any rate or gain, and even above half a file's rate.
3. The sound and the trace are the same however the input is divided into chunks.
4. No call or file, however loud, long or damaged, makes the program crash, hang or wrap its
   arithmetic around, at any gain.
5. A minute of meadow takes seconds at most, and a longer one takes no more memory. Any file takes
   only a small, fixed amount too.
6. The game is fair: I can hear every hunter that's out, and a guess is right exactly when that bat
   is hunting.
7. A night that I saved sounds exactly as it did live, sample for sample and column for column, at
   any dial and gain, as far as its audio goes.
8. Listening never changes the file that `--in` names, even if I mistype another option, and `--out`
   never shares a file. So it's a wrong option if, by any name, `--out` is the `--in` file or a
   standard stream's, or standard output or error goes to the `--in` file. An `--out` that's the
   ordinary file that standard error goes to is refused before anything else. If a wrong option's
   message or the help would go to that file, or to one after any `--in`, nothing is printed, and
   the exit code is 2.
9. With `--gain N`, a faint tone in the band keeps its pitch, and comes out N times as high, to
   within 1% or N units, whichever is more.
10. At any gain, the limit on the audio never adds or changes a mark in the trace.
11. Every number under the trace is the whole number of the second that starts there.

## Other rules
- Guessing takes no light, and goes on after dark. A repeated guess or a mistyped line costs nothing.
- A line of over 1,024 bytes, with its ending, counts as mistyped.
- A bat answers to either word of its name, in any case.
- The end of input is like `quit`: it shows the hunters and the score, which can be below zero.
- The meadow only moves on while you listen. A game's recording is its turns, end to end, and turns
  at one dial sound just like one long `listen`.
- `--in` and `--out` have to be ordinary files, and not pipes or devices.
- `--out` is overwritten as soon as the command starts, though only after every refusal. It can be
  played even if the command is interrupted. It then plays about as far as the trace had got, and
  may have bytes after that which a player ignores.
- `--in` with `--seed` or `--tone` is a wrong option, and so is `--from` without `--in`. If there's
  more than one `--in`, only the last is heard.
- A file's format has to come before its sound, which has to start in the first 4 GB. Only its first
  section of sound is heard.
- The exit code is 2 for a wrong option, 1 if reading or writing fails, and 141 for a closed pipe. A
  file that can't be read, isn't of a kind that works or has no audio to hear gives 1, and one line
  that names it. One that's cut short while it's being heard counts as a failed read. No refusal
  prints a trace.
- A file that's longer than its header says is only called so once it's been heard, or refused as
  having no audio. Any other refusal or failure keeps its own one line.
- `listen` runs for a day at most, since a WAV file holds little more. A chunk is a second at most,
  and is counted at 384,000 samples a second, whatever a file's rate.
- Frequencies are in kHz, with up to three decimals.
