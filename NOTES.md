# Notes

## Open questions
1. Should a file be protected if it's `--in` itself that's mistyped, as in `--inn k.wav 2>> k.wav`?
   For now it isn't, since `--in` names no file there, and other messages have to stay as they are.

## Rules that must always hold
1. A tone in the tuned band comes out at its own frequency minus the dial's, to within 0.01 Hz. In a
   file of 192,000 or 256,000 samples a second, that's only promised up to 45% of the rate, and its
   height is then right to within 1%, so long as it fits in 16 bits.
2. I don't hear bats that I'm not tuned to, at any rate or gain, and even above half a file's rate.
3. The sound and the trace are the same however the input is divided into chunks.
4. Even the loudest call never wraps the arithmetic around, at any gain.
5. A minute of meadow takes seconds at most, and a longer one takes no more memory.
6. The game is fair: I can hear every hunter that's out, and a guess is right exactly when that bat
   is hunting.
7. A night that I saved sounds exactly as it did live, sample for sample and column for column, at
   any dial and gain, as far as its audio goes.
8. Listening never changes the file that I'm listening to, even if I mistype an option.
9. No file, however long, loud or damaged, makes the program crash, hang, wrap around or take more
   than a small, fixed amount of memory.
10. With `--gain N`, a faint tone in the band keeps its pitch, and comes out N times as high, to
    within 1% or N units, whichever is more.
11. Without `--gain`, or with `--gain 1`, every answer is as it was before there was a gain, byte for
    byte, and comes as fast, except where another rule here asks for a different one.
12. At any gain, the limit on the audio never adds or changes a mark in the trace.
13. Every number under the trace is the whole number of the second that starts there.

## Other rules
- The gain never overloads the microphone. By rule 2, only what's in the band can reach the limit,
  since clipping a loud bat outside it would put overtones inside.
- Guessing takes no light, and goes on after dark. A repeated guess or a mistyped line costs nothing.
- A line of over 1,024 bytes, with its ending, counts as mistyped.
- A bat answers to either word of its name, in any case.
- The end of input is like `quit`: it shows the hunters and the score, which can be below zero.
- The meadow only moves on while you listen. A game's recording is its turns, end to end, and turns
  at one dial sound just like one long `listen`.
- `--out` has to be an ordinary file, and is overwritten as soon as the command starts. It can be
  played even if the command is interrupted. It then plays about as far as the trace had got, and
  may have bytes after that which a player ignores.
- It's a wrong option if `--out` is the same file as standard input or output, or as `--in`, by any
  name. So is `--in` with `--seed` or `--tone`, and `--from` without `--in`.
- It's a wrong option, with no message, if `--out` is the ordinary file that standard error goes to,
  by any name. That comes before any other refusal. The help isn't written to that file either.
- By rule 8, it's also a wrong option if standard output or standard error goes to the `--in` file.
  If a wrong option's message or the help would go there, nothing is printed, and the exit code is 2.
  That covers the file after each `--in`, wherever it stands, though only the last is ever heard.
- `--in` has to be an ordinary file, and not a pipe or a device. Its format has to come before its
  sound, which has to start in the first 4 GB. Only its first section of sound is heard.
- A file that can't be read, isn't of a kind that works or has no audio to hear gives exit code 1,
  and one line that names it. Every refusal prints no trace, and comes before `--out` is touched.
- A file that's longer than its header says is only called so once it's been heard, or refused as
  having no audio. Any other refusal or failure keeps its own one line.
- A file that's cut short while it's being heard counts as a failed read.
- `listen` runs for a day at most, since a WAV file holds little more, and `record` for an hour. A
  chunk is a second at most, and is counted at 384,000 samples a second, whatever a file's rate.
- Frequencies are in kHz, with up to three decimals.
- The exit code is 2 for a wrong option, 1 if reading or writing fails, and 141 for a closed pipe.
