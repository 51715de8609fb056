# Reviews

## 2027-01-07, at 7f75f92 (recordings and `--gain`)
**No bug was found.** All of this was tried on the built program, with made-up files.

- **Gain.** 700 tones of height 1 to 8,000, at all three rates, at the band's edges and over a steady
  level, kept rule 10. 2,120 full-scale tones outside the band left no mark at gain 8, and were at
  least 72 dB down. 400 tones just under README.md's limit of 65,000 all fitted in 16 bits.
- **Old answers.** 150 runs with no gain, or a gain of 1, matched a build of 2e4d584 byte for byte.
- **Saved nights.** 60 nights matched their live audio and columns, at random dials, gains, chunks
  and `--from`. A whole game's recording matched one long `listen`.
- **Files.** 1,500 damaged headers, sections that look like others, the shortest files and the
  longest. A file that was cut short, renamed over or rewritten while it was heard. `--out` as the
  `--in` file by links, odd paths and open descriptors. Failed writes, closed streams and signals.
- **Options and the game.** Odd numbers and each limit, lines around 1,024 bytes, CR LF, bad UTF-8,
  guessing after dark, and piping the program into itself.

### For the owner to decide
Each of these is deliberate, or is a gap that README.md or NOTES.md names, but could hurt a user.

1. **Too much gain draws a bat that isn't there** (the open question in NOTES.md). A file with one
   tone of 43 kHz and height 16,000, at `--dial 40 --gain 5`, also fills the row for 49 kHz with `*`.
   The exit code is 0, and nothing is said. Should it warn when samples were held at the limit?
2. **Sound beyond the header's size is left out, and nothing is said.** A file with 3 s of sound,
   whose header says 1 s, as after a recorder's battery dies, is heard for 1 s, with exit code 0. Two
   hours at 384,000 is too long for a header: it's heard for 5,592 s if the size is all ones, and
   1,607 s if the size has wrapped. A call at its end was missed both times. If the header says 0,
   a file full of sound is refused as "too short". Should it hear the rest, or say that there's more?
3. **A wrong option's message can be written to the `--in` file,** despite rule 8.
   `listen --dial 41 --in k.wav --gain 9 2>> k.wav` adds 41 bytes to k.wav, and with `2<> k.wav` it
   overwrites the header. NOTES.md allows this "since no file has been named yet", but here one has.
4. **A file that's rewritten in place while it's heard gives a mixture, with exit code 0.** With the
   trace going to a slow reader, `record --tone 43 --seconds 600` was run over a 600 s night. The
   trace began with the night and ended with the tone. A file that ends too soon is reported.
5. **A call in a file's last 35 ms can be missing from the trace,** since only whole columns are
   drawn, as the ticket asked. A 1 s file with a loud call of 10 ms at 0.975 s has a blank trace,
   though its audio reaches 5,003. A file of 30 ms prints nothing, with exit code 0.
