# Reviews

## 2027-01-07, at 7f75f92 (recordings and `--gain`)
**No bug was found.** All of this was tried on the built program, with made-up files.

- **Gain.** 700 tones of height 1 to 8,000, at all three rates, at the band's edges and over a steady
  level, kept rule 10. 2,120 full-scale tones outside the band left no mark at gain 8, and were at
  least 72 dB down. 400 tones just under README.md's limit of 65,000 all fitted in 16 bits.
- **Old answers.** 150 runs with no gain, or a gain of 1, matched a build of 2e4d584 byte for byte.
- **Saved nights.** 60 nights matched their live audio and columns, at random dials, gains, chunks
  and `--from`. A whole game's recording matched one long `listen`.
- **Files.** 1,500 damaged headers, sections that look like others, the shortest files and the
  longest. A file that was cut short, renamed over or rewritten while it was heard. `--out` as the
  `--in` file by links, odd paths and open descriptors. Failed writes, closed streams and signals.
- **Options and the game.** Odd numbers and each limit, lines around 1,024 bytes, CR LF, bad UTF-8,
  guessing after dark, and piping the program into itself.

### For the owner to decide
Each of these is deliberate, or is a gap that README.md or NOTES.md names, but could hurt a user.

1. **Too much gain draws a bat that isn't there** (the open question in NOTES.md). A file with one
   tone of 43 kHz and height 16,000, at `--dial 40 --gain 5`, also fills the row for 49 kHz with `*`.
   The exit code is 0, and nothing is said. Should it warn when samples were held at the limit?
2. **Sound beyond the header's size is left out, and nothing is said.** A file with 3 s of sound,
   whose header says 1 s, as after a recorder's battery dies, is heard for 1 s, with exit code 0. Two
   hours at 384,000 is too long for a header: it's heard for 5,592 s if the size is all ones, and
   1,607 s if the size has wrapped. A call at its end was missed both times. If the header says 0,
   a file full of sound is refused as "too short". Should it hear the rest, or say that there's more?
3. **A wrong option's message can be written to the `--in` file,** despite rule 8.
   `listen --dial 41 --in k.wav --gain 9 2>> k.wav` adds 41 bytes to k.wav, and with `2<> k.wav` it
   overwrites the header. NOTES.md allows this "since no file has been named yet", but here one has.
4. **A file that's rewritten in place while it's heard gives a mixture, with exit code 0.** With the
   trace going to a slow reader, `record --tone 43 --seconds 600` was run over a 600 s night. The
   trace began with the night and ended with the tone. A file that ends too soon is reported.
5. **A call in a file's last 35 ms can be missing from the trace,** since only whole columns are
   drawn, as the ticket asked. A 1 s file with a loud call of 10 ms at 0.975 s has a blank trace,
   though its audio reaches 5,003. A file of 30 ms prints nothing, with exit code 0.

## 2027-01-07, at 0db8504 (a second look, where the first didn't)
**One small bug was found,** in the trace's labels. All of this was tried on the built program, with
made-up files.

- **The trace.** Its labels, for each width of a file's last second, and four crowded nights read
  against the guide.
- **The detector.** At ten dials such as 48 and 96 kHz, where the mixer's errors repeat, 1,194
  full-scale tones on its likely images gave no sample above 1. 85 tones at the band's edges and
  middle, at all three rates, kept their pitch to 0.0001 Hz and their height to 0.03%. Four runs under
  valgrind, which has no AVX-512, gave the same bytes as without it.
- **The game.** On a pseudo-terminal: Ctrl-C, Ctrl-D in a line, stopping and resuming, and typing
  ahead. 26 odd lines, and non-blocking pipes. 3,000 nights had all 56 sets of hunters, about evenly.
- **Time and memory.** A minute of full-scale noise with `--chunk 1` took under half a second. Two
  hours of meadow with a stalled reader took under 4 MB.
- **Files.** A recorder's notes before and after the sound, a WAV inside another, pipes and odd names.
  60 runs that were killed all left the right audio, as far as it went. Removing `--out` during a game
  is reported.

### Bugs
1. **A file's last second can be labeled with the wrong number.** This makes a file of 120.14 s:

       bats record --tone 43 --seconds 121 --out t.wav
       head -c 92270000 t.wav > cut.wav
       bats listen --dial 40 --in cut.wav --from 120

   The strip starts at second 120, so its label should be 120. The recordings' ticket (bcdbb71) says
   that the first strip "starts at S, and is labeled so". The program ends it with `kHz +- 12+`, and
   the exit code is 0. With no `--from`, the labels run 118, 119, 12.

   The file needn't be cut short: whole files of 12.11 s and 1,234.15 s end with `- 1+` and `- 12+`.
   It happens for about one length in 32 from 10 s on, two in 32 from 100 s, and three from 1,000 s.
   The marks are in the right columns. Mending it changes an answer that rule 11 in NOTES.md pins.

### For the owner to decide
1. **Two commands with the same `--out` spoil it, and both exit with 0.** While `record --seed 3
   --seconds 200` ran, `record --seed 4 --seconds 2` was started on the same file. That left a valid
   WAV of 200 s: 2 s of night 4, about 46 s of silence, and the rest of night 3. Should the second
   command be refused?
2. **A file with a section of odd length and no spare byte after it is refused,** if that comes
   before the sound, as "too short or damaged". So is an RF64 file, the form for over 4 GB, with
   "it isn't a WAV file". Neither is an ordinary WAV, but a recorder could write either.
