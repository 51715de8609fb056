# bats

This is a bat detector for a made-up meadow, and a game that you play with it in a terminal. Three
of eight invented species are hunting at dusk, with calls that are too high to hear. You turn a dial
to bring those calls down into hearing, read a trace of them, and name the hunters. You can also
save what you hear as a WAV file, or tune across a real bat recorder's file.

## Running it
From the project's folder, build the program, and listen to night 3 with the dial at 41 kHz:

    stet build -o tmp/bats
    tmp/bats listen --dial 41 --seed 3 --seconds 4

That prints two strips of two seconds each. The second one shows a Clover pip's feeding buzz, and
then its usual calls:

         52 |  +   +++++++++++++++++       +  *   *  *   *  *.  *  *   *  *  |
         51 |  +   ++++++++++*++++++    .  +  +   *  +.  *  *   *  *   *  *  |
         50 |  +   ++++++++*+*++++++.      *  *   *  *   *  *:  *  *   *  *  |
         49 |  +   *+*++*++***++++++       * .*.  *  *   *  *+ .*  *   *  *  |
         48 |  +   +****+**+***+++++       +  *   *  *   *  +*  *  *   *  *  |
         47 |  *   ++++**+*******+++ .     *  *.  *  *   *  :*  *. #   *  *  |
         46 |  +   ****************+       * .*:  #  *:  #   #  #  *   #  #+ |
         45 |  * . ****************+       #  #*  #  #:  #   #  #  #   #  *# |
         44 |  :   :++++++**********       + .:+  +  +:  +   +  +  +   +  .+ |
         43 |.     .    .  ..::+****       .      .  .   .   .     .    .. . |
         42 |        .          .:++      .  .                               |
        kHz +- 2 s --------------------------- 3 s --------------------------+

Time runs to the right, and `. : + * #` go from faint to loud. A row's label is its frequency in the
meadow. You hear it at that frequency minus the dial's. Every second that has a column gets its
whole number below, even if the last line has to run on past the rows for that.

These are the other things that it can do:

    tmp/bats play --out tmp/game.wav                       # Play the game, and save its sound.
    tmp/bats guide                                         # Read about the eight species.
    tmp/bats listen --dial 40 --tone 43 -o tmp/a.wav       # Hear a test tone of 43 kHz at 3 kHz.
    tmp/bats record --seed 3 --out tmp/night.wav           # Save a night, without its number.
    tmp/bats listen --dial 41 --in tmp/night.wav           # Tune across that file.
    tmp/bats listen --dial 41 --in tmp/night.wav --gain 8  # Turn up its faint bats.

## The game
Type a frequency in kHz to listen there for two seconds, or a bat's name to guess. You have 60
seconds of light. A hunter is worth 100 points, a wrong name costs 25, and three wrong names end the
night. Name all three, and each second of light that's left adds 2. `--seed` replays a night.

## Recordings
`record` saves what the microphone picks up, as a 16-bit mono WAV of 384,000 samples a second. It
takes `--seed` and `--tone` as `listen` does, and `--seconds` from 1 to 3600, which is 6 by default.

`listen --in FILE` hears a WAV file of 16-bit mono integers, with the plain or the extensible
header, at 192,000, 256,000 or 384,000 samples a second. Its other sections are skipped, and if it
was cut short, it's heard as far as its last whole sample. So that its ends don't click, the audio
starts 92 samples (3.8 ms) in, and stops as far short of the end. The trace shows whole columns
only. `--from S` leaves out the first S seconds, taking no time over them, and `--seconds N` stops
after N.

**Nothing is heard beyond the end that the header gives for the sound.** A recorder whose battery
dies can leave that out of date, and no header can give more than 4 GB. If a file goes on for two
bytes or more past both that end and the one for the whole file, a line on standard error, after the
trace, says that it's "longer than its header says", and by how many bytes. The exit code is still
0. A refusal as "too short" says so too, in its one line.

The two lower rates are first brought up to 384,000, by a filter of 128 taps (src/resampler.stet).
A tone keeps its pitch, and its height to within 1%, up to 45% of the file's rate. Above that it
fades, and its mirror image beyond half the rate is stopped. Full scale isn't clipped. The price is
a hiss of one unit in a few of the audio's samples, which the 70 dB below doesn't count.

## Gain
`listen --gain N` takes a whole number from 1 to 8, and is as if the microphone were N times as
sensitive. The audio and the trace both show the louder sound, and the marks keep their scale. A
tone of 45 kHz and height 60 comes out at height 30 at dial 40, and leaves no mark. With `--gain 8`
it comes out at 240, and fills its row with `:`. The default is 1, and `play` and `record` have no
gain.

Noise is turned up too, and so is the lower rates' hiss. The gain comes after the filters, so a loud
bat outside the band can't overload anything, and is still 70 dB down.

**A sound in the band can be turned up too far for the saved audio.** Samples that don't fit in 16
bits are held at the limit, which gives the sound overtones. A lone tone fits if its height times
the gain is under 65,000. The trace has no such limit, and shows the sound as if no sample were
held.

## Limits
- A call in a file's last 35 ms can be missing from the trace, which only shows whole columns.
- RF64 files are refused. So is a file that has a section of odd length, with no spare byte, before
  its sound.
- Two commands with the same `--out` spoil it, and a file that's rewritten while it's heard gives a
  mixture of its old and new sound. Neither is reported.
- Messages are only kept out of a file that `--in` names. If that option itself is mistyped, as in
  `--inn k.wav 2>> k.wav`, the message is written to the file.

## The detector
    16-bit samples, 384,000 a second
      -> Hilbert transformer, 63 taps                      src/hilbert.stet
      -> CORDIC mixer, 16 rounds                           src/mixer.stet
      -> low-pass, 95 taps, keeping 1 in 8                 src/coarse.stet
      -> complex band-pass, 255 taps, keeping 1 in 2       src/sharp.stet
    16-bit mono WAV, 24,000 a second

The dial runs from 15 to 120 kHz, and **the tuned band is 1 to 11 kHz above it.** A tone there comes
out at its own frequency minus the dial's, **to within 0.01 Hz,** and at half its height times the
gain. Tones below the dial, or 12 kHz and more above it, are at least 70 dB down. Samples only ever
meet integers: floats are used just to work out the tables, when the program is built.

`listen --chunk N` feeds the detector N samples at a time, to show that it makes no difference.

## Speed
On four cores with AVX-512, twenty minutes of meadow took about 0.6 s, with the trace printed and
the audio saved, and a whole game took 0.05 s. The memory was 4 MB, of which 2 MB is the program's
own code, and a run of 200 minutes took about the same. With only AVX2 it's two or three times
slower.

An hour's recording took 3 s to save and 1.5 s to hear. At the lower rates, a minute takes about
0.25 s. Hearing a file of any length takes about 4 MB on one core, and 1 MB for each of the others.

The stages work on vectors, in 16 bits wherever that gives the exact answer. A stretch of listening
is cut into parts, and each core hears one at a time, with a detector of its own that starts a
little early and ends a little late. Set `STET_CORES=1` to use just one core.

## What's proved, and what's only tested
`stet prove` checks the proofs, which hold for every input. `stet test --scripts` runs the tests,
which try chosen and generated inputs. No rule relies on a check at run time.

The proofs are about runs that finish, with no failed write, and take for granted that Stet's
library shares work among the cores correctly. They stop at the audio's samples and the trace's
marks, so saving those samples in the right place and printing those marks are only tested.

**The detector.** It's proved that for any input, dial and gain, the audio is exactly that of
src/model.stet, a plain detector that works a sample at a time, on numbers with no limit. The two
share their filters' taps and their table of angles, so that those are good ones is only tested. The
tests compare the detector with slow versions in floats and in integers, which have their own
formulas for the taps.

**Pitch.** It's proved that the mixer shifts the sound by the dial's frequency, to within 0.00005
Hz, however long it runs, and turns each sample by the right angle, to within 0.000016 of a radian.
The pitch and height that finally come out are only tested, across the band, at each of a file's
rates and at the end of a day.

**Other bats.** That you don't hear them is only tested. The tests measure the 70 dB on the tallest
side lobes, every 11 Hz near the band and every 317 Hz elsewhere, and try mirror images at a file's
lower rates. They also check that a loud tone outside the band leaves no mark, even at the most
gain, and that the sound doesn't click as listening starts and stops.

**Chunks and cores.** It's proved that the meadow, the test tone, the audio and the trace's marks
are the same in any chunks. Sharing the work among the cores changes none of them, and the marks
reach the trace in order. That `--seed` and `--tone` choose the sound that you asked for is only
tested, and so is that the test tone is within 2 in 10,000 of a true sine.

**Loud sounds.** It's proved that no input can overflow the arithmetic of the detector, the meadow
or the trace's marks, and that the shortcuts that make them fast lose nothing. Only angles, a call's
progress and the noise's hash wrap, as they're meant to. An audio sample that's too large for 16
bits is held at the limit as it's saved. That the loudest tones and square waves stay below that
limit with no gain is only tested.

**Gain.** It's proved that `listen` uses the gain that you gave, and that a game has none. Each
audio sample at a gain of N is N times what it is with no gain, to within N / 2, or is held at the
limit if that's too large. That a faint tone keeps its pitch and gets its height, even beside a loud
one outside the band, is only tested.

**The trace.** It's proved that each mark is for its row's height in the model's audio, which has no
limit. So the limit on the saved audio never adds or changes a mark, at any gain. The tables for
finding a height and its mark are only tested, and so is that each second gets its whole number.

**The game.** It's proved that on every turn the hunters are the three different bats that sing, and
that you listen at the dial that was read from your line. Each call is planned with its species'
curve, within 3 kHz of its frequencies (6 for a seesaw), with a height of at least 2,000, and under
half a second before the next. That you can then pick it out in the trace is only tested, for all 56
sets of hunters and on generated nights.

It's also proved that a guess is right exactly when it's new and that bat is a hunter, and that no
bat is counted twice. You win exactly when you've named all three, and the game is over exactly when
you've won or missed three times. The score is as above, and any win beats any loss. The bats'
rhythms, reading what you type, charging each listen its two seconds of light, and showing you the
right answer and score are only tested.

**Saved nights.** It's proved that `record` gives exactly the microphone's samples, and that hearing
those gives the live audio, at any dial and gain, as far as the file's audio goes. It's only tested
that `record` runs for the seconds that you asked for, that a saved file's header is right, that a
failed write is reported, and that a file that's cut short still plays.

**Hearing a file.** It's proved that no contents can crash the program or overflow the filter for
the lower rates, and that only the bytes that were found to be the sound are heard. The audio is as
long as the file, less 184 samples. It and its marks are the same in any chunks, and `--from` and
`--seconds` give exactly their share of them, so long as the file doesn't change while it's heard.
Finding the sound, each refusal, and what's said of a file that's longer than its header says are
only tested.

**Protecting your files.** It's proved that no file is opened for writing until it has been compared
with standard error's file. With `--in`, it has also been found not to be that file, which is by
then known to have audio. Only the `--in` file is opened by name to be read. The help and a wrong
option's message are only printed once their stream has been checked. That those checks find a file
by any name, and that no stream can be redirected into it, are only tested.

**Memory and time.** It's proved that between chunks, fewer than 1,024 samples wait in the detector,
whose other buffers have a fixed size, and that less than two seconds of marks wait in the trace.
What you type is read up to 1,024 bytes at a time, and a file up to 200,000. The whole program's
memory and time are only tested. test/cost.sh allows a minute of meadow two seconds, and checks that
a longer night, file or line takes hardly any more memory. test/instructions.sh fails if the program
does a tenth more work, but only counts the AVX2 code. They need GNU time and valgrind, and are
skipped without them.

test/run.sh checks the audio and the trace of several nights against checksums. slow/load.sh does so
for two hours of listening and games, slow/day.sh records a whole day, and slow/hour.sh saves the
longest night and hears the longest file. Run those three by hand, in an empty folder, with PROGRAM
set to the built program.
