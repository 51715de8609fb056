# bats

A bat detector for a made-up meadow. Three of eight invented species are hunting at dusk, too high
to hear. Turn the dial to bring their calls down into hearing, read the trace, and name them.

    stet build -o tmp/bats

    tmp/bats play --out night.wav                   # the game, saving all that you hear
    tmp/bats guide                                  # the eight species
    tmp/bats listen --dial 41 --seed 3 --seconds 4  # just the trace
    tmp/bats listen --dial 40 --tone 43 -o a.wav    # a test tone: 43 kHz comes out at 3 kHz

That first `listen` ends with a Clover pip's feeding buzz, and then its usual calls:

         52 |  +   +++++++++++++++++       +  *   *  *   *  *.  *  *   *  *  |
         51 |  +   ++++++++++*++++++    .  +  +   *  +.  *  *   *  *   *  *  |
         50 |  +   ++++++++*+*++++++.      *  *   *  *   *  *:  *  *   *  *  |
         49 |  +   *+*++*++***++++++       * .*.  *  *   *  *+ .*  *   *  *  |
         48 |  +   +****+**+***+++++       +  *   *  *   *  +*  *  *   *  *  |
         47 |  *   ++++**+*******+++ .     *  *.  *  *   *  :*  *. #   *  *  |
         46 |  +   ****************+       * .*:  #  *:  #   #  #  *   #  #+ |
         45 |  * . ****************+       #  #*  #  #:  #   #  #  #   #  *# |
         44 |  :   :++++++**********       + .:+  +  +:  +   +  +  +   +  .+ |
         43 |.     .    .  ..::+****       .      .  .   .   .     .    .. . |
         42 |        .          .:++      .  .                               |
        kHz +- 2 s --------------------------- 3 s --------------------------+

Time runs to the right, and `. : + * #` go from faint to loud. A row's label is its frequency in the
meadow. You hear it at that frequency minus the dial's.

## The game
Type a frequency in kHz to listen there for two seconds, or a bat's name to guess. You have 60
seconds of light. A hunter is worth 100 points, a wrong name costs 25, and three wrong names end the
night. Name all three, and each second of light that's left adds 2. `--seed` replays a night.

## The detector
    16-bit samples, 384,000 a second
      -> Hilbert transformer, 63 taps                      src/hilbert.stet
      -> CORDIC mixer, 16 rounds                           src/mixer.stet
      -> low-pass, 95 taps, keeping 1 in 8                 src/coarse.stet
      -> complex band-pass, 255 taps, keeping 1 in 2       src/sharp.stet
    16-bit mono WAV, 24,000 a second

The dial runs from 15 to 120 kHz, and **the tuned band is 1 to 11 kHz above it.** A tone there comes
out at its own frequency minus the dial's, **to within 0.01 Hz,** and at half its height. Tones below
the dial, or 12 kHz and more above it, are at least 70 dB down. Samples only ever meet integers:
floats are used just to work out the tables, when the program is built.

`listen --chunk N` feeds the detector N samples at a time, to show that it makes no difference.

## Speed
On four cores with AVX-512, twenty minutes of meadow took about 0.6 s, with the trace printed and
the audio saved, and a whole game took 0.05 s. The memory was 3.4 MB, of which 2 MB is the program's
own code, and a run of 200 minutes took the same. With only AVX2 it's two or three times slower.

The stages work on vectors, in 16 bits wherever that gives the exact answer. A stretch of listening
is cut into parts, and each core hears one at a time, with a detector of its own that starts a
little early and ends a little late. Set `STET_CORES=1` to use just one core.

## What's proved
Much of this rests on src/model.stet, a plain detector that works a sample at a time, on numbers with
no limit. **The real detector's audio is exactly the model's,** for any input and any dial. The model
has the real taps and CORDIC angles, so that those make good filters is only tested. The claims are
about runs that finish, with no failed write. The numbers are those of the rules in NOTES.md.

1. **Pitch.** The mixer turns each sample by one step more than the last, and that step is within
   0.00005 Hz of the dial, however long it runs. The CORDIC's choices, fresh or kept, add up to each
   sample's angle to within 0.000016 of a radian, going by its table. A turn listens at the dial that
   was read from your line. The proof stops short of the pitch that comes out.
2. **Other bats.** Nothing is proved of this, beyond the model.
3. **Chunks.** The meadow and the test tone are the same in any chunks, and skipping ahead leaves
   them where listening would. A stretch's parts cover it, and together they pass on just the audio
   that one detector would give for all of it, whatever the chunk size. The trace gets that audio's
   columns in order, and how they're divided doesn't change its text. The proof stops where audio and
   text are handed on to be saved and printed. It takes for granted that std's fold on several cores
   has a plain loop's result.
4. **Wrapping.** No input at all can overflow the detector's arithmetic, or the meadow's, or a
   column's of the trace. Their 16-bit parts, clamps and skipped work lose nothing, the sine's
   saturating sum never saturates, and a saved sample's two bytes hold all of it. Angles, the count
   of a call's progress and the noise's hash wrap, as they're meant to. An audio sample that would be
   too large for 16 bits is held at the limit.
5. **Memory.** Between chunks, fewer than 1,024 samples wait in the detector, whose other buffers
   have a fixed size, and less than one strip waits in the trace. What you type is only asked for
   in lines of up to 1,024 bytes. Nothing is proved of the whole program's memory, or of its time.
6. **The game.** On every turn, the game's hunters are the three different bats that sing. Each call
   is planned with its species' curve, within 3 kHz of its frequencies (6 for a seesaw), with a height
   of at least 2,000, and under half a second before the next. A guess is right exactly when it's new
   and that bat is a hunter, and no bat is counted twice. You win exactly when you've named all
   three, and the game is over exactly when you've won or missed three times. The score is as above,
   and any win beats any loss. That the answer and the score are then shown to you is only tested.

## What's only tested
1. The pitch and height of the tone that comes out, across the band and at the end of a day. The
   detector is also compared with slow versions in floats and in integers, which have their own
   formulas for the taps.
2. The 70 dB, through the whole detector: on the tallest side lobes, every 11 Hz near the band, and
   every 317 Hz elsewhere. A bat that's 3 kHz outside the band leaves no mark, and a stretch's
   ends don't click. The 70 dB is also tested with `--tone`, which is within 2 in 10,000 of a
   true sine.
3. That the file and the printed trace get what was handed on, in its place, with 1 to 4 cores.
   That a failed write or sync is reported, and that a recording that's cut short still plays.
4. That the loudest tones and square waves stay below the limit, and so aren't distorted, and that
   the tables of the sine and the trace hold the right values.
5. test/cost.sh allows a minute of meadow two seconds, and half an hour no more memory than a minute,
   to within 256 KB on one core and 2 MB on four. test/instructions.sh fails if the program does a
   tenth more work, but only counts the AVX2 code. They need GNU time and valgrind, and are skipped
   without them. test/cost.sh also gives a game a line of 50 MB.
6. That each hunter leaves a mark of its own within one turn at its frequency, in all 56 sets of
   hunters and on generated nights, and that noise doesn't. Also the rhythms, reading what you type,
   and the game's words.

test/run.sh checks whole recordings against checksums. slow/load.sh does so for two hours of
listening and games, and slow/day.sh records a whole day. Run those two by hand, in an empty folder,
with PROGRAM set to the built program. No rule relies on a check at run time.
