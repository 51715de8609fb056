# bats

A bat detector for a made-up meadow. Three of eight invented species are hunting at dusk, too high
to hear. Turn the dial to bring their calls down into hearing, read the trace, and name them.

    stet build -o tmp/bats

    tmp/bats play --out night.wav                   # the game, saving all that you hear
    tmp/bats guide                                  # the eight species
    tmp/bats listen --dial 41 --seed 3 --seconds 4  # just the trace
    tmp/bats listen --dial 40 --tone 43 -o a.wav    # a test tone: 43 kHz comes out at 3 kHz

That first `listen` ends with a Clover pip's feeding buzz, and then its usual calls:

         52 |  +   +++++++++++++++++     . *  *   +  *   *   *  * .*   * . * |
         51 |  +   +++++++++*+++++++       +  *:  *  *.  *   *. *  *   *   * |
         50 |. +   +++++++*++**+++++.      +  *+  *  *   *   *  *  *.  *  .* |
         49 |  +   ++++*++*+****++++       *. +*  *  *   *   *  *  *   *   * |
         48 |  +   *+**+*++***+*++++ .  .  *  :*  *  *:. *   *  *. *   *   * |
         47 |. +  .+****+**+****++++ .     *   *. *  *+  *  .*  *  *: .#   # |
         46 |  *   ******+*********+       * . *  *  +#  *   *  #  #*  #   * |
         45 |  * . *****************       #   #  #  .#  #   #  #  +#  #   # |
         44 | .:   ::+++++**********       +   +  +.  +  +   +  +   +  + . + |
         43 |    . . .   ....:+++***           .      .  .      .   .    . . |
         42 |         .        ..:++      .                      .  .      . |
        kHz +- 2 s --------------------------- 3 s --------------------------+

Time runs to the right, and `. : + * #` go from faint to loud. A row's label is its frequency in the
meadow. You hear it at that frequency minus the dial's.

## The game
Type a frequency in kHz to listen there for two seconds, or a bat's name to guess. You have 60
seconds of light. A hunter is worth 100 points, a wrong name costs 25, and three wrong names end the
night. Name all three, and each second of light that's left adds 2. `--seed` replays a night.

## The detector
    16-bit samples, 384,000 a second
      -> Hilbert transformer, 63 taps                      src/hilbert.stet
      -> CORDIC mixer, 16 rounds                           src/mixer.stet
      -> low-pass, 95 taps, keeping 1 in 8                 src/coarse.stet
      -> complex band-pass, 255 taps, keeping 1 in 2       src/sharp.stet
    16-bit mono WAV, 24,000 a second

The dial runs from 15 to 120 kHz, and **the tuned band is 1 to 11 kHz above it.** A tone there comes
out at its own frequency minus the dial's, **to within 0.01 Hz,** and at half its height. Tones below
the dial, or 12 kHz and more above it, are at least 70 dB down. Samples only ever meet integers:
floats are used just to work out the tables, when the program is built.

`listen --chunk N` feeds the detector N samples at a time, to show that it makes no difference.

## Speed
On four cores with AVX-512, twenty minutes of meadow took about 0.6 s, with the trace printed and
the audio saved, and a whole game took 0.05 s. The memory was 3.4 MB, of which 2 MB is the program's
own code, and a run of 200 minutes took the same. With only AVX2 it's two or three times slower.

The stages work on vectors, in 16 bits wherever that gives the exact answer. A stretch of listening
is cut into parts, and each core hears one at a time, with a detector of its own that starts a
little early. Set `STET_CORES=1` to use just one core.

## What's proved
- Cutting a detector's input into chunks, anywhere, doesn't change its audio.
- No input at all can overflow the detector's arithmetic, and the meadow's own sums can't overflow
  either. Only angles, the count of a call's progress and the noise's hash wrap, as they're meant
  to. An audio sample that would be too large for 16 bits is held at the limit.
- Between chunks, fewer than 1,024 samples are left waiting in the detector, however long it runs.
  Its other buffers have a fixed size.
- The step that's worked out for an oscillator is within 0.00005 Hz of the frequency asked for.
- A guess is right exactly when it's new and on the game's list of hunters, and no bat is counted
  twice.

## What's only tested
- The pitch and height of the tone that comes out, and the 70 dB. The detector is also compared with
  a plain version in floats, on the loudest noise, square waves and a signal built to overload it.
- That the vector code gives exactly the numbers of slow versions of the detector, the calls, the
  noise and the trace. That covers splitting large samples into 16-bit parts and joining them again,
  and choosing which samples are quiet enough to stay whole.
- That the parts which the cores hear join up into just what one detector would hear.
- That the loudest tones and square waves stay below the limit, and so aren't distorted.
- That the meadow, the trace and the saved file are also the same for any chunk size.
- The calls and rhythms, that even a distant bat shows in the trace, that the game's hunters are the
  bats that you hear, and the score.

test/run.sh checks whole recordings against those of the first, untuned version, and slow/load.sh
does so for two hours of listening and games. Time and memory were measured by hand.
