# bats

A bat detector for a made-up meadow. Three of eight invented species are hunting at dusk, too high
to hear. Turn the dial to bring their calls down into hearing, read the trace, and name them.

    stet build -o tmp/bats

    tmp/bats play --out night.wav                   # the game, saving all that you hear
    tmp/bats guide                                  # the eight species
    tmp/bats listen --dial 41 --seed 3 --seconds 4  # just the trace
    tmp/bats listen --dial 40 --tone 43 -o a.wav    # a test tone: 43 kHz comes out at 3 kHz

That first `listen` ends with a Clover pip's feeding buzz, and then its usual calls:

         52 |  +   +++++++++++++++++     . *  *   +  *   *   *  * .*   * . * |
         51 |  +   +++++++++*+++++++       +  *:  *  *.  *   *. *  *   *   * |
         50 |. +   +++++++*++**+++++.      +  *+  *  *   *   *  *  *.  *  .* |
         49 |  +   ++++*++*+****++++       *. +*  *  *   *   *  *  *   *   * |
         48 |  +   *+**+*++***+*++++ .  .  *  :*  *  *:. *   *  *. *   *   * |
         47 |. +  .+****+**+****++++ .     *   *. *  *+  *  .*  *  *: .#   # |
         46 |  *   ******+*********+       * . *  *  +#  *   *  #  #*  #   * |
         45 |  * . *****************       #   #  #  .#  #   #  #  +#  #   # |
         44 | .:   ::+++++**********       +   +  +.  +  +   +  +   +  + . + |
         43 |    . . .   ....:+++***           .      .  .      .   .    . . |
         42 |         .        ..:++      .                      .  .      . |
        kHz +- 2 s --------------------------- 3 s --------------------------+

Time runs to the right, and `. : + * #` go from faint to loud. A row's label is its frequency in the
meadow. You hear it at that frequency minus the dial's.

## The game
Type a frequency in kHz to listen there for two seconds, or a bat's name to guess. You have 60
seconds of light. A hunter is worth 100 points, a wrong name costs 25, and three wrong names end the
night. Name all three, and each second of light that's left adds 2. `--seed` replays a night.

## The detector
    16-bit samples, 384,000 a second
      -> Hilbert transformer, 63 taps              src/hilbert.stet
      -> CORDIC mixer, 16 rounds                   src/mixer.stet
      -> low-pass, 95 taps, keeping 1 in 8         src/filters.stet
      -> complex band-pass, 255 taps, keeping 1 in 2
    16-bit mono WAV, 24,000 a second

The dial runs from 15 to 120 kHz, and **the tuned band is 1 to 11 kHz above it.** A tone there comes
out at its own frequency minus the dial's, **to within 0.01 Hz,** and at half its height. Tones below
the dial, or 12 kHz and more above it, are at least 70 dB down. Samples only ever meet integers:
floats are used just to work out the tables, when the program is built.

A minute of meadow took 0.3 s on one core, and 1.2 MB of memory. A run of 200 minutes took
the same memory. `listen --chunk N` feeds the detector N samples at a time, to show that it makes no
difference.

## What's proved
- Cutting the detector's input into chunks, anywhere, doesn't change its audio.
- No input at all can overflow the detector's arithmetic, and the meadow's own sums can't overflow
  either. Only angles and the noise's hash wrap, as they're meant to. An audio sample that would be
  too large for 16 bits is held at the limit.
- Between chunks, the detector keeps fewer than 18,566 samples, however long it runs.
- The step that's worked out for an oscillator is within 0.00005 Hz of the frequency asked for.
- A guess is right exactly when it's new and on the game's list of hunters, and no bat is counted
  twice.

## What's only tested
- The pitch and height of the tone that comes out, and the 70 dB. The detector is also compared with
  a plain version in floats, on the loudest noise, square waves and a signal built to overload it.
- That the loudest tones and square waves stay below the limit, and so aren't distorted.
- That the meadow, the trace and the saved file are also the same for any chunk size.
- The calls and rhythms, that even a distant bat shows in the trace, that the game's hunters are the
  bats that you hear, and the score.

Time and memory were measured by hand.
