# Notes

## Open questions
- SPEC.md doesn't say what the "tuned band" is, or what becomes of a tone below the dial, whose
  frequency minus the dial's is negative. Here the band is from 1 to 11 kHz above the dial, and a
  tone below the dial is silenced. Many real detectors mirror it into hearing instead.

## Rules that must always hold
1. A tone in the tuned band comes out at its own frequency minus the dial's, to within 0.01 Hz.
2. I don't hear bats that I'm not tuned to.
3. The sound and the trace are the same however the input is divided into chunks.
4. Even the loudest call never wraps the arithmetic around.
5. A minute of meadow takes seconds at most, and a longer one takes no more memory.
6. The game is fair: I can hear every hunter that's out, and a guess is right exactly when that bat
   is hunting.
