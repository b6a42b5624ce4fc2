# Notes

## Open questions
- SPEC.md says that any accepted settings keep the simulation stable, but not whether to refuse
  the others. A skin that's too tight or too small for one step per sample isn't refused: it takes
  several shorter steps per sample, and so longer to compute.
- SPEC.md gives no units or ranges. They're those of real drums, with room on both sides, because
  the stability condition is worked out for a range of 32-bit floats.
- Is the inside of a hole a drum? Any enclosed area can be struck, and the default is the largest, so
  a thin ring plays the disk inside it. That suits a rim drawn with a double line. The alternative is
  never to choose a hole by default.
- Should tones above 22,050 Hz be filtered out? A sample is the mean of its steps, which lets some of
  them through at a false, lower pitch. The tightest strip of 100 × 5 mm rings near 11 kHz, about 50 dB
  below the strike, where it should be silent. A filter would change every sound that takes several
  steps to a sample.
- Should a recording that hears nothing be refused? If it ends before the wave reaches the pickup, or
  the wave dies on the way, the file is silent and the run succeeds.
- Should `-o -` check where standard output goes? It doesn't, so the shell's `>> drawing` adds the
  sound to the drawing. A check couldn't stop `> drawing`, which empties it before the run starts.

## Rules that must always hold
1. The rim, and everything outside it, never moves.
2. No settings that the tool accepts make the simulation blow up.
3. A damped drum fades toward silence.
4. The vector code gives exactly the samples of the plain cell-by-cell version.
5. The drum that I hear is the one that I drew, at the pitch that physics gives it.
6. The sound file opens in an ordinary player, and never clips.
7. My drawing is never overwritten, and a run that fails leaves no half-written sound.

## Other rules
- The rim runs through the middle of each mark. Every mark counts toward the drawing's size, so a
  caption makes the drum smaller. Blank margins don't count.
- A drawing is UTF-8. A tab or another control character, as in a color code, is refused, since its
  width is unknown, but ASCII white space at the end of a line is ignored. A wide character or an
  emoji is two marks. Braille's empty cell and the Hangul fillers are blanks.
- A strike on the rim or outside it is refused, and so is a pickup that isn't on the struck skin.
- The sound is mono, 16-bit and 44,100 samples a second. Unless it's silent, its loudest sample is
  1 dB below full scale, so two files don't show which drum is louder.
- A recording lasts from 0.001 to 48,000 seconds, which is about all that a WAV file holds. It's kept
  in memory until it's written: about 1 MB a minute once the drum has faded, 11 MB a minute until
  then, and 16 MB a minute with `--plain`.
- If a sound fades to half of its peak and later outdoes that peak, it's computed twice, and so takes
  twice as long.
- The file that `-o` names is replaced without asking, unless it's the drawing. A drawing that's piped
  in could be from any file, so then only a WAV file or an empty one is replaced.
- Ctrl-C, SIGTERM or a hangup during a save removes the unfinished file. A harder kill or a power cut
  can leave it, hidden beside the output, until the next save to that name.
