# Notes

## Open questions
There are none.

## Rules that must always hold
1. The rim, and everything outside it, never moves.
2. No settings that the tool accepts, a note among them, make the simulation blow up.
3. A damped drum fades toward silence. On any skin that isn't too damped to swing, the first tone
   fades at 0.9 to 1.5 times the rate asked, and overtones die sooner.
4. The vector code gives exactly the samples of the plain cell-by-cell version.
5. The drum that I hear is the one that I drew, at the pitch that physics gives it. So doubling both
   the density and the tension changes neither the sound nor its tones.
6. The sound file opens in an ordinary player, and never clips. It's mono, with 44,100 samples of 16
   bits a second. Unless it's silent, its loudest sample is 1 dB below full scale, so two files don't
   show which drum is louder.
7. No run replaces my drawing, or any file that holds anything but a sound, and a run that fails
   leaves no half-written sound.
8. The list of tones is true to the sound, for any shape and settings: each tone is within a cent of
   where the undamped drum rings, before `Hz` is rounded to two decimals, and no mode below the last
   one listed is missing or made up.
9. With `--note`, the first tone is within a cent of my note, and the sound has exactly the bytes that
   `--tension` gives with the printed number.
10. Every sample is zero if the recording ends before a wave could go in a straight line from the
    mallet's edge to the pickup, give or take a cell.

## Other rules
Drawings:
- A drawing is UTF-8. A tab or another control character, as in a color code, is refused, since its
  width is unknown, but ASCII white space at the end of a line is ignored. A wide character or an
  emoji is two marks. Braille's empty cell and the Hangul fillers are blanks.
- The rim runs through the middle of each mark. Blank margins don't count toward the drawing's size.
- A strike on the rim or outside it is refused, and so is a pickup that isn't on the struck skin.
- The warning about stray marks goes by the grid, where groups whose lines touch count as one. So a
  tail on the rim or the next room brings none. Marks are on both sides of the skin if the strike's
  row or its column leaves the skin, crosses the outside and meets another mark, in both directions.

Sounds:
- A skin is narrow if it's much narrower than the built-in ring, against the whole drawing. Its first
  tone fades a third faster than `--damping` says, and a broader skin's is nearer to the rate asked.
- A recording lasts from 0.001 to 48,000 seconds, which is about all that a WAV file holds. It's kept
  in memory until it's written: about 1 MB a minute once the drum has faded, 11 MB a minute until
  then, and 16 MB a minute with `--plain`.
- Whether a drum has died away goes by the whole skin. So the simulation runs on after the file's last
  sound, typically half as long again, and longer if the pickup hears little of the skin or it's too
  damped to swing.
- If a sound fades to half of its peak and later outdoes that peak, it's computed twice, and so takes
  twice as long.

Files:
- A file counts as a WAV file by its first 44 bytes, whichever program wrote it. RF64 and big-endian
  ones don't count. `-o /dev/stdout` goes by the file that standard output is sent to, if there is one.
- Ctrl-C, SIGTERM or a hangup during a save removes the unfinished file. A harder kill or a power cut
  can leave it, hidden beside the output, until the next save to that name.

Notes and tones:
- A note's name is a capital from A to G, at most one `#` or `b`, and an octave. The octave is the
  letter's, so `B#3` is `C4`.
- The nearest tension for a note is measured in hertz, and of two that are as near, it's the lower.
- The first tone's range goes from the lowest pitch that any tension gives to the highest. The pitch
  drops a little wherever more tension takes one more step to a sample, so at a few sizes and
  densities those aren't the pitches at 100 and 20000.
- Tones ring as one through a chain. If each is within a millionth of the next, they all show one
  joint level, even where the first and the last are further apart.
- Limits apply before rounding. A level of -60.2 dB is `-`, and a range that's printed as ending at
  392.23 Hz may stop just short of that note.
- With no tones to list, `tones` still prints the tension and the heading.
