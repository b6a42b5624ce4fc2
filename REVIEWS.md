# Reviews

## 2027-01-07, at 1a59fe0

The commands below use these drawings:

    printf '#####\n#   #\n#####\n' > square
    python3 -c "print('#'*41 + '\n#' + ' '*39 + '#\n' + '#'*41)" > strip     # 10 to 1
    python3 -c "print('#'*81 + '\n#' + ' '*79 + '#\n' + '#'*81)" > sliver    # 20 to 1
    python3 -c "print('#'*41 + '\n#   #\n#####')" > tailed                   # square, with a long line

### Bugs

**1. A narrow or small skin dies away many times faster than `--damping` says.**

- Input: `drum play strip -o a.wav --size 2 --density 1 --note A2`, at the default damping of 3.
- Right answer: its first tone, 110 Hz, falls 60 dB in about 2.3 s. README.md says "Low tones fall 60 dB
  in about 7/N seconds", and `--help` that the sound "falls by 1/e this many times a second". The one
  exception that's given is a skin too damped to swing, which settles more slowly.
- What it did: that tone falls 60 dB in about 0.3 s, and the file is all zeros from 0.49 s. It exits
  with 0, and there's no warning.
- The same skin also fades at different rates, depending on what's drawn beside it. `square --size 0.2
  --note A2` and `tailed --size 2 --note A2` are both a 0.2 m square tuned to 110 Hz. The first tone of
  one falls 60 dB in 2.18 s, and that of the other in 0.37 s.
- At the default settings, the first tone takes 0.6 s on `strip`, and 0.6 s on a ring whose hole is four
  fifths of its width. `sliver` is all zeros from 0.15 s. The built-in star takes 1.9 s, which is fair.

### Gaps for the owner to decide

- **Should `--note` allow for damping?** At the default damping, `play tailed --size 2 --density 5` sounds
  2.2 cents flat with `--note A1`, and 4 flat with `--note E1`. README.md warns of that only for heavy
  damping, or at a few tensions. Those two cases are real as well: `play square --note A2 --damping 100`
  is 20 cents flat, and `play tailed --tension 3800` is 2.9 cents below what `tones` lists.
- **Should a user be told that a narrow skin's pitch is rough?** `tones strip` gives 859.76 Hz where theory
  gives 881.43, and `tones sliver` 1842.69 Hz for 1756.31. That's 43 cents flat and 83 sharp. The list is
  true to the sound, but a maker who took the tension from `--note` would be that far out. README.md
  gives the accuracy only for a square and a circle.
- **Should a gap in the outer rim be reported when something else is enclosed?** With the gap in its top
  line, this drawing plays the hole (477.90 Hz) and exits with 0. Without it, it plays the frame
  (279.98 Hz). That follows README.md's rule, and only `--show` would reveal it.

       ___________ ____
      /                \
      |     +----+     |
      |     |    |     |
      |     +----+     |
      \________________/

- **Should `play` warn when every tone is too high for the file?** `--density` brings this within reach of
  modest tensions. With `sliver --size 0.1 --density 0.05 --tension 4000 --mallet hard`, `tones` lists
  nothing, but `play --damping 0` rings at false pitches from 7 to 13 kHz, about 57 dB below the strike.
- **Should `-o -` refuse to write onto the drawing?** `play square -o - >> square` adds the sound to the
  drawing and exits with 0, as README.md warns. The same with `-o /dev/stdout` is refused.
- **Should `-o` be checked before the sound is computed?** With a folder that doesn't exist, `--damping 0
  --seconds 100` worked for 9 s before it exited with 3. A longer recording would waste more.

### Tried, with no bug found

- The 15 given cases. About 6,000 random drawings and settings, out to the ends of each range: no panic,
  each note that was accepted was met within a cent, and the 3,374 that made a drum had the bytes of
  `--plain` for their first 10 ms.
- 88 mazes, combs and grids of equal rooms, whose tones crowd together. Forty tones took under 6 s.
- Sixty random runs against a build from before `--density`, and with density and tension doubled: the
  same sounds and tones. The listed tones against the spectra of light and heavy skins.
- Fading on the heaviest and the lightest skins, 600 s undamped, and 48,000 s (4.2 GB, in 43 s).
- CRLF, a byte order mark, box lines, emoji, combining marks, a drawing twice over, one of 6000 × 3000
  characters, odd note names and numbers, and the program piped into itself.
- Other names for the drawing as `-o`, a full disk, closed streams, 16 runs at once, and 12 saves to one name.
  Two oddities seem too slight to count. `drum shape star > /dev/full` reports its failure but exits with
  101, and a drawing that's renamed to the output's name in the middle of a run is replaced.
