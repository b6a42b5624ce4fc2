# Reviews

The three bugs below have been fixed. So have the gaps about `-o`, a caption and a broken outer rim, and
the owner has settled the others as built.

## 2027-01-07, at 1a59fe0

The commands below use these drawings:

    printf '#####\n#   #\n#####\n' > square
    python3 -c "print('#'*41 + '\n#' + ' '*39 + '#\n' + '#'*41)" > strip     # 10 to 1
    python3 -c "print('#'*81 + '\n#' + ' '*79 + '#\n' + '#'*81)" > sliver    # 20 to 1
    python3 -c "print('#'*41 + '\n#   #\n#####')" > tailed                   # square, with a long line

### Bugs

**1. A narrow or small skin dies away many times faster than `--damping` says.**

- Input: `drum play strip -o a.wav --size 2 --density 1 --note A2`, at the default damping of 3.
- Right answer: its first tone, 110 Hz, falls 60 dB in about 2.3 s. README.md says "Low tones fall 60 dB
  in about 7/N seconds", and `--help` that the sound "falls by 1/e this many times a second". The one
  exception that's given is a skin too damped to swing, which settles more slowly.
- What it did: that tone falls 60 dB in about 0.3 s, and the file is all zeros from 0.49 s. It exits
  with 0, and there's no warning.
- The same skin also fades at different rates, depending on what's drawn beside it. `square --size 0.2
  --note A2` and `tailed --size 2 --note A2` are both a 0.2 m square tuned to 110 Hz. The first tone of
  one falls 60 dB in 2.18 s, and that of the other in 0.37 s.
- At the default settings, the first tone takes 0.6 s on `strip`, and 0.6 s on a ring whose hole is four
  fifths of its width. `sliver` is all zeros from 0.15 s. The built-in star takes 1.9 s, which is fair.

### Gaps for the owner to decide

- **Should `--note` allow for damping?** At the default damping, `play tailed --size 2 --density 5` sounds
  2.2 cents flat with `--note A1`, and 4 flat with `--note E1`. README.md warns of that only for heavy
  damping, or at a few tensions. Those two cases are real as well: `play square --note A2 --damping 100`
  is 20 cents flat, and `play tailed --tension 3800` is 2.9 cents below what `tones` lists.
- **Should a user be told that a narrow skin's pitch is rough?** `tones strip` gives 859.76 Hz where theory
  gives 881.43, and `tones sliver` 1842.69 Hz for 1756.31. That's 43 cents flat and 83 sharp. The list is
  true to the sound, but a maker who took the tension from `--note` would be that far out. README.md
  gives the accuracy only for a square and a circle.
- **Should a gap in the outer rim be reported when something else is enclosed?** With the gap in its top
  line, this drawing plays the hole (477.90 Hz) and exits with 0. Without it, it plays the frame
  (279.98 Hz). That follows README.md's rule, and only `--show` would reveal it.

       ___________ ____
      /                \
      |     +----+     |
      |     |    |     |
      |     +----+     |
      \________________/

- **Should `play` warn when every tone is too high for the file?** `--density` brings this within reach of
  modest tensions. With `sliver --size 0.1 --density 0.05 --tension 4000 --mallet hard`, `tones` lists
  nothing, but `play --damping 0` rings at false pitches from 7 to 13 kHz, about 57 dB below the strike.
- **Should `-o -` refuse to write onto the drawing?** `play square -o - >> square` adds the sound to the
  drawing and exits with 0, as README.md warns. The same with `-o /dev/stdout` is refused.
- **Should `-o` be checked before the sound is computed?** With a folder that doesn't exist, `--damping 0
  --seconds 100` worked for 9 s before it exited with 3. A longer recording would waste more.

### Tried, with no bug found

- The 15 given cases. About 6,000 random drawings and settings, out to the ends of each range: no panic,
  each note that was accepted was met within a cent, and the 3,374 that made a drum had the bytes of
  `--plain` for their first 10 ms.
- 88 mazes, combs and grids of equal rooms, whose tones crowd together. Forty tones took under 6 s.
- Sixty random runs against a build from before `--density`, and with density and tension doubled: the
  same sounds and tones. The listed tones against the spectra of light and heavy skins.
- Fading on the heaviest and the lightest skins, 600 s undamped, and 48,000 s (4.2 GB, in 43 s).
- CRLF, a byte order mark, box lines, emoji, combining marks, a drawing twice over, one of 6000 × 3000
  characters, odd note names and numbers, and the program piped into itself.
- Other names for the drawing as `-o`, a full disk, closed streams, 16 runs at once, and 12 saves to one name.
  Two oddities seem too slight to count. `drum shape star > /dev/full` reports its failure but exits with
  101, and a drawing that's renamed to the output's name in the middle of a run is replaced.

## 2027-01-07, second review, at 1bb195a

The code is the same as in the review above, so its bug and its gaps are still open. This one looked
elsewhere. The commands use `square` from above, and these:

    drum shape circle > circle
    drum shape star > star
    cat > lobes <<'END'
    ###########   #######
    #         #####     #
    #                   #
    #         #####     #
    ###########   #######
    END

### Bugs

**1. Many damped drums never stop at rest, so a long recording spends minutes computing silence.**

- Input: `drum play circle -o a.wav --size 0.15 --seconds 600`, at the default damping.
- Right answer: a few seconds' work. README.md says that the vector code "stops once the skin has come to
  rest", and this sound is all zeros from 3.3 s. With `--size 0.2` it's all zeros from about the same
  time, and the run takes 2.8 s.
- What it did: it took 155 s, with all four cores busy. The time keeps growing with `--seconds`: 4 s for
  20, and 14 s for 60. Only time is lost, and a recording of the default 2 s isn't affected.
- A little less damping does it too. `play star --damping 1 --seconds 3600` is all zeros from 8 s and took
  172 s, where the default damping took 2.6 s. `--damping 2 --seconds 600` took 26 s.
- The star also fails to stop with just `--density 0.05`, `--tension 15000` or `--size 0.19`, though it
  does stop with `--size 0.18`. Going by their times, 13 of 98 random damped drums didn't stop.

**2. A recording that ends before the wave reaches the pickup can end in a full-scale burst.** This is slight.

- Input: `drum play square -o a.wav --size 2 --tension 100 --density 5 --strike 10,10 --pickup 90,90
  --seconds 0.25`.
- Right answer: silence. README.md says "If it ends before the wave reaches the pickup … the file is
  silent". The wave has 2.25 m to go at 4.47 m/s, which takes 0.5 s, and with `--seconds 1` the same drum's
  file is all zeros until 0.33 s.
- What it did: the last 20 ms swell to 29,204, the level of a full strike. `--seconds 0.2` is silent.
- At the default size, tension and density, the wave takes 6.3 ms, and `--seconds 0.0055` does the same.

### Gaps for the owner to decide

- **Should `play --note` warn when the tone that it tunes can't be heard?** `play lobes --strike 85,50 --size 1
  --note A2` prints a tension and exits with 0. But the first tone belongs to the other lobe, and is about
  70 dB down. What's heard is 136 Hz, nearly four semitones sharp. `tones` shows a `-` for that tone.
- **Should a stray mark inside the outline be reported?** One `X` in the middle of `circle`, as someone might
  mark where to strike, pins the skin. The first tone goes from 136.46 to 153.87 Hz, and the tension for A2
  from 1299.6 to 1022.2. README.md says that the inside has to be blank, but `--show` draws unbroken skin there.
- **Should marks outside the outline count toward `--size`?** With two blank lines and a caption under
  `circle`, the tension for A2 is 1111.2 in place of 1299.6, which is 1.4 semitones flat on a real drum.
  NOTES.md has this rule, but README.md and `--help` call `--size` "the drum's longer side".
- **Should `-o` replace a file that isn't a sound?** `play star -o circle` destroys the other drawing and exits
  with 0, as NOTES.md says it will. The same is refused when the star is piped in.
- **Is it acceptable that turning a drawing changes its pitch?** The built-in kidney's first tone is
  214.74 Hz, and 216.11 Hz when it's turned through 180°. That's 11 cents, where `--note` tunes to one.

### Tried, with no bug found

- Forty tones of 3,352 symmetrical skins, laid out cell by cell so that many modes tie: squares, frames,
  crosses, disks, trees and random patterns. No panic, no list too short, and none took over 10 s.
- 3,779 listed tones of 362 random drums against the spectrum of `play --damping 0`, out to the ends of each
  range and with the pickup moved. Those loud enough to measure were at the listed pitch, and within 1.5 dB
  of the listed level, apart from one at 17 kHz that was just over.
- The 98 damped drums of bug 1 all faded to exact silence, and so did 364 runs with the pickup in or beyond
  a long neck.
- `-o` as a dangling or looping link, a hard link, a name of 255 bytes, one that isn't UTF-8, a descriptor, and
  the drawing by way of a missing folder or a trailing slash. Standard input that was already partly read.
- A save under a file size limit, with SIGHUP or SIGINT ignored (as by `nohup`), and stopped and continued.
  SIGQUIT leaves the hidden file, as NOTES.md says of a harder kill.
- From 1 to 64 threads on a busy machine, and four pinned to one core. Memory for long recordings. A line of
  five million marks, two million lines, and long runs of flags and combining marks.
