# drum

Hear a drum of any shape. `drum` reads an outline from a text file, simulates a skin stretched over
it, strikes it, and writes a WAV file. It can also list the drum's tones, and tune it to a note.

    stet build -o out/drum
    out/drum shape star > star.txt
    out/drum play star.txt -o star.wav
    out/drum shape kidney | out/drum play - -o kidney.wav --strike 30,60 --tension 3000 --damping 5 --show

The shapes to try are `circle`, `square`, `triangle`, `star`, `kidney`, `heart` and `ring`.

## Drawing your own

         ________
       _/        \___
      /              \
      \___     ______/
          \___/

Any visible character is part of the rim. Each has to touch the next, at a side or a corner, and the
inside has to be blank. A character counts as twice as tall as it's wide, so the drum has the shape
that you see in a terminal. The drawing can be any size, and a larger one gives a smoother rim, but
a gap or a neck that's under about 1/64 of its longer side may close.

If the lines enclose several areas, the skin is the one you strike, or else the largest. An outline
inside that area cuts a hole. So to hear a thin ring and not the disk inside it, put `--strike` on the
ring. `--show` sketches the skin that was chosen.

`--size` is the longer side of the whole drawing, so a caption or another outline makes the drum
smaller. If a group of marks nowhere borders the skin, `play` and `tones` warn of it on standard error,
and carry on. They also warn of what looks like an outer rim with a gap, which leaves only its hole to
be heard: marks on both sides of the skin, with the outside between them and its rim.

## Options of `play`

| Option | Default | Meaning |
|-|-|-|
| `-o FILE` | | The WAV file to write, or `-` for standard output. A file that's already there is only replaced if it's a WAV file or empty |
| `--strike X,Y` | off center, in the largest area | Where to strike, in percent across and down the drawing |
| `--pickup X,Y` | the strike point | Where to listen |
| `--tension N` | 2000 | Newtons per meter, from 100 to 20000. Four times as much is an octave higher |
| `--note NOTE` | | Choose the tension that gives this first tone, in place of `--tension` |
| `--damping N` | 3 | How fast the sound dies: 0, or from 0.1 to 100. The first tone falls 60 dB in about 7/N seconds, or 5/N on a narrow skin, and overtones sooner. A slack or heavy skin that's too damped to swing settles more slowly |
| `--size N` | 0.5 | The longer side of the whole drawing in meters, from 0.1 to 2 |
| `--density N` | 0.26 | The skin's weight in kilograms per square meter, from 0.05 to 5. Four times as much is an octave lower. An offcut of 10 × 10 cm that weighs 6 g is 0.6 |
| `--mallet NAME` | `medium` | `hard`, `medium` or `soft` |
| `--seconds N` | 2 | How long to record |
| `--show` | | Sketch the skin, the strike (X) and the pickup (O) |
| `--plain` | | Use the cell-by-cell code, which writes the same bytes more slowly |

It exits with 1 if the drawing, the strike or the pickup won't do, with 2 for a wrong option, a note
out of range, a drawing that can't be read or a file at `-o` that isn't a WAV file, and with 3 if the
sound can't be written.

## Listing the tones

    $ out/drum shape square | out/drum tones - --strike 30,40 --count 4
    tension 2000.0 N/m
    tone    Hz      ratio   note    cents   dB
    1       124.03  1.000   B2      +8      -5
    2       196.11  1.581   G3      +1      0
    3       196.11  1.581   G3      +1      0
    4       248.06  2.000   B3      +8      -11

`tones` prints the lowest tones of the sound that `play --damping 0` writes, with tabs between the
fields. It has `play`'s exit codes, and its options apart from `-o`, `--damping`, `--seconds` and
`--plain`. `--count N` asks for 1 to 40 tones, or 8 by default. Those of 22,050 Hz or more aren't
listed, so a tiny skin may have fewer, or none.

`ratio` is against the first tone. `note` is the nearest in equal temperament, with A4 at 440 Hz, and
`cents` is the distance from it. `dB` is the level once the mallet has left, against the loudest tone
listed, or `-` below -60. Every mode has a line, even if the strike doesn't stir it. Tones that are less
than a millionth apart ring as one, and each shows their joint level.

## Tuning to a note

    $ out/drum shape square | out/drum play - -o tuned.wav --note F#2
    tension 1112.3 N/m

`play` and `tones` both take `--note`, with a name such as `A2`, `F#3` or `Bb-1`, or a number of hertz.
It chooses the tension, in whole tenths of a newton per meter, that brings the first tone nearest,
which is within a cent. `play` prints it on standard error, and `--tension` with that number writes the
same bytes. A note that no tension from 100 to 20000 reaches is refused, with the range that the drum
has, and whether a larger or a smaller `--size` would help.

The tension is chosen for an undamped drum. Heavy damping shifts the pitch, most of all a low one. On a
skin that's under about a fifth of the drawing across, even light damping can shift it by a cent or
more, at the few tensions where it takes one more step to a sample.

## Limits

- A narrow skin's pitch is rough, because it's only a few cells across. A 10 to 1 strip is 43 cents flat,
  and a 20 to 1 strip is 83 cents sharp. `tones` and `--note` are true to the sound, so they're as far out.
- Turning a drawing can move its pitch. The kidney's first tone moves by 11 cents if it's upside down.
- A lone mark inside the outline pins the skin at that point, and there's no warning.
- `--note` tunes the first tone, even if the strike doesn't stir it. What you hear is then a higher tone,
  and `tones` shows `-` for the level of the first.
- Tones above 22,050 Hz aren't filtered out, and some come through at a false, lower pitch. The
  tightest strip of 100 × 5 mm, at the default density, rings near 11 kHz, about 50 dB below the strike.
- A recording that hears nothing still succeeds. The file is silent if the wave dies on the way, or if
  the recording ends before a wave could go in a straight line from the mallet's edge to the pickup, at
  √(tension / density) meters a second. Where the wave has to go round a corner, it comes later than
  that. A recording that ends in between may finish with a full-scale burst, which is a faint trace that
  runs ahead of the wave, scaled up as the loudest thing in the file.
- Where standard output goes isn't checked, so the shell's `>> drawing` adds to your drawing, and
  `> drawing` empties it.
- `-o` is checked at the start, and again once the sound has been written beside it. A file that's put
  there in the moment after that, while the disk catches up, is still replaced.
- The loudest tone listed shows `0` dB, however faint it is. If a long, narrow neck or too soft a
  mallet leaves every listed tone too faint for the sound file to hold, their levels mean little.
- Under about 9 Hz, as on a large, slack, heavy skin, the two decimals of `Hz` can be over a cent
  out. `note` and `cents` still give the pitch to a cent.

## How it works

The skin is an ideal membrane with no shell and no air around it, and by default it's as heavy as a
polyester head. A real drum of the same size will be somewhat lower. The wave equation is advanced on a
grid of 128 × 128 cells, 44,100 times a second, or up to 27 times as often if a small, light or tight
skin needs that to stay stable. The mallet is a smooth push on a round patch, and the sound is the
skin's velocity at the pickup.

src/skin.stet has the plain version of a step, and src/fast.stet the vector one, which uses up to
four cores. To help it, src/placement.stet turns and slides the skin, src/tiling.stet shares the rows
among threads, and src/chart.stet lists each thread's work. src/motion.stet says what both do to
one cell. Both stop once a damped skin has too little energy left for any sample to show in the file, so
more seconds after that only take the time to write them. src/tape.stet keeps the sound, packed, until
it's written.

`tones` and `--note` don't run the simulation. src/modes.stet finds the modes of the same grid, by
counting how many lie below each guess, which src/laplacian.stet can tell. A mode's pitch and level
then follow from the step and the mallet. Eight tones of a built-in shape take 0.2 to 1 s on one core,
forty take up to 5 s, and `--note` adds up to 0.2 s. Short ripples are damped more than long ones, so
`play` also finds the first mode of a narrow skin, to keep that from dying too soon. That too adds up to
0.2 s.

On four cores of a Xeon with AVX-512, two seconds of sound take about 0.1 s, or 2.2 s with `--plain`,
and the smallest, tightest drum takes 1.3 s, or about 3 s with the lightest skin. Fifteen seconds take
3.5 MB of memory. One core is half as fast as four, so to make many sounds at once, set `STET_CORES=1`
and run one on each core.

## What's proved, and what's tested

The proofs are about runs that finish. That a run never stops with a panic is only tested. The
claims are beside the code, and the longer arguments are in src/proofs/.

Proved:
- **The rim and everything outside it never move,** in the vector code or the plain code, under the
  mallet or in any step, for any shape of skin.
- **The vector code gives the plain code's samples, bit for bit,** for every shape, setting and
  length. That covers the tiles, the turning and sliding, and stopping at the same moment. It takes for
  granted that the compiler's threads and vector instructions do what the source says. That it's only
  silence that both leave out is only tested.
- **The sound is written the same way with and without `--plain`,** wherever its loudest sample
  comes: a 44-byte WAV header, and then two bytes for each sample that was asked for. The proof starts
  from the number of samples, and stops where the bytes are handed over to be saved.
- **The skin lies inside the outline.** It's one area, with the outline all around it, and the strike
  and the pickup are on it. A strike inside the outline is never refused. The outline has every mark,
  and joins those that touch without a gap. That it has no extra lines is only tested. So are finding
  and scaling the marks, turning `X,Y` into a place on the skin, and choosing the default strike.
- **Every accepted size, density, tension and damping keeps the simulation stable.** This is proved
  for one step of one ripple: the step passes the textbook test for stability (von Neumann's), with
  the 32-bit numbers that are really used, and the code takes that step to within 0.000003 for a ripple
  of size 1 or less. That any motion is a sum of the ripples that the proof covers is taken from the
  textbooks. That rounding doesn't build up over many steps is only tested.
- **Damping takes energy from the first tone at 0.9 to 1.5 times the rate that `--damping` asks,** and
  from each overtone at 0.9 times or more. This too is for one step. It takes for granted that a narrow
  skin was recognized and its first mode found, which is only tested.
- **The sound is the only file that's ever written, and a file that `-o` names is checked first.**
  `tones` writes no file. Standard output isn't checked. That the check only passes a sound or an empty
  file is only tested: for generated contents, links, standard input and pipes. So is the second check,
  at the end of the run.
- **`--note` chooses the nearest tension,** in whole tenths from 100 to 20000, going by the pitch that's
  worked out for the undamped drum. A note between two tensions' pitches is never refused, and a refused
  one writes nothing. Reading the note's name, working out the pitches, and refusing a note that's out
  of range are only tested.
- **No more tones are listed than were asked for, and none of 22,050 Hz or more.** That they're the
  right tones, with none missing, is only tested.

Only tested:
- No step adds energy to a full-size skin, beyond rounding, for generated settings, holes and
  motions. The built program stays stable on the tightest skin for each number of steps to a sample.
- The first tone of generated skins, broad and narrow, fades at 0.9 to 1.5 times the rate asked.
  A narrow skin's second tone fades faster.
- A damped drum fades. At the least damping a square does so at the right rate, and at the most it
  reaches exact silence. An undamped drum keeps ringing.
- Stopping a drum that has died away changes no byte of its file, for generated settings. For drawn
  skins and settings, a minute more of silence then takes next to no time.
- A recording is silent if it ends a cell before the wave could reach the pickup in a straight line. On
  an open skin, one that ends a cell after that is heard.
- The built program writes the same file as with `--plain`, on one to four cores, and for a drum that
  fades and then outdoes its peak. `--seconds` gives the right number of samples.
- The skin covers the blanks of the room that's struck in the drawing, and no other characters. There's a
  warning just if some group of marks nowhere borders that room, or it seems to be in a broken rim.
- A square's first pitches are within 0.2% of theory, and the drawn circle's within 2%. A rectangle's
  first 20 ms, once the mallet has left, are within 4% of the exact solution. The mallet's force and
  the pitch aren't part of any proof.
- The list of tones is true to the sound. All of a small skin's tones add up to its samples, for
  generated holes and settings, and its modes are those that a plain method finds. For each built-in
  shape, the tones that a second of sound can tell apart are in it, within a cent and a decibel.
- With `--note`, the undamped drum's first tone is within a cent of the note, and the sound has the
  bytes that `--tension` gives with the printed number.
- Doubling both the density and the tension changes neither the sound nor its tones. At the default
  density, a few sounds and lists have the bytes that they had before there was a `--density`.
- The WAV file opens in Python's reader. A crash or a failing disk leaves the old sound file or the
  new one, and Ctrl-C leaves no unfinished file beside it.

Checked on every run, which stops if it's false: the skin stays inside the grid's border, the layout
that was chosen for the vector code has room for all of it, no sample clips, and each tone is a mode of
the skin, at the pitch where the count of modes goes up.
