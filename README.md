# drum

`drum` lets you hear a drum of any shape. You draw an outline in a text file, and it simulates a skin
that's stretched over the outline, strikes it, and writes a WAV file. It can also list the drum's tones,
and find the tension that tunes it to a note. It's meant for instrument makers and curious students.

## Your first drum

Run these in the project's folder. They build the program, draw a star, and write two seconds of its
sound to star.wav, which any player can open.

    stet build -o out/drum
    out/drum shape star > star.txt
    out/drum play star.txt -o star.wav

The built-in shapes are `circle`, `square`, `triangle`, `star`, `kidney`, `heart` and `ring`. To pipe in
a drawing, give `-` as its name. This strikes a tighter kidney at a place of your choice, and sketches it:

    out/drum shape kidney | out/drum play - -o kidney.wav --strike 30,60 --tension 3000 --show

## Drawing your own

         ________
       _/        \___
      /              \
      \___     ______/
          \___/

Any visible character is part of the rim. Each has to touch the next, at a side or a corner, and the
inside has to be blank. A character counts as twice as tall as it's wide, so the drum has the shape
that you see in a terminal. The drawing can be any size, and a larger one gives a smoother rim, but
a gap or a neck that's under about 1/64 of its longer side may close.

If the lines enclose several areas, the skin is the one you strike, or else the largest. An outline
inside that area cuts a hole. So to hear a thin ring and not the disk inside it, put `--strike` on the
ring. `--show` sketches the skin that was chosen.

`--size` is the longer side of the whole drawing, so a caption or another outline makes the drum
smaller. If a group of marks nowhere borders the skin, `play` and `tones` warn of it on standard error,
and carry on. They also warn of what looks like an outer rim with a gap, which leaves only its hole to
be heard: marks on both sides of the skin, with the outside between them and its rim.

## Options of `play`

| Option | Default | Meaning |
|-|-|-|
| `-o FILE` | | The WAV file to write, or `-` for standard output. A file that's already there is only replaced if it's a WAV file or empty |
| `--strike X,Y` | off center, in the largest area | Where to strike, in percent across and down the drawing |
| `--pickup X,Y` | the strike point | Where to listen |
| `--tension N` | 2000 | Newtons per meter, from 100 to 20000. Four times as much is an octave higher |
| `--note NOTE` | | Choose the tension that gives this first tone, in place of `--tension` |
| `--damping N` | 3 | How fast the sound dies: 0, or from 0.1 to 100. The first tone falls 60 dB in about 7/N seconds, or 5/N on a narrow skin, and overtones sooner. A slack or heavy skin that's too damped to swing settles more slowly |
| `--size N` | 0.5 | The longer side of the whole drawing in meters, from 0.1 to 2 |
| `--density N` | 0.26 | The skin's weight in kilograms per square meter, from 0.05 to 5. Four times as much is an octave lower. An offcut of 10 × 10 cm that weighs 6 g is 0.6 |
| `--mallet NAME` | `medium` | `hard`, `medium` or `soft` |
| `--seconds N` | 2 | How long to record |
| `--show` | | Sketch the skin, the strike (X) and the pickup (O) |
| `--plain` | | Use the cell-by-cell code, which writes the same bytes more slowly |

`play` exits with 1 if the drawing makes no drum, or the strike or the pickup isn't on its skin. It exits
with 2 for a wrong option, a note out of range, a drawing that can't be read or a file at `-o` that
isn't a WAV file, and with 3 if the sound can't be written.

## Listing the tones

`tones` prints the lowest tones of the sound that `play --damping 0` writes, with tabs between the fields.

    $ out/drum shape square | out/drum tones - --strike 30,40 --count 4
    tension 2000.0 N/m
    tone    Hz      ratio   note    cents   dB
    1       124.03  1.000   B2      +8      -5
    2       196.11  1.581   G3      +1      0
    3       196.11  1.581   G3      +1      0
    4       248.06  2.000   B3      +8      -11

It has `play`'s exit codes, and its options apart from `-o`, `--damping`, `--seconds` and `--plain`.
`--count N` asks for 1 to 40 tones, or 8 by default. Those of 22,050 Hz or more aren't listed, so a tiny
skin may have fewer, or none.

`ratio` is against the first tone. `note` is the nearest in equal temperament, with A4 at 440 Hz, and
`cents` is the distance from it. `dB` is the level once the mallet has left, against the loudest tone
listed, or `-` below -60. Every mode has a line, even if the strike doesn't stir it. Tones that are less
than a millionth apart ring as one, and each shows their joint level.

## Tuning to a note

    $ out/drum shape square | out/drum play - -o tuned.wav --note F#2
    tension 1112.3 N/m

`play` and `tones` both take `--note`, with a name such as `A2`, `F#3` or `Bb-1`, or a number of hertz.
It chooses the tension, in whole tenths of a newton per meter, that brings the first tone nearest,
which is within a cent. `play` prints it on standard error, and `--tension` with that number writes the
same bytes. A note that no tension from 100 to 20000 reaches is refused, with the range that the drum
has, and whether a larger or a smaller `--size` would help.

The tension is chosen for an undamped drum. Heavy damping shifts the pitch, most of all a low one. On a
skin that's under about a fifth of the drawing across, even light damping can shift it by a cent or
more, at the few tensions where it takes one more step to a sample.

## Limits

- A narrow skin's pitch is rough, because it's only a few cells across. Against theory, a 10 to 1 strip is
  43 cents flat, and a 20 to 1 strip is 83 cents sharp. `tones` and `--note` share that error. A cent is
  a hundredth of a semitone.
- Turning a drawing can move its pitch. The kidney's first tone moves by 11 cents if it's turned through 180°.
- A lone mark inside the outline pins the skin at that point, and there's no warning.
- `--note` tunes the first tone, even if the strike doesn't stir it. What you hear is then a higher tone,
  and `tones` shows `-` for the level of the first.
- Tones above 22,050 Hz aren't filtered out, and some come through at a false, lower pitch. The
  tightest strip of 100 × 5 mm, at the default density, rings near 11 kHz, about 50 dB below the strike.
- A recording that hears nothing still succeeds. The file is silent if the wave dies on the way, or if
  the recording ends before a wave could go in a straight line from the mallet's edge to the pickup, at
  √(tension / density) meters a second. Where the wave has to go round a corner, it comes later than
  that. A recording that ends in between may finish with a full-scale burst, which is a faint trace that
  runs ahead of the wave, scaled up as the loudest thing in the file.
- Where standard output goes isn't checked, so the shell's `>> drawing` adds to your drawing, and
  `> drawing` empties it.
- `-o` is checked at the start, and again once the sound has been written beside it. A file that's put
  there in the moment after that, while the disk catches up, is still replaced.
- The loudest tone listed shows `0` dB, however faint it is. If a long, narrow neck or too soft a
  mallet leaves every listed tone too faint for the sound file to hold, their levels mean little.
- Under about 9 Hz, as on a large, slack, heavy skin, the two decimals of `Hz` can be over a cent
  out. `note` and `cents` still give the pitch to a cent.

## How it works

The skin is an ideal membrane with no shell and no air around it, and by default it's as heavy as a
polyester head. A real drum of the same size will be somewhat lower. The wave equation is advanced on a
grid of 128 × 128 cells, 44,100 times a second, or up to 27 times as often if a small, light or tight
skin needs that to stay stable. The mallet is a smooth push on a round patch, and the sound is the
skin's velocity at the pickup.

The vector code uses up to four cores, and `--plain` goes cell by cell. Both stop once a damped skin has
too little energy left for any sample to show in the file, so more seconds after that only take the time
to write them.

`tones` and `--note` don't run the simulation. They find the modes of the same grid, which are the ways
that the skin can swing at one pitch. Eight tones of a built-in shape take 0.2 to 1 s on one core, forty
take up to 5 s, and `--note` adds up to 0.2 s. Short ripples are damped more than long ones, so `play`
also finds the first mode of a narrow skin, to keep that from dying too soon. That too adds up to 0.2 s.

On four cores of a Xeon with AVX-512, two seconds of sound take about 0.1 s, or 2.2 s with `--plain`,
and the smallest, tightest drum takes 1.3 s, or about 3 s with the lightest skin. Fifteen seconds take
3.5 MB of memory. One core is half as fast as four, so to make many sounds at once, set `STET_CORES=1`
and run one on each core.

## What's proved, and what's tested

A proof covers every input, for any run that finishes. A test covers only the inputs that it tries.

These are proved:
- **The rim and everything outside it never move,** for any shape of skin.
- **The vector code gives the same bytes as `--plain`,** for every shape, setting and length. They're a
  WAV header and two bytes for each sample. Saving them is only tested.
- **The skin is one area inside the outline,** with the strike and the pickup on it. The outline has every
  mark and joins those that touch, and a strike inside it is never refused.
- **Every accepted setting is stable,** in that one step of any ripple passes the textbook test (von
  Neumann's), with the 32-bit numbers that are really used.
- **One step damps the first tone at 0.9 to 1.5 times the rate asked,** and each overtone at 0.9 times or
  more, provided that a narrow skin was recognized and its first mode found.
- **The sound is the only file that's written,** and a file that `-o` names is checked first.
- **`--note` chooses the nearest tension,** going by the pitches that are worked out for the undamped
  drum. A note between two of those is never refused, and a refused one writes nothing.
- **No more tones are listed than were asked for,** and none is of 22,050 Hz or more.

The proofs take for granted that the compiler's threads and vector instructions do what the source says,
and that any motion of a skin is a sum of ripples.

These are only tested:
- **The drawing is read rightly.** The marks are found and scaled, the outline has no extra lines, and the
  strike and the pickup go where they should. There's a warning just if some marks are stray.
- **The sound agrees with physics.** A square's first pitches are within 0.2% of theory, and the drawn
  circle's are within 2%. A rectangle's first 20 ms, once the mallet has left, are within 4% of the exact
  solution. Doubling both the density and the tension changes nothing.
- **A whole sound stays stable and fades as asked,** on broad and narrow skins, so rounding doesn't build
  up. Overtones die sooner, and an undamped drum keeps ringing.
- **Only silence is left out** when a drum that has died away is stopped, and that silence takes next to no
  time. A recording is silent if it ends a cell before the wave could reach the pickup.
- **The list of tones is true to the sound,** within a cent and a decibel, and none is missing.
- **`--note` reads a note's name and comes within a cent of it,** or refuses one that's out of range. It
  writes the same bytes as `--tension` does with the printed number.
- **The check of `-o` passes only a sound or an empty file,** and is made again at the end. A crash or a
  failing disk leaves the old file or the new one, and Ctrl-C leaves no unfinished file.
- **The saved file opens in Python's WAV reader,** and has the length that `--seconds` asks for.
- **No run stops with a panic.**

Four things are checked on every run, which stops if one is false. The skin stays inside the grid's border,
the vector code has room for all of it, no sample clips, and each listed tone is a mode of the skin.

## Working on the code

The claims are beside the code in src/, and the longer proofs are in src/proofs/. `stet prove` proves
them. `stet test --thorough --scripts` runs the tests, and the scripts in test/ that try the built program.
NOTES.md has the rules that must always hold.

| Job | Files in src/ |
|-|-|
| Reading the command line, and saving the sound | main, command_line, output |
| Turning a drawing into a skin | drawing, layout, strays, sketch, shapes, grid |
| Striking the skin | drum, mallet, tuning |
| Taking a step, cell by cell or with vectors | engine, motion, skin, fast, placement, tiling, chart |
| Recording the sound | recorder, silence, tape, packed, wav |
| Finding tones, and tuning to a note | tones, tuner, note, modes, laplacian |
