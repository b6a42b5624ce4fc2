# drum

Hear a drum of any shape. `drum` reads an outline from a text file, simulates a skin stretched over
it, strikes it, and writes a WAV file.

    stet build -o out/drum
    out/drum shape star > star.txt
    out/drum play star.txt -o star.wav
    out/drum shape kidney | out/drum play - -o kidney.wav --strike 30,60 --tension 3000 --damping 5 --show

The shapes to try are `circle`, `square`, `triangle`, `star`, `kidney`, `heart` and `ring`.

## Drawing your own

         ________
       _/        \___
      /              \
      \___     ______/
          \___/

Any visible character is part of the rim. Each has to touch the next, at a side or a corner, and the
inside has to be blank. A character counts as twice as tall as it's wide, so the drum has the shape
that you see in a terminal. The drawing can be any size, and a larger one gives a smoother rim. An
outline inside another cuts a hole. If the lines enclose several areas, the skin is the one you
strike.

## Options of `play`

| Option | Default | Meaning |
|-|-|-|
| `-o FILE` | | The WAV file to write, or `-` for standard output |
| `--strike X,Y` | off center, in the largest area | Where to strike, in percent across and down the drawing |
| `--pickup X,Y` | the strike point | Where to listen |
| `--tension N` | 2000 | Newtons per meter, from 100 to 20000. Four times as much is an octave higher |
| `--damping N` | 3 | How fast the sound dies: 0, or from 0.1 to 100. Low tones fall 60 dB in about 7/N seconds, and overtones sooner |
| `--size N` | 0.5 | The drum's longer side in meters, from 0.1 to 2 |
| `--mallet NAME` | `medium` | `hard`, `medium` or `soft` |
| `--seconds N` | 2 | How long to record |
| `--show` | | Sketch the skin, the strike (X) and the pickup (O) |
| `--plain` | | Use the cell-by-cell code, which writes the same bytes more slowly |

It exits with 1 if the drawing, the strike or the pickup won't do, with 2 for a wrong option or a
file that can't be read, and with 3 if the sound can't be written.

## How it works

The skin is an ideal membrane of 0.26 kg/m², like a polyester head, with no shell and no air around
it. So a real drum of the same size will be somewhat lower. The wave equation is advanced on a grid
of 128 × 128 cells, 44,100 times a second, or up to 12 times as often if a small or tight drum needs
that to stay stable. The mallet is a smooth push on a round patch, and the sound is the skin's
velocity at the pickup.

src/skin.stet has the plain version of a step, and src/fast.stet the vector one, which uses up to
four cores. To help it, src/placement.stet turns and slides the skin, src/tiling.stet shares the rows
among threads, and src/chart.stet lists each thread's work. It stops once the skin has come to rest.
src/tape.stet packs the sound until it's written.

On four cores of a Xeon with AVX-512, two seconds of sound take about 0.1 s, or 2.2 s with `--plain`,
and the smallest, tightest drum takes 1.3 s. Fifteen seconds take 3.5 MB of memory. One core is half
as fast as four, so to make many sounds at once, set `STET_CORES=1` and run one on each core.

## What's proved, and what's tested

Proved:
- **In the plain code, the rim and everything outside it never move,** under the mallet or in any
  step. That holds for any mask. Getting the mask from a drawing is only tested. For the vector code,
  which runs unless you pass `--plain`, it's only proved that they start out still.
- **Every accepted size, tension and damping gives a step that meets von Neumann's condition for
  stability,** for every ripple that fits on the grid. With any damping, the factor by which a step
  scales a ripple's energy is below 1. These are facts about the step's 32-bit coefficients. That
  they're the right conditions for the step's arithmetic was worked out by hand, and they leave out
  its rounding.

Only tested:
- The vector code holds the rim still, and matches the plain code bit for bit, on generated skins.
  The built program writes the same file as with `--plain`, on one to four cores.
- A packed sound gives the same file as the plain encoder, wherever its loudest sample comes.
- A running drum doesn't grow louder. A damped one fades, down to exact silence, and an undamped one
  keeps ringing.
- A square's first pitches are within 0.2% of theory, and the drawn circle's within 2%.
- The WAV file opens in Python's reader. The drawing is never overwritten, and a crash or a failing
  disk leaves the old sound file or the new one.

Checked on every run: the skin stays inside the grid's border, and no sample clips.
