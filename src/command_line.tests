// These run the real main, by way of the helpers in main.tests.
import server/scenarios { CommandResult, run_command }
import ./main { expect_refusal, with_tool }

const play_help = """
  usage: drum play [options] DRAWING
  strike the drum in a drawing, and write its sound
    -o, --out FILE  the WAV file to write (- for standard input or output) (required)
    --strike X,Y    where to strike, in percent across and down the drawing
    --pickup X,Y    where to listen, if not at the strike point
    --tension N     in newtons per meter, from 100 to 20000 (2000 by default)
    --note NOTE     choose the tension that gives this first tone, such as A2, F#3 or 110 (in Hz)
    --damping N     the sound falls by 1/e this many times a second: 0, or 0.1 to 100 (3 by default)
    --size N        the longer side of the whole drawing in meters, from 0.1 to 2 (0.5 by default)
    --density N     the skin's kilograms per square meter, from 0.05 to 5 (0.26 by default)
    --mallet NAME   a softer one stirs fewer overtones (one of hard, medium, soft) (medium by default)
    --seconds N     how long to record (2 by default)
    --show          sketch the skin, the strike (X) and the pickup (O) on standard error
    --plain         use the slow cell-by-cell code, which gives the same sound
    -h, --help
  """

const tones_help = """
  usage: drum tones [options] DRAWING
  list the lowest tones of the drum in a drawing
    --strike X,Y   where to strike, in percent across and down the drawing
    --pickup X,Y   where to listen, if not at the strike point
    --tension N    in newtons per meter, from 100 to 20000 (2000 by default)
    --note NOTE    choose the tension that gives this first tone, such as A2, F#3 or 110 (in Hz)
    --size N       the longer side of the whole drawing in meters, from 0.1 to 2 (0.5 by default)
    --density N    the skin's kilograms per square meter, from 0.05 to 5 (0.26 by default)
    --mallet NAME  a softer one stirs fewer overtones (one of hard, medium, soft) (medium by default)
    --count N      how many tones to list (8 by default)
    --show         sketch the skin, the strike (X) and the pickup (O) on standard error
    -h, --help
  """

test "--help lists each command's options, in order" with scenarios {
  (command, help) = each(("play", play_help), ("tones", tones_help))
  with_tool(() => {
    expect run_command("{command} --help") == CommandResult { stdout: help + "\n" }
  })
}

test "--help gives the density's unit, range and default" with scenarios {
  with_tool(() => {
    help = run_command("{each("play", "tones")} --help").stdout
    expect help.contains("--density N")
    expect help.contains("kilograms per square meter, from 0.05 to 5 (0.26 by default)")
  })
}

test "--help says that --size is that of the whole drawing" with scenarios {
  with_tool(() => {
    help = run_command("{each("play", "tones")} --help").stdout
    expect help.contains("the longer side of the whole drawing")
  })
}

test "settings out of range are refused" with scenarios {
  (option, message) = each(
    ("--tension 99", "from 100 to 20000"),
    ("--tension nan", "has to be a number"),
    ("--damping=-1", "0, or from 0.1 to 100"),
    ("--size 0", "from 0.1 to 2"),
    ("--seconds 0", "from 0.001"),
    ("--strike 50", "two percentages"),
    ("--mallet brick", "has to be one of"),
  )

  with_tool(() => expect_refusal("play strip -o out.wav {option}", 2, message))
}

test "tones refuses settings out of range, and those that only play has" with scenarios {
  (option, message) = each(
    ("--count 0", "from 1 to 40"),
    ("--count 41", "from 1 to 40"),
    ("--tension 99", "from 100 to 20000"),
    ("--size 0", "from 0.1 to 2"),
    ("--damping 3", "--damping"),
    ("-o out.wav", "-o"),
  )

  with_tool(() => expect_refusal("tones strip {option}", 2, message))
}

test "a density out of range is refused, with the range and the unit" with scenarios {
  command = each("play strip -o out.wav", "tones strip")
  density = each("260", "5.001", "0.049", "0", "-1")
  with_tool(() => {
    expect_refusal("{command} --density {density}", 2, "0.05 to 5 kilograms per square meter")
  })
}

test "a wrong option is reported ahead of giving both a note and a tension" with scenarios {
  command = each("play strip -o out.wav", "tones strip")
  (option, message) = each(("--size 0", "from 0.1 to 2"), ("--mallet brick", "has to be one of"))
  with_tool(() => expect_refusal("{command} --note A2 --tension 2000 {option}", 2, message))
}

test "an unknown shape is refused, with a list of the known ones" with scenarios {
  with_tool(() => expect_refusal("shape blob", 2, "star, kidney"))
}
