// These tests run the real main on a simulated machine.
import server/scenarios {
  CommandResult, check_all_or_nothing, read_file, read_file_bytes, run_command, write_file,
}

// A narrow strip, which is quick to simulate.
const strip = "+{"-".repeat(20)}+\n|{" ".repeat(20)}|\n+{"-".repeat(20)}+\n"

pub fn with_tool(scene: fn()) {
  scenarios.run(main, autostart: false, files: [("strip", strip), ("speck", speck)], scene)
}

fn sound_of(options: Str) -> List<u8> {
  expect run_command("play strip -o out.wav --seconds 0.005 {options}") == CommandResult {}
  read_file_bytes("out.wav") else panic("nothing was written")
}

fn expect_refusal(arguments: Str, exit_code: u8, message: Str) {
  result = run_command(arguments)
  expect result.exit_code == exit_code and result.stdout == ""
  expect result.stderr.contains(message)
  expect read_file("out.wav") is none
}

test "play writes a WAV file of the length that was asked for" with scenarios {
  with_tool(() => {
    sound = sound_of("")
    expect sound.starts_with("RIFF") and sound.size == 44 + 2 * 221
    expect sound_of("--plain") == sound
  })
}

test "each setting changes the sound" with scenarios {
  option = each(
    "--strike 20,50",
    "--pickup 60,50",
    "--tension 1000",
    "--damping 50",
    "--size 1",
    "--density 1",
    "--mallet hard",
  )
  with_tool(() => { expect sound_of(option) != sound_of("") })
}

test "the drawing can come from standard input" with scenarios {
  with_tool(() => {
    expect run_command("play - -o piped.wav --seconds 0.005", input: strip) == CommandResult {}
    expect read_file_bytes("piped.wav") == sound_of("")
  })
}

test "settings out of range are refused" with scenarios {
  (option, message) = each(
    ("--tension 99", "from 100 to 20000"),
    ("--tension nan", "has to be a number"),
    ("--damping=-1", "0, or from 0.1 to 100"),
    ("--size 0", "from 0.1 to 2"),
    ("--seconds 0", "from 0.001"),
    ("--strike 50", "two percentages"),
    ("--mallet brick", "has to be one of"),
  )

  with_tool(() => expect_refusal("play strip -o out.wav {option}", 2, message))
}

test "a wrong option is reported ahead of giving both a note and a tension" with scenarios {
  command = each("play strip -o out.wav", "tones strip")
  (option, message) = each(("--size 0", "from 0.1 to 2"), ("--mallet brick", "has to be one of"))
  with_tool(() => expect_refusal("{command} --note A2 --tension 2000 {option}", 2, message))
}

const two_rooms = "┌───┬───────┐\r\n│   │       │\r\n│   │       │\r\n└───┴───────┘\r\n"

test "a drawing that makes no drum is refused" with scenarios {
  with_tool(() => {
    write_file("open", "+-- --+\n|     |\n+-----+\n")
    write_file("binary", [u8(0xff), 0xfe])
    write_file("tab", "\t#")
    write_file("inner_tab", "#####\n#\t#\n#####\n")
    write_file("rooms", two_rooms)
    expect_refusal("play open -o out.wav", 1, "drum: the outline encloses nothing")
    expect_refusal("play binary -o out.wav", 1, "drum: the drawing isn't UTF-8 text\n")
    expect_refusal("play tab -o out.wav", 1, "drum: line 1 has a tab")
    expect_refusal("play inner_tab -o out.wav", 1, "drum: line 2 has a tab")
    expect_refusal("play rooms -o out.wav --strike 12,40 --pickup 70,50", 1, "the pickup isn't on")
    expect_refusal(
      "play strip -o out.wav --strike 0,50",
      1,
      "drum: the strike point is on the rim\n",
    )
    expect_refusal("play missing -o out.wav", 2, "no such file")
  })
}

test "the drawing is never overwritten" with scenarios {
  with_tool(() => {
    expect_refusal("play strip -o {each("strip", "./strip")}", 2, "would overwrite the drawing")
    expect read_file("strip") == strip
  })
}

test "a drawing isn't overwritten even if it's empty or a sound" with scenarios {
  contents = each(List<u8>(), wav.encode([1.0]))
  with_tool(() => {
    write_file("odd", contents)
    expect_refusal("play odd -o odd", 2, "would overwrite the drawing")
    expect read_file_bytes("odd") == contents
  })
}

test "a piped drawing's sound replaces no text, even one that starts like a sound" with scenarios {
  text = each("#", strip, "RIFF\n{strip}")
  with_tool(() => {
    write_file("kept", text)
    result = run_command("play - -o kept", input: strip)
    expect result.exit_code == 2 and result.stderr.contains("isn't a WAV file")
    expect read_file("kept") == text
  })
}

const square = "#####\n#   #\n#####\n"
const ell = "#######\n#     #\n#     #######\n#           #\n#           #\n#############\n"

test "one drawing's sound doesn't replace another drawing" with scenarios {
  with_tool(() => {
    write_file("square.txt", square)
    write_file("ell.txt", ell)
    expect_refusal("play square.txt -o ell.txt --seconds 0.001", 2, "isn't a WAV file")
    expect read_file("ell.txt") == ell
  })
}

// What a file starts with. Some start as a WAV file does, but only the first goes on as one.
table Opening | bytes: Str {
  sound       | "RIFF$\0\0\0WAVEfmt \u{10}\0\0\0\u{1}\0\u{1}\0@\u{1f}\0\0@\u{1f}\0\0\u{1}\0\u{8}\0data\0\0\0\0"
  nothing     | ""
  drawing     | "#####\n#   #\n#####\n"
  video       | "RIFF$\0\0\0AVI LIST\u{10}\0\0\0hdrlavih8\0\0\0\0\0\0\0\0\0\0\0\0\0\0\0"
  prose       | "RIFF is WAVE's container, and these are my notes on it"
}

test "a file is replaced just if it's a sound or empty, however the drawing comes" (rest: List<u8>)
    with scenarios {
  (opening, is_piped) = (each(Opening.all), each(false, true))
  contents = concat([opening.bytes, rest])
  with_tool(() => {
    write_file("kept", contents)
    options = "-o kept --seconds 0.001 --damping 0"
    result = run_command("play {if is_piped { "-" } else { "speck" }} {options}", input: speck)
    if opening is :sound or contents.is_empty() {
      expect result == CommandResult {} and read_file_bytes("kept")?.size == 44 + 2 * 44
    } else {
      expect result.exit_code == 2 and result.stderr.contains("isn't a WAV file")
      expect read_file_bytes("kept") == contents
    }
  })
}

test "a sound that can't be saved is reported" with scenarios {
  with_tool(() => expect_refusal("play strip -o no/out.wav --seconds 0.001", 3, "couldn't write"))
}

test "whatever fails, the sound file is the old one or the new one" with scenarios {
  // The second is quick because its mallet covers one cell. Undamped, neither looks for a mode.
  options = each("--plain", "--size 2 --mallet hard")
  with_tool(() => {
    write_file("out.wav", wav.encode([1.0]))
    check_all_or_nothing("play strip -o out.wav --seconds 0.001 --damping 0 {options}")
  })
}

test "a shape that's printed can be played" with scenarios {
  with_tool(() => {
    star = run_command("shape star")
    expect star.exit_code == 0 and star.stdout.ends_with("#\n")
    expect run_command("play - -o out.wav --seconds 0.001 --plain", input: star.stdout)
      == CommandResult {}
  })
}

test "the square is printed as 73 characters by 37" with scenarios {
  (wall, row) = ("#".repeat(73) + "\n", "#{" ".repeat(71)}#\n")
  with_tool(() => {
    expect run_command("shape square") == CommandResult { stdout: wall + row.repeat(35) + wall }
  })
}

test "an unknown shape is refused, with a list of the known ones" with scenarios {
  with_tool(() => expect_refusal("shape blob", 2, "star, kidney"))
}

test "--show sketches the drum on standard error" with scenarios {
  with_tool(() => {
    result =
      run_command("play strip -o out.wav --seconds 0.001 --strike 25,50 --pickup 75,50 --show")
    dots = ".".repeat(64) + "\n"
    marks = "{".".repeat(16)}X{".".repeat(30)}O{".".repeat(16)}\n"
    expect result == CommandResult { stderr: dots.repeat(3) + marks + dots.repeat(2) }
  })
}

// Its long wall sets the scale, which leaves a skin of 2 × 3 cells.
const speck = "{"#".repeat(128)}\n#  #\n####\n"
pub const heading = "tone\tHz\tratio\tnote\tcents\tdB\n"

test "tones lists what a tiny skin has under 22,050 Hz, even if that's nothing" with scenarios {
  (size, lines) = each(
    ("0.15", "1\t15211.38\t1.000\tA#9\t+34\t0\n2\t21376.40\t1.405\tE10\t+23\t-8\n"),
    ("0.1", ""),
  )

  with_tool(() => {
    expect run_command("tones - --strike 1,25 --size {size} --mallet hard", input: speck)
      == CommandResult { stdout: "tension 2000.0 N/m\n{heading}{lines}" }
  })
}

test "tones refuses and sketches just as play does" with scenarios {
  arguments = each(
    "missing",
    "open",
    "binary",
    "strip --strike 0,50",
    "strip --pickup 100,50",
    "speck --show",
  )

  with_tool(() => {
    write_file("open", "+-- --+\n|     |\n+-----+\n")
    write_file("binary", [u8(0xff), 0xfe])
    listed = run_command("tones {arguments}")
    played = run_command("play {arguments} -o out.wav --seconds 0.001")
    expect listed.stderr != "" and listed.stderr == played.stderr
    expect listed.exit_code == played.exit_code
  })
}

test "tones refuses settings out of range, and those that only play has" with scenarios {
  (option, message) = each(
    ("--count 0", "from 1 to 40"),
    ("--count 41", "from 1 to 40"),
    ("--tension 99", "from 100 to 20000"),
    ("--size 0", "from 0.1 to 2"),
    ("--damping 3", "--damping"),
    ("-o out.wav", "-o"),
  )

  with_tool(() => expect_refusal("tones strip {option}", 2, message))
}

test "--note gives the bytes of the tension that it prints, whatever the damping" with scenarios {
  skin = each("--size 2", "--size 2 --density 0.6")
  options = "{skin} --damping {each(0, 100)} --seconds 0.005"
  with_tool(() => {
    listed = run_command("tones speck {skin} --note A5 --count 1").stdout
    [_, tension, ..] = listed.words().list() else panic("nothing was printed")
    expect listed.contains("\tA5\t+0\t")
    expect run_command("play speck -o note.wav --note A5 {options}")
      == CommandResult { stderr: "tension {tension} N/m\n" }
    expect run_command("play speck -o out.wav --tension {tension} {options}") == CommandResult {}
    expect read_file_bytes("note.wav") == read_file_bytes("out.wav")
  })
}

test "every tension that a note can choose is read back exactly as it's printed" {
  for tenths in 1000..=200_000 {
    tension = F64(tenths) / 10.0
    expect tension_line(tension).words().get(1)?.to_float() == tension
  }
}

test "a note that's wrong, out of range or given with a tension is refused" with scenarios {
  command = each("play speck -o out.wav", "tones speck")
  (options, message) = each(
    ("--note H2", "has to be a name such as A2"),
    ("--note 0", "above 0 and under 22050 Hz"),
    ("--note B7 --tension 2000", "--note or --tension"),
    ("--note A2", "A larger --size would help"),
    ("--note E10", "A smaller --size would help"),
  )

  with_tool(() => { expect_refusal("{command} {options}", 2, message) })
}

test "a density out of range is refused, with the range and the unit" with scenarios {
  command = each("play strip -o out.wav", "tones strip")
  density = each("260", "5.001", "0.049", "0", "-1")
  with_tool(() => {
    expect_refusal("{command} --density {density}", 2, "0.05 to 5 kilograms per square meter")
  })
}

const play_help = """
  usage: drum play [options] DRAWING
  strike the drum in a drawing, and write its sound
    -o, --out FILE  the WAV file to write (- for standard input or output) (required)
    --strike X,Y    where to strike, in percent across and down the drawing
    --pickup X,Y    where to listen, if not at the strike point
    --tension N     in newtons per meter, from 100 to 20000 (2000 by default)
    --note NOTE     choose the tension that gives this first tone, such as A2, F#3 or 110 (in Hz)
    --damping N     the sound falls by 1/e this many times a second: 0, or 0.1 to 100 (3 by default)
    --size N        the longer side of the whole drawing in meters, from 0.1 to 2 (0.5 by default)
    --density N     the skin's kilograms per square meter, from 0.05 to 5 (0.26 by default)
    --mallet NAME   a softer one stirs fewer overtones (one of hard, medium, soft) (medium by default)
    --seconds N     how long to record (2 by default)
    --show          sketch the skin, the strike (X) and the pickup (O) on standard error
    --plain         use the slow cell-by-cell code, which gives the same sound
    -h, --help
  """

const tones_help = """
  usage: drum tones [options] DRAWING
  list the lowest tones of the drum in a drawing
    --strike X,Y   where to strike, in percent across and down the drawing
    --pickup X,Y   where to listen, if not at the strike point
    --tension N    in newtons per meter, from 100 to 20000 (2000 by default)
    --note NOTE    choose the tension that gives this first tone, such as A2, F#3 or 110 (in Hz)
    --size N       the longer side of the whole drawing in meters, from 0.1 to 2 (0.5 by default)
    --density N    the skin's kilograms per square meter, from 0.05 to 5 (0.26 by default)
    --mallet NAME  a softer one stirs fewer overtones (one of hard, medium, soft) (medium by default)
    --count N      how many tones to list (8 by default)
    --show         sketch the skin, the strike (X) and the pickup (O) on standard error
    -h, --help
  """

test "--help lists each command's options, in order" with scenarios {
  (command, help) = each(("play", play_help), ("tones", tones_help))
  with_tool(() => {
    expect run_command("{command} --help") == CommandResult { stdout: help + "\n" }
  })
}

test "--help gives the density's unit, range and default" with scenarios {
  with_tool(() => {
    help = run_command("{each("play", "tones")} --help").stdout
    expect help.contains("--density N")
    expect help.contains("kilograms per square meter, from 0.05 to 5 (0.26 by default)")
  })
}

test "a density of 0.26 changes nothing, nor does doubling it with the tension" with scenarios {
  (one, other) = each(
    ("", "--density 0.26"),
    ("", "--density 0.52 --tension 4000"),
    ("--density 0.05 --tension 9876.5", "--density 0.1 --tension 19753"),
  )

  with_tool(() => {
    expect sound_of(one) == sound_of(other)
    listed = run_command("tones - --size 2 {one}", input: speck).stdout.lines()
    expect listed.size == 8
    expect run_command("tones - --size 2 {other}", input: speck).stdout.lines()[1..] == listed[1..]
  })
}

test "--help says that --size is that of the whole drawing" with scenarios {
  with_tool(() => {
    help = run_command("{each("play", "tones")} --help").stdout
    expect help.contains("the longer side of the whole drawing")
  })
}
