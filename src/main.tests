// These tests run the real main on a simulated machine. So do those in command_line.tests,
// output.tests and strays.tests, which share the helpers here.
import server/scenarios { CommandResult, read_file, read_file_bytes, run_command, write_file }

// A narrow strip, which is quick to simulate.
pub const strip = "+{"-".repeat(20)}+\n|{" ".repeat(20)}|\n+{"-".repeat(20)}+\n"

// Its long wall sets the scale, which leaves a skin of 2 × 3 cells.
pub const speck = "{"#".repeat(128)}\n#  #\n####\n"

const two_rooms = "┌───┬───────┐\r\n│   │       │\r\n│   │       │\r\n└───┴───────┘\r\n"

pub const heading = "tone\tHz\tratio\tnote\tcents\tdB\n"

pub fn with_tool(scene: fn()) {
  scenarios.run(main, autostart: false, files: [("strip", strip), ("speck", speck)], scene)
}

fn sound_of(options: Str) -> List<u8> {
  expect run_command("play strip -o out.wav --seconds 0.005 {options}") == CommandResult {}
  read_file_bytes("out.wav") else panic("nothing was written")
}

pub fn expect_refusal(arguments: Str, exit_code: u8, message: Str) {
  result = run_command(arguments)
  expect result.exit_code == exit_code and result.stdout == ""
  expect result.stderr.contains(message)
  expect read_file("out.wav") is none
}

// Playing a drawing

test "play writes a WAV file of the length that was asked for" with scenarios {
  with_tool(() => {
    sound = sound_of("")
    expect sound.starts_with("RIFF") and sound.size == 44 + 2 * 221
    expect sound_of("--plain") == sound
  })
}

test "each setting changes the sound" with scenarios {
  option = each(
    "--strike 20,50",
    "--pickup 60,50",
    "--tension 1000",
    "--damping 50",
    "--size 1",
    "--density 1",
    "--mallet hard",
  )
  with_tool(() => { expect sound_of(option) != sound_of("") })
}

test "a density of 0.26 changes nothing, nor does doubling it with the tension" with scenarios {
  (one, other) = each(
    ("", "--density 0.26"),
    ("", "--density 0.52 --tension 4000"),
    ("--density 0.05 --tension 9876.5", "--density 0.1 --tension 19753"),
  )

  with_tool(() => {
    expect sound_of(one) == sound_of(other)
    listed = run_command("tones - --size 2 {one}", input: speck).stdout.lines()
    expect listed.size == 8
    expect run_command("tones - --size 2 {other}", input: speck).stdout.lines()[1..] == listed[1..]
  })
}

test "the drawing can come from standard input" with scenarios {
  with_tool(() => {
    expect run_command("play - -o piped.wav --seconds 0.005", input: strip) == CommandResult {}
    expect read_file_bytes("piped.wav") == sound_of("")
  })
}

test "a drawing that makes no drum is refused" with scenarios {
  with_tool(() => {
    write_file("open", "+-- --+\n|     |\n+-----+\n")
    write_file("binary", [u8(0xff), 0xfe])
    write_file("tab", "\t#")
    write_file("inner_tab", "#####\n#\t#\n#####\n")
    write_file("rooms", two_rooms)
    expect_refusal("play open -o out.wav", 1, "drum: the outline encloses nothing")
    expect_refusal("play binary -o out.wav", 1, "drum: the drawing isn't UTF-8 text\n")
    expect_refusal("play tab -o out.wav", 1, "drum: line 1 has a tab")
    expect_refusal("play inner_tab -o out.wav", 1, "drum: line 2 has a tab")
    expect_refusal("play rooms -o out.wav --strike 12,40 --pickup 70,50", 1, "the pickup isn't on")
    expect_refusal(
      "play strip -o out.wav --strike 0,50",
      1,
      "drum: the strike point is on the rim\n",
    )
    expect_refusal("play missing -o out.wav", 2, "no such file")
  })
}

test "--show sketches the drum on standard error" with scenarios {
  with_tool(() => {
    result =
      run_command("play strip -o out.wav --seconds 0.001 --strike 25,50 --pickup 75,50 --show")
    dots = ".".repeat(64) + "\n"
    marks = "{".".repeat(16)}X{".".repeat(30)}O{".".repeat(16)}\n"
    expect result == CommandResult { stderr: dots.repeat(3) + marks + dots.repeat(2) }
  })
}

// Listing its tones

test "tones lists what a tiny skin has under 22,050 Hz, even if that's nothing" with scenarios {
  (size, lines) = each(
    ("0.15", "1\t15211.38\t1.000\tA#9\t+34\t0\n2\t21376.40\t1.405\tE10\t+23\t-8\n"),
    ("0.1", ""),
  )

  with_tool(() => {
    expect run_command("tones - --strike 1,25 --size {size} --mallet hard", input: speck)
      == CommandResult { stdout: "tension 2000.0 N/m\n{heading}{lines}" }
  })
}

test "tones refuses and sketches just as play does" with scenarios {
  arguments = each(
    "missing",
    "open",
    "binary",
    "strip --strike 0,50",
    "strip --pickup 100,50",
    "speck --show",
  )

  with_tool(() => {
    write_file("open", "+-- --+\n|     |\n+-----+\n")
    write_file("binary", [u8(0xff), 0xfe])
    listed = run_command("tones {arguments}")
    played = run_command("play {arguments} -o out.wav --seconds 0.001")
    expect listed.stderr != "" and listed.stderr == played.stderr
    expect listed.exit_code == played.exit_code
  })
}

// Tuning it to a note

test "--note gives the bytes of the tension that it prints, whatever the damping" with scenarios {
  skin = each("--size 2", "--size 2 --density 0.6")
  options = "{skin} --damping {each(0, 100)} --seconds 0.005"
  with_tool(() => {
    listed = run_command("tones speck {skin} --note A5 --count 1").stdout
    [_, tension, ..] = listed.words().list() else panic("nothing was printed")
    expect listed.contains("\tA5\t+0\t")
    expect run_command("play speck -o note.wav --note A5 {options}")
      == CommandResult { stderr: "tension {tension} N/m\n" }
    expect run_command("play speck -o out.wav --tension {tension} {options}") == CommandResult {}
    expect read_file_bytes("note.wav") == read_file_bytes("out.wav")
  })
}

test "every tension that a note can choose is read back exactly as it's printed" {
  for tenths in 1000..=200_000 {
    tension = F64(tenths) / 10.0
    expect tension_line(tension).words().get(1)?.to_float() == tension
  }
}

test "a note that's wrong, out of range or given with a tension is refused" with scenarios {
  command = each("play speck -o out.wav", "tones speck")
  (options, message) = each(
    ("--note H2", "has to be a name such as A2"),
    ("--note 0", "above 0 and under 22050 Hz"),
    ("--note B7 --tension 2000", "--note or --tension"),
    ("--note A2", "A larger --size would help"),
    ("--note E10", "A smaller --size would help"),
  )

  with_tool(() => { expect_refusal("{command} {options}", 2, message) })
}

// Printing a shape

test "the square is printed as 73 characters by 37" with scenarios {
  (wall, row) = ("#".repeat(73) + "\n", "#{" ".repeat(71)}#\n")
  with_tool(() => {
    expect run_command("shape square") == CommandResult { stdout: wall + row.repeat(35) + wall }
  })
}

test "a shape that's printed can be played" with scenarios {
  with_tool(() => {
    star = run_command("shape star")
    expect star.exit_code == 0 and star.stdout.ends_with("#\n")
    expect run_command("play - -o out.wav --seconds 0.001 --plain", input: star.stdout)
      == CommandResult {}
  })
}
