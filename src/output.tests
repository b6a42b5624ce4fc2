// What -o may replace, and what a failed save leaves. These use the helpers in main.tests.
import server/scenarios {
  CommandResult, check_all_or_nothing, read_file, read_file_bytes, run_command, write_file,
}
import ./main { expect_refusal, speck, strip, with_tool }
import ./wav

const square = "#####\n#   #\n#####\n"
const ell = "#######\n#     #\n#     #######\n#           #\n#           #\n#############\n"

// What a file starts with. Some start as a WAV file does, but only the first two go on as one.
table Opening  | bytes: Str {
  sound        | "RIFF$\0\0\0WAVEfmt \u{10}\0\0\0\u{1}\0\u{1}\0@\u{1f}\0\0@\u{1f}\0\0\u{1}\0\u{8}\0data\0\0\0\0"
  bare_header  | "RIFF\0\0\0\0WAVE{"\0".repeat(32)}"
  nothing      | ""
  mark         | "#"
  drawing      | "#####\n#   #\n#####\n"
  strip        | strip
  titled_strip | "RIFF\n{strip}"
  video        | "RIFF$\0\0\0AVI LIST\u{10}\0\0\0hdrlavih8\0\0\0\0\0\0\0\0\0\0\0\0\0\0\0"
  prose        | "RIFF is WAVE's container, and these are my notes on it"
}

// After an empty opening, the generated bytes may happen to start as a WAV file does.
fn starts_as_a_sound(bytes: [u8]) -> Bool {
  bytes.size >= 44
    and bytes[..4] == "RIFF".bytes
    and bytes[8..12] == "WAVE".bytes
    and bytes[..44].has(0)
}

test "a file is replaced just if it's a sound or empty, however the drawing comes" (rest: List<u8>)
    with scenarios {
  (opening, is_piped) = (each(Opening.all), each(false, true))
  contents = concat([opening.bytes, each(List<u8>(), rest)])
  is_sound =
    opening is :sound | :bare_header or (opening is :nothing and starts_as_a_sound(contents))
  with_tool(() => {
    write_file("kept", contents)
    options = "-o kept --seconds 0.001 --damping 0"
    result = run_command("play {if is_piped { "-" } else { "speck" }} {options}", input: speck)
    if is_sound or contents.is_empty() {
      expect result == CommandResult {} and read_file_bytes("kept")?.size == 44 + 2 * 44
    } else {
      expect result.exit_code == 2 and result.stderr.contains("isn't a WAV file")
      expect read_file_bytes("kept") == contents
    }
  })
}

test "the drawing is never overwritten" with scenarios {
  with_tool(() => {
    expect_refusal("play strip -o {each("strip", "./strip")}", 2, "would overwrite the drawing")
    expect read_file("strip") == strip
  })
}

test "a drawing isn't overwritten even if it's empty or a sound" with scenarios {
  contents = each(List<u8>(), wav.encode([1.0]))
  with_tool(() => {
    write_file("odd", contents)
    expect_refusal("play odd -o odd", 2, "would overwrite the drawing")
    expect read_file_bytes("odd") == contents
  })
}

test "one drawing's sound doesn't replace another drawing" with scenarios {
  with_tool(() => {
    write_file("square.txt", square)
    write_file("ell.txt", ell)
    expect_refusal("play square.txt -o ell.txt --seconds 0.001", 2, "isn't a WAV file")
    expect read_file("ell.txt") == ell
  })
}

test "a sound that can't be saved is reported" with scenarios {
  with_tool(() => expect_refusal("play strip -o no/out.wav --seconds 0.001", 3, "couldn't write"))
}

test "whatever fails, the sound file is the old one or the new one" with scenarios {
  // The second is quick because its mallet covers one cell. Undamped, neither looks for a mode.
  options = each("--plain", "--size 2 --mallet hard")
  with_tool(() => {
    write_file("out.wav", wav.encode([1.0]))
    check_all_or_nothing("play strip -o out.wav --seconds 0.001 --damping 0 {options}")
  })
}
