// Reads and names the notes of equal temperament.
import ./tuning { pitch_limit }

// The pitch that a drum is to be tuned to.
pub data Note { hertz: Hertz }

type Hertz = F64 where 0.0 < it < pitch_limit

const names: List<Text> = ["C", "C#", "D", "D#", "E", "F", "F#", "G", "G#", "A", "A#", "B"]

// Semitones are counted from C0.
const a4_semitone = 57.0
const a4_hertz = 440.0

pub Note is Shown {
  fn text(self) -> Text { "{@hertz}" }
}

pub Note is FromText {
  misfit = "has to be a name such as A2, F#3 or Bb-1, or a number, above 0 and under 22050 Hz"

  fn read(text: Str) -> Note? {
    hertz = try (text.to_float() else hertz_of_name(text))
    Note { hertz: try Hertz.of(hertz) }
  }
}

fn hertz_of_name(name: Str) -> F64? {
  letter = try names.find_where(known => known == name.first_bytes(1))
  (accidental, octave) = match try name.get(1) {
    '#' => (1, name[2..])
    'b' => (-1, name[2..])
    else => (0, name[1..])
  }

  if octave.starts_with("+") { return none }

  semitone = 12.0 * F64(try octave.to_int()) + F64(letter + accidental)
  a4_hertz * ((semitone - a4_semitone) / 12.0).exp2()
}

// Returns the name of the note that's nearest to a pitch, and how many cents above it the pitch is.
pub fn nearest_to(hertz: F64) -> (Text, F64) {
  exact = a4_semitone + 12.0 * (hertz / a4_hertz).log2()
  semitone = exact.round().to_int() else panic("a pitch is finite and above zero")
  ("{names[semitone.floor_mod(12)]}{semitone.floor_div(12)}", 100.0 * (exact - F64(semitone)))
}
