fn hertz_in(text: Str) -> F64 { Note.read(text)?.hertz else panic("it isn't a note") }

test "a note is a name or a number of hertz" {
  (text, hertz) = each(
    ("A4", 440.0),
    ("A2", 110.0),
    ("C4", 261.626),
    ("B#3", 261.626),
    ("Cb4", 246.942),
    ("F#3", 184.997),
    ("Bb-1", 14.568),
    ("E10", 21_096.164),
    ("0.5", 0.5),
    ("22049.9", 22_049.9),
  )

  expect hertz_in(text).is_near(hertz, 0.001)
}

test "anything else is refused" {
  expect Note.read(each("", "A", "A#", "Ab", "A-", "H2", "a2", "#2", "A##2", "A#b2", "A+2")) is none
  expect Note.read(each("A2.5", "A2 ", " A2", "A♯2", "Á2", "110Hz", "nan", "inf")) is none
}

test "a note has to be above 0 and under 22,050 Hz" {
  far = "{Int.max_value()}"
  expect Note.read(each("0", "-110", "22050", "F10", "A{far}", "A-{far}", "A{far}0")) is none
}

test "a pitch is named with sharps, in octaves that start at C" {
  (hertz, name) = each(
    (440.0, "A4"),
    (233.08, "A#3"),
    (254.0, "B3"),
    (255.0, "C4"),
    (16.35, "C0"),
    (15.43, "B-1"),
    (6.9, "A-2"),
  )

  expect nearest_to(hertz).0 == name
}

test "every note's name is read back, and the pitches around it are named after it" {
  for octave in -3..10 {
    for letter in names {
      for offset in [-49.9, 0.0, 49.9] {
        (name, cents) = nearest_to(hertz_in("{letter}{octave}") * 2.0.pow(offset / 1200.0))
        expect name == "{letter}{octave}" and cents.is_near(offset, 1e-6)
      }
    }
  }
}
