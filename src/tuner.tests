import math

type Share = F64 where 0.0 <= it <= 1.0

// A first mode has the most curvature on a skin of one cell.
type FirstCurvature = F64 where tuning.least_curvature <= it <= 4.0

test "any note between the slackest and the tightest pitch is met within a cent" (
  curvature: FirstCurvature,
  size: Meters,
  density: Density,
  share: Share,
) {
  (low, high) = (
    pitch_at(least_tenths, curvature, size, density),
    pitch_at(most_tenths, curvature, size, density),
  )
  hertz = min(low * (high / low).pow(share), high)
  tension = nearest_tension(hertz, curvature, size, density)
  pitch = Tuning { size, density, tension }.hertz_of(curvature)
  expect (1200.0 * (pitch / hertz).log2()).abs() < 1.0
}

test "no tenth of a newton raises the pitch by two cents, so no note falls in a gap" {
  (curvature, size, density) = (each(tuning.least_curvature, 4.0), 0.1, each(0.05, 0.26, 5.0))
  var last = pitch_at(least_tenths, curvature, size, density)
  for tenths in least_tenths..=most_tenths {
    pitch = pitch_at(tenths, curvature, size, density)
    expect pitch / last < 1.001
    last = pitch
  }
}

test "a note is reached where more tension would lower the pitch" {
  // This skin takes a second step to a sample from about 19,966 N/m.
  expect pitch_at(most_tenths, 4.0, 1.14, 0.26) < 10_500.0
  expect nearest_tension(pitch_at(199_000, 4.0, 1.14, 0.26), 4.0, 1.14, 0.26) == 19_900.0
  expect pitch_at(199_000, 4.0, 1.14, 0.26) > 10_500.0
}

test "a note is reached that's lower than the slackest pitch" {
  // This skin takes a second step to a sample from about 101 N/m.
  hertz = pitch_at(1050, 4.0, 0.185, 0.05)
  expect hertz < pitch_at(least_tenths, 4.0, 0.185, 0.05)
  expect nearest_tension(hertz, 4.0, 0.185, 0.05) == 105.0
}

test "a note out of range is refused, with the range and the size that would help" {
  (hertz, size, ending) = each(
    (440.0, 0.5, "27.73 to 392.23 Hz. A smaller --size would help"),
    (27.7, 0.5, "27.73 to 392.23 Hz. A larger --size would help"),
    (440.0, 2.0, "6.93 to 98.06 Hz. A smaller --size would help"),
    (5.0, 2.0, "6.93 to 98.06 Hz. A larger --size would help, but 2 is the limit"),
  )

  square = 8.0 * (math.pi / 254.0).sin().powi(2)
  message = ("{nearest_tension(hertz, square, size, 0.26)}") catch e { "{e}" }
  expect message == "--note is outside the first tone's range of {ending}"
}
