expect Tuning { size: 0.5, tension: 2000.0, damping: 3.0 }.steps_per_sample() == 1
expect Tuning { size: 0.36, tension: 3000.0, damping: 3.0 }.steps_per_sample() == 2
expect Tuning { size: 0.1, tension: 20_000.0, damping: 100.0 }.steps_per_sample() == 12

test "an undamped skin loses nothing, and its waves go at the speed that physics gives" {
  // On a skin of 1.27 m a cell is 1 cm, and 2600 N/m makes waves of 100 m/s.
  step = Tuning { size: 1.27, tension: 2600.0, damping: 0.0 }.step()
  expect step.retention == 1.0 and step.friction == 0.0
  expect (step.coupling.sqrt() * 0.01 * 44_100.0).is_near(100.0, 0.001)
}

test "settings out of range are refused" {
  expect Meters.of(each(0.09, 2.1, F64.nan())) is none
  expect Tension.of(each(-2000.0, 0.0, 20_001.0, F64.infinity())) is none
  expect Damping.of(each(-1.0, 0.05, 101.0)) is none
}
