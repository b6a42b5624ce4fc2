expect Tuning { size: 0.5, density: 0.26, tension: 2000.0 }.steps_per_sample(:broad(3.0)) == 1
expect Tuning { size: 0.36, density: 0.26, tension: 3000.0 }.steps_per_sample(:broad(3.0)) == 2

expect Tuning { size: 0.1, density: 0.26, tension: 20_000.0 }.steps_per_sample(:broad(100.0)) == 12

expect Tuning { size: 0.1, density: 0.05, tension: 20_000.0 }.steps_per_sample(:broad(100.0)) == 27

test "an undamped skin loses nothing, and its waves go at the speed that physics gives" {
  // On a skin of 1.27 m a cell is 1 cm, and each of these makes waves of 100 m/s.
  (density, tension) = each((0.26, 2600.0), (0.05, 500.0), (2.0, 20_000.0))
  step = Tuning { size: 1.27, density, tension }.step(:undamped)
  expect step.retention == 1.0 and step.friction == 0.0
  expect (step.coupling.sqrt() * 0.01 * 44_100.0).is_near(100.0, 0.001)
}

test "settings out of range are refused" {
  expect Meters.of(each(0.09, 2.1, F64.nan())) is none
  expect Density.of(each(0.0, 0.049, 5.001, F64.nan())) is none
  expect Tension.of(each(-2000.0, 0.0, 20_001.0, F64.infinity())) is none
  expect Damping.of(each(-1.0, 0.05, 101.0)) is none
}

type HalfDensity = F64 where 0.05 <= it <= 2.5
type HalfTension = F64 where 100.0 <= it <= 10_000.0

test "doubling both the density and the tension leaves the steps as they were" (
  size: Meters,
  density: HalfDensity,
  tension: HalfTension,
  fading: Fading,
) {
  light = Tuning { size, density, tension }
  heavy = Tuning { ..light, density: 2.0 * density, tension: 2.0 * tension }
  expect heavy.step(fading) == light.step(fading)
    and heavy.steps_per_sample(fading) == light.steps_per_sample(fading)
}
