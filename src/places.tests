// For the models that work on a drawing's characters, where the code works on the grid.

// A character's column and row.
pub type Place = (Int, Int)

// The places that can be reached from `start`, by way of those that pass a test.
pub fn spread(start: Place, cuts_corners: Bool, can_enter: fn(Place) -> Bool) -> List<Place> {
  var places: List<Place> = [start], next = 0
  while places.get(next) is some((x, y)) {
    next += 1
    for at in 0..9 {
      place = (x + at % 3 - 1, y + at / 3 - 1)
      if (cuts_corners or at % 2 == 1) and can_enter(place) { _ = places.push_unique(place) }
    }
  }

  places
}
