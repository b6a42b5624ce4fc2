// Finds a skin's modes, lowest first.
//
// Counting the modes below a curvature lets bisection close in on each in turn, so none is skipped,
// however many share a frequency. Inverse iteration then gives its shape.
import math
import random
import ./grid { Cell, Mask, side }
import ./laplacian { Factors, Laplacian }
import ./tuning { least_curvature, most_curvature }

// Bisection stops when the next mode is this many times as far off as the range is wide, or when
// the range is this small a share of its curvature. That's a twentieth of a millionth in pitch, and
// modes that are closer still may come out mixed with each other.
const clearance = 4.0
const resolution = 1e-7

// At that clearance, each iteration leaves under a seventh of what there was of any other mode.
const iterations = 16

// A way that the skin can swing at one frequency. The shape has a height for each cell of the grid,
// and their squares add up to 1.
pub data Mode { curvature: F64, shape: List<F64> }

pub type Modes {
  laplacian: Laplacian,
  counts: List<Count>,
  found: List<List<F64>>,  // Their shapes, as the Laplacian's vectors.
  rng: random.Rng,
}

data Count { curvature: F64, modes_below: Size }

pub fn Modes.of(mask: Mask) -> Modes {
  matrix = Laplacian.of(mask)
  counts: List<Count> = [
    Count { curvature: least_curvature, modes_below: 0 },
    Count { curvature: most_curvature, modes_below: matrix.cells.size },
  ]

  // The seed is fixed, so that a drum's answer never changes.
  Modes { laplacian: matrix, counts, found: [], rng: random.new(1) }
}

// A skin has as many modes as cells, and after those this returns none.
pub fn Modes.next(edit self) -> Mode? {
  index = @found.size
  if index == @laplacian.cells.size { return none }

  while not @is_pinned(index) { _ = @factor_within(@range_of(index)) }

  range = @range_of(index)
  vector = @iterate(range)
  pulled = @laplacian.times(vector)
  curvature = math.dot(vector, pulled)
  if not range.has_mode(curvature, vector, pulled) { panic("a mode isn't where it was counted") }

  var shape = List.filled(grid.cell_count, 0.0)
  for at, cell in @laplacian.cells { shape[cell] = vector[at] }
  @found.push(vector)
  Mode { curvature, shape }
}

// No mode that's still to come has less curvature than this.
pub fn Modes.floor(self) -> F64 { @floor_of(@found.size) }

pub fn first_curvature(mask: Mask) -> F64 {
  var modes = Modes.of(mask)
  first = modes.next() else panic("a skin has the cell that's struck")
  first.curvature
}

// Taking a quarter of its bulge off a cell levels it with its neighbors. A sweep goes this many
// times as far, which smooths a shape sooner, so long as it's under 2.
const over_relaxation = 1.8

// This is enough to show that each built-in shape is broad.
const sweeps = 20

// By Rayleigh's principle, no shape has less curvature than the first mode. This tries a flat one,
// once it's been smoothed. The two constants above only decide how close that comes.
pub fn first_curvature_at_most(mask: Mask) -> F64 {
  var heights = mask.is_skin.map(is_skin => if is_skin { 1.0 } else { 0.0 })
  for _ in 0..sweeps {
    for cell, is_skin in mask.is_skin {
      if is_skin {
        heights[cell] -= over_relaxation / 4.0 * bulge_at(heights, cell)
      }
    }
  }

  var total = 0.0
  for cell, is_skin in mask.is_skin {
    if is_skin { total += heights[cell] * bulge_at(heights, cell) }
  }

  total / math.dot(heights, heights)
}

// The cell on the left comes last, since a sweep has only just changed it.
inline fn bulge_at(heights: [F64], cell: Cell) -> F64 {
  4.0 * heights[cell]
    - heights[cell - side]
    - heights[cell + side]
    - heights[cell + 1]
    - heights[cell - 1]
}

data Range { low: F64, high: F64 }

// Whether a vector is a mode, with a curvature in this range, to a hundredth of a cent.
fn Range.has_mode(self, curvature: F64, vector: [F64], pulled: [F64]) -> Bool {
  margin = 1e-5 * curvature
  error = math.sum_of_pairs(vector, pulled, (height, pull) => (pull - curvature * height).powi(2))
  error.sqrt() <= margin and @low - margin <= curvature <= @high + margin
}

fn Modes.floor_of(self, index: Size) -> F64 {
  @counts.filter(count => count.modes_below <= index).map(count => count.curvature).max()
    else panic("the first count is 0")
}

fn Modes.range_of(self, index: Size) -> Range {
  high = @counts.filter(count => count.modes_below > index).map(count => count.curvature).min()
    else panic("the second count has every mode")
  Range { low: @floor_of(index), high }
}

fn Modes.is_pinned(self, index: Size) -> Bool {
  Range { low, high } = @range_of(index)
  high - low <= max(resolution * high, (@floor_of(index + 1) - high) / clearance)
}

// Factors near the middle of a range. The shift is random so that a refused one isn't tried again.
fn Modes.factor_within(edit self, range: Range) -> Factors {
  for _ in 0..100 {
    shift = range.low * (range.high / range.low).pow(0.4 + 0.2 * @rng.float())
    if @laplacian.factor(shift) is some(factors) {
      @counts.push(Count { curvature: shift, modes_below: factors.modes_below })
      return factors
    }
  }

  panic("only a shift that's all but a curvature is refused")
}

// Returns the mode that's nearest to a range, apart from those that were found before.
fn Modes.iterate(edit self, range: Range) -> List<F64> {
  // The factors are less exact right beside a mode, where a narrow range would put the shift.
  offset = resolution * range.high
  factors = @factor_within(Range { low: range.low - offset, high: range.high - offset })
  var vector = List.filled_by(@laplacian.cells.size, _ => @rng.float() - 0.5)
  for _ in 0..iterations {
    @laplacian.solve(factors, edit vector)
    orthonormalize(edit vector, @found)
  }

  vector
}

simd fn orthonormalize(edit vector: [F64], others: [List<F64>]) {
  for other in others {
    laplacian.subtract(edit vector, math.dot(vector, other), other)
  }

  length = math.dot(vector, vector).sqrt()
  for edit value in vector { value /= length }
}
