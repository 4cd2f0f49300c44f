// Derives an hour's rain from its run's running totals.
import ./grids { Grid }
import ./hours { Hour }

// The rain that has fallen from the start of a run to the end of one of its hours.
pub data Total { hour: Hour, grid: Grid }

// How far a total may fall. Models round each hour's file separately, so a dry point can dip.
pub type Tolerance = F32 where it.is_finite() and it >= 0.0, "must be a number that's 0 or more"

pub table Flaw | message: Str {
  other_shape  | "has another shape than the hour before"
  falls        | "falls by more than the rain tolerance"
  not_finite   | "gives rain that's too large for float32"
}

spec fn gain_at(point: Int, total: Total, before: Total?) -> F32 {
  require 0 <= point < total.grid.values.size
  require if before is some(earlier) { earlier.grid.shape == total.grid.shape }

  so_far = total.grid.values[point]
  if before is some(earlier) { so_far - earlier.grid.values[point] } else { so_far }
}

// `before` is the total an hour earlier. A run's first hour has none, and counts from zero.
pub fn hourly(total: Total, before: Total?, tolerance: Tolerance) -> Grid {
  // Totals of different runs are never subtracted, and no hour is skipped.
  proved require match before {
    some(earlier) =>
      earlier.hour.run == total.hour.run and earlier.hour.valid + 1 == total.hour.valid
    none => total.hour.valid == total.hour.run + 1
  }

  claim if succeeds {
    every amount in result.values { amount.is_finite() and amount >= 0.0 }
  }

  // It's refused exactly when the grid has changed, or some point falls by more than the tolerance
  // or gains an amount that isn't finite.
  claim fails
    == ((before is some(earlier) and earlier.grid.shape != total.grid.shape)
      or any point in 0..total.grid.values.size {
        gain = gain_at(point, total, before)
        gain < -tolerance or not gain.is_finite()
      })

  // Each point gets what its total has gained, or nothing if it dipped.
  claim if succeeds {
    result.shape == total.grid.shape and every point, amount in result.values {
      gain = gain_at(point, total, before)
      if gain > 0.0 { amount == gain } else { amount == 0.0 }
    }
  }

  if before is some(earlier) and earlier.grid.shape != total.grid.shape { fail Flaw.other_shape }

  var amounts = List<F32>()
  for point, so_far in total.grid.values {
    amount = if before is some(earlier) { so_far - earlier.grid.values[point] } else { so_far }
    if amount < -tolerance { fail Flaw.falls }
    if not amount.is_finite() { fail Flaw.not_finite }
    amounts.push(if amount > 0.0 { amount } else { 0.0 })
  }

  Grid { shape: total.grid.shape, values: amounts }
}
