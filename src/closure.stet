// Judges a circuit by its closing error, and spreads that error over its instrument positions.
import ./lengths { Tolerance }

// `error` is the height that was measured for the closing point, less its known height.
pub data Adjustment { error: Int, positions: Int } where positions >= 1

pub type Closure =
  | open                 // It hasn't come back to a known point.
  | flagged(error: Int)  // It's outside the tolerance, so there's nothing to adjust it by.
  | adjusted(Adjustment)

pub fn judge(error: Int, positions: Int, tolerance: Tolerance) -> Closure {
  require positions >= 1
  claim if -tolerance <= error <= tolerance {
    result is :adjusted(adjustment)
      and adjustment.error == error
      and adjustment.positions == positions
  } else {
    result == :flagged(error)
  }

  if error.abs() > tolerance { :flagged(error) } else { :adjusted(Adjustment { error, positions }) }
}

// What's added to a height that was read from this position: its share and all the earlier ones.
// Rounding this running total, and not each share, keeps the roundings from piling up.
pub fn Adjustment.correction_at(self, position: Int) -> Int {
  require 0 <= position <= @positions
  claim result == exact_correction(self, position)

  // It's within half a millimeter of an exactly even spread.
  claim 2 * (result * @positions + @error * position).abs() <= @positions
  claim if position == 0 { result == 0 }
  claim if position == @positions { result == -@error }

  // It never moves a height the wrong way, or by more than the error.
  claim min(0, -@error) <= result <= max(0, -@error)

  size = (2 * @error.abs() * position + @positions) / (2 * @positions)
  if @error > 0 { -size } else { size }
}

// The part of the correction that falls to this position.
pub fn Adjustment.share_of(self, position: Int) -> Int {
  require 1 <= position <= @positions
  claim result == exact_share(self, position)

  // It's the even share, rounded up or down.
  claim (result * @positions + @error).abs() < @positions

  @correction_at(position) - @correction_at(position - 1)
}

pub proof fn shares_cancel_the_error(adjustment: Adjustment) {
  claim total_of_shares(adjustment, adjustment.positions) + adjustment.error == 0

  shares_add_up(adjustment, adjustment.positions)
}

// So a height's correction is the sum of the shares up to its position.
proof fn shares_add_up(adjustment: Adjustment, count: Int) {
  require 0 <= count <= adjustment.positions
  claim total_of_shares(adjustment, count) == exact_correction(adjustment, count)

  if count > 0 { shares_add_up(adjustment, count - 1) }
}

spec fn total_of_shares(adjustment: Adjustment, count: Int) -> Int {
  range_list(1, count + 1).sum(position => exact_share(adjustment, position))
}

// These two are what `share_of` and `correction_at` return, in arithmetic that can't overflow.
spec fn exact_share(adjustment: Adjustment, position: Int) -> Int {
  exact_correction(adjustment, position) - exact_correction(adjustment, position - 1)
}

pub spec fn exact_correction(adjustment: Adjustment, position: Int) -> Int {
  size = (2 * adjustment.error.abs() * position + adjustment.positions) / (2 * adjustment.positions)
  if adjustment.error > 0 { -size } else { size }
}
